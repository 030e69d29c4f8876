# Reviews

## 2027-01-08, at cf9640a
One minor bug. No wrong answer, memory, fault or report was found, and no panic.

### What was tried
- About 20,000 random programs went through the built `asm` and `run`, on 1 to 64 cores and buffers
  of 1 to 256. About 2,700 of them overflow a `staddc`. Their bytes, answers, memory, faults and
  warnings matched an interpreter written for this review. Where they halt, the cycles, iterations,
  waits and blame matched a new cycle-by-cycle model, and `--max-cycles` cut in at the right cycle.
- About 3,400 programs without `staddc` gave the same bytes and output as the build before it, and
  2,500 whose sums fit gave the same report with `staddc` as with `stadd`.
- Odd assembly text, programs cut short, options at their limits, 4 GiB of scratch, a million
  instructions, and `asm` piped into `run`.
- Data from pipes, /proc and a partly read standard input. `--dump` through links, to each stream's
  name and to a pipe. Standard output and standard error closed or full.
- Each gap that README.md or NOTES.md names.

### Bugs
**1. A run that `--max-cycles` stops can warn of a read that it never reached.** This is minor, since
a longer run would give the same warning.

           mov  r14, 1600
           loop r3
           bne  r3, r0, later
           mov  r5, 1
           mov  r9, 310
    spin:  sub  r9, r9, 1
           bne  r9, r0, spin
           next
    later: mov  r9, 0
    fill:  st64 r3, [r9]
           add  r9, r9, 8
           blt  r9, r14, fill
           div  r6, r3, 1
           div  r6, r3, 1
           div  r6, r3, 1
           mov  r6, r5
           out  r6
           halt

- Input: that program, with `--cores 2 --write-buffer 256 --max-cycles 700`.
- Right answer: only "the program didn't halt within --max-cycles". NOTES.md says that such a run
  "only warns of reads that it reached". The second iteration spends 200 cycles on its write buffer
  when it becomes the oldest, so instruction 15 runs in the 845th of the program's 847 cycles.
- What it did: it first printed `slp: warning: r5 isn't carried past next, but is read at
  instruction 15: mov r6, r5`, as it does for every limit from 667 to 844. With `out r5` as
  instruction 15, the warning rightly needs a limit of 845.

### For the owner to decide
None of these breaks a stated rule, but each could hurt a user.
- **A sum of squares can still be silently wrong with `staddc`,** since `mul` wraps first. The
  ticket's program, on the 32-bit samples 4000000000 and 2000000000, prints 1553255926290448384 and
  exits with 0. The true sum is 20000000000000000000. Should there be a checked `mul`?
- **Interrupting a run loses answers that were going to a file or a pipe.** With the program `out 7`,
  `x: jmp x`, `timeout -s INT 3 slp run p > f` leaves f empty, as SIGTERM does. A terminal shows the
  7. Another program kept 9,908 of its 10,000 answers. Should they be written out first?
- **`cat f | slp run p - --dump f` replaces f** without a word, as README.md says.
- **64 cores can be slow to emulate.** histogram.s takes 6 s on 2.7 MB. A loop that loads and stores
  the same 256 words, with buffers of 256, took 4.5 s against 0.06 s on one core. Two million updates
  took 7.3 s while 63 loads waited for them, and 1.0 s in the same cycles when none did.

The other named gaps only affect the report: a wait that keeps being unlearned, blame beyond an
exit, and an overflow beyond an exit that isn't counted as "faulted".

## 2027-01-08, a second review, at 6a81caa
One minor bug, in speed. No wrong answer, memory, fault or report was found. The code hasn't changed
since the review above, so its bug and its questions still stand.

### What was tried
- Real algorithms with known answers: a word count, Adler-32, an insertion sort, a sieve, a longest
  common subsequence, and recursion on a stack in memory. Each ran on 18 settings of cores and
  buffers, with the right answer, and the same memory and cycles "in order" as on one core.
- About 1,200 random programs that fault, 970 of them by overflow, at every `--max-cycles` up to the
  fault. Until then, each had the answers and memory that it has with `stadd` for `staddc`. No larger
  limit lost an answer, a warning or the fault.
- 4.4 GB of data, from a pipe, and from a file with its dump. A report of 100,000 pairs. A busy loop
  at each end of a long program.
- Data that's replaced, cut short or rewritten while it's read. Non-blocking pipes, sockets, a reset
  connection and a terminal. Eight dumps to one file at once, and a dump that fails partway.
- File names that aren't UTF-8, are 255 bytes long or go through a link and `..`. Dumps to other
  descriptors and to a dangling link. Repeated options, and names that resemble registers.

### Bugs
**1. A loop is emulated far more slowly if it comes late in a long program.** This is minor, since
only a generated program is likely to be long enough.

    seq 1500000 > data
    { echo 'jmp 1000001'; yes halt | head -1000000; cat examples/histogram.s; } > late.s
    { echo 'jmp 1'; cat examples/histogram.s; yes halt | head -1000000; } > early.s

- Input: late.s, assembled and run on that data, which is 11 MB, with the default options.
- Right answer: a result in about the 2 s that early.s takes. The two are the same size, and run the
  same instructions in the same 35455438 cycles.
- What it did: it took 117 s to give the same answer and counts. With 100,000 instructions before
  the loop, it took 10 s.

### For the owner to decide
None of these breaks a stated rule, but each could mislead or hurt a user.
- **One odd iteration can cost the rest of a loop its speedup.** NOTES.md says that a load which has
  learned to wait for the finish keeps to that until it unlearns it, and a running total never does.
  Here only iteration 20 of 10,000 stores twice, and the speedup is 1.03x. With -1 in r14, so that
  none does, it's 3.91x. Should the load try the shorter wait again?

             mov  r15, 10000
             mov  r14, 20
             loop r3
             bge  r3, r15, done
      again: ld64 r4, [0]
             add  r4, r4, 1
             st64 r4, [0]
             bne  r3, r14, work
             mov  r3, 0
             jmp  again
      work:  div  r5, r3, 7
             div  r5, r5, 7
             div  r5, r5, 7
             next
      done:  halt

- **A load keeps unlearning its wait if each iteration changes the word and then puts it back,** as
  with a depth counter. 10,000 such iterations had 2,222 restarts, against 2 if the word isn't put
  back, in the same cycles. README.md's limits don't name this case.
- **Piped data is silently ignored if the `-` is left out.** `seq 20000 | slp run sum.slp` prints
  the answer 0 and exits with 0. Should it warn?
- **Data too large for the machine isn't refused.** A run needs twice the data's size in memory, or
  three times with `--dump`. With a sparse 100 GiB file as its data, it took all of 23 GiB and was
  killed, with no message. With that file as its program, it stopped at once with the runtime's "ran
  out of memory" and exit code 102, which README.md doesn't list.
