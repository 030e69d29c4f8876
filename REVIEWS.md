# Reviews

## 2027-01-08, at cf9640a
One minor bug. No wrong answer, memory, fault or report was found, and no panic.

### What was tried
- About 20,000 random programs went through the built `asm` and `run`, on 1 to 64 cores and buffers
  of 1 to 256. About 2,700 of them overflow a `staddc`. Their bytes, answers, memory, faults and
  warnings matched an interpreter written for this review. Where they halt, the cycles, iterations,
  waits and blame matched a new cycle-by-cycle model, and `--max-cycles` cut in at the right cycle.
- About 3,400 programs without `staddc` gave the same bytes and output as the build before it, and
  2,500 whose sums fit gave the same report with `staddc` as with `stadd`.
- Odd assembly text, programs cut short, options at their limits, 4 GiB of scratch, a million
  instructions, and `asm` piped into `run`.
- Data from pipes, /proc and a partly read standard input. `--dump` through links, to each stream's
  name and to a pipe. Standard output and standard error closed or full.
- Each gap that README.md or NOTES.md names.

### Bugs
**1. A run that `--max-cycles` stops can warn of a read that it never reached.** This is minor, since
a longer run would give the same warning.

           mov  r14, 1600
           loop r3
           bne  r3, r0, later
           mov  r5, 1
           mov  r9, 310
    spin:  sub  r9, r9, 1
           bne  r9, r0, spin
           next
    later: mov  r9, 0
    fill:  st64 r3, [r9]
           add  r9, r9, 8
           blt  r9, r14, fill
           div  r6, r3, 1
           div  r6, r3, 1
           div  r6, r3, 1
           mov  r6, r5
           out  r6
           halt

- Input: that program, with `--cores 2 --write-buffer 256 --max-cycles 700`.
- Right answer: only "the program didn't halt within --max-cycles". NOTES.md says that such a run
  "only warns of reads that it reached". The second iteration spends 200 cycles on its write buffer
  when it becomes the oldest, so instruction 15 runs in the 845th of the program's 847 cycles.
- What it did: it first printed `slp: warning: r5 isn't carried past next, but is read at
  instruction 15: mov r6, r5`, as it does for every limit from 667 to 844. With `out r5` as
  instruction 15, the warning rightly needs a limit of 845.

### For the owner to decide
None of these breaks a stated rule, but each could hurt a user.
- **A sum of squares can still be silently wrong with `staddc`,** since `mul` wraps first. The
  ticket's program, on the 32-bit samples 4000000000 and 2000000000, prints 1553255926290448384 and
  exits with 0. The true sum is 20000000000000000000. Should there be a checked `mul`?
- **Interrupting a run loses answers that were going to a file or a pipe.** With the program `out 7`,
  `x: jmp x`, `timeout -s INT 3 slp run p > f` leaves f empty, as SIGTERM does. A terminal shows the
  7. Another program kept 9,908 of its 10,000 answers. Should they be written out first?
- **`cat f | slp run p - --dump f` replaces f** without a word, as README.md says.
- **64 cores can be slow to emulate.** histogram.s takes 6 s on 2.7 MB. A loop that loads and stores
  the same 256 words, with buffers of 256, took 4.5 s against 0.06 s on one core. Two million updates
  took 7.3 s while 63 loads waited for them, and 1.0 s in the same cycles when none did.

The other named gaps only affect the report: a wait that keeps being unlearned, blame beyond an
exit, and an overflow beyond an exit that isn't counted as "faulted".
