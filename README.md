# slp, a speculative loop processor

Could hardware run your sequential loop in parallel? `slp` lets you find out, by emulating an
invented processor. You write the loop in its assembly language, and it starts successive iterations
on different cores before it knows whether they're independent. It keeps their writes private, and
restarts any that read a value too early, so the answer is the same as in order. Then it tells you
the speedup, and which instructions caused the restarts.

## Running a program
Build the command, assemble a program and run it. This example finds the number up to 10,000 with
the longest Collatz sequence, and how many steps that has.

    $ stet build -o tmp/slp
    $ tmp/slp asm examples/collatz.s -o tmp/collatz.slp
    $ tmp/slp run tmp/collatz.slp
    answer      6171
    answer      261
    speedup     3.17x on 4 cores
    cycles      1903511, against 6034124 in order
    iterations  10001 kept, 3 beyond an exit (0 of them faulted)
    waits       88 by loads that learned to, 0 for a full buffer
    restarts    19

    restarts  redone  early load        correcting store
    19        55      16: ld64 r6, [0]  18: st64 r5, [0]

- Each `answer` is a number that the program printed with `out`, in order.
- `speedup` says how many times faster it ran than it would on one core.
- `cycles` gives the time that it took on these cores, and the time that one core takes.
- `iterations` counts those whose work was kept, including the one that left the loop. Those beyond
  an exit were started before the loop was known to be over. Their work is dropped, and so are their
  faults.
- `waits` counts how often a load held back because it had read too early before, and how often an
  iteration had no more room to keep its reads or writes.
- `restarts` counts how often an iteration read a value that an earlier one then changed.
- The table lists each load that read too early, with the store that corrected it, and puts the
  worst pair first. `redone` counts the iterations that had to start again, which are the readers
  and their successors. Instructions are numbered from 0.

The command is `slp run PROGRAM [DATA]`. Any file can be the data, and `-` is standard input. This
finds the commonest byte in a file, on eight cores:

    $ tmp/slp asm examples/histogram.s -o tmp/histogram.slp
    $ tmp/slp run tmp/histogram.slp SPEC.md --cores 8

| Option of `run` | Meaning | Default |
|-|-|-|
| `--cores N` | 1 to 64 | 4 |
| `--read-buffer N`, `--write-buffer N` | entries in each core's buffers, 1 to 256 | 32, 16 |
| `--scratch N` | bytes of zeroed memory below the data, a multiple of 8 under 4 GiB | 65536 |
| `--max-cycles N` | give up after this many cycles | no limit |
| `--dump FILE` | write the final memory to a file | |

It exits with 1 if the program faults or runs out of cycles, 2 for a bad option or input, and 3 if a
file or standard output can't be written, even after a fault. Each answer reaches a file or a pipe
within a second, so you can interrupt a run that never ends.

## What's proved, and what's only tested
These are proved for any program, number of cores and size of buffers, however loads wait.
- If a program halts or faults, running it in order ends the same way, with the same answer, memory
  and warnings about registers. So work that's redone, or is beyond an exit, leaves no trace in them.
- If `--max-cycles` stops it, those three are what a run in order has partway through.
- The cycles "in order" are exactly what the instructions of that run cost.
- If it halts or faults with no [warning about a register](#warnings), its answer, memory and fault
  are what they would be if every register but the counter kept its value between iterations.
- A [checked total](#checked-totals) never wraps in memory, and at a good address it only faults if
  its sum in order doesn't fit. The number that's added may already have wrapped.
- A load gets what memory would hold after the writes so far, by earlier iterations and its own. A
  checked total may wrap there while it's speculative.
- No recorded read is ever out of date. A correction names a load whose read has changed, and empties
  the buffers of that reader and its successors. A word that nobody loads corrects nobody.
- Only the oldest iteration can change memory, print, halt, fault or end a loop, and no full buffer
  or waiting load ever holds it up.
- Each buffer has the size that you asked for, and each access touches just its own bytes, or faults.
- No bytes can crash the decoder, or get an invalid instruction past it.

Everything else is only tested.
- The cycles on several cores are tested, and so the speedup is too. So are the waits, the restarts,
  the pairs that are blamed, and that nobody restarts needlessly.
- It's tested that a run ends if it would in order, and how far it has got when `--max-cycles` stops
  it, which includes warning only of the reads that it reached.
- It's tested which writes share a buffer's entry, which bytes a load counts as reading, and that
  checking a total costs no cycles.
- The assembler, the instructions' costs and widths, the other options, and loading the program and
  its data are tested. So are all printing, `--dump` and the warning about standard input.

The tests compare random programs with a separate, plain interpreter, and their first 2,000 cycles
with a separate model of the timing. src/sequential.stet defines running in order for the proofs,
and `stet prove --list-claims` lists every claim.

Outside the decoder, indexes and sums that the compiler can't prove safe are checked at run time.
So are two assumptions: that some iteration can always go on, and that iterations only start in a
loop. The proofs say nothing of a run that fails such a check.

## Writing a program
There are 16 registers of 64 bits, and r0 is always zero. Memory is the scratch bytes and then the
data. A program starts at instruction 0, with the data's address in r1 and its size in r2.

| Instruction | What it does | Cycles |
|-|-|-|
| `loop d` | Begins a loop. Iteration n starts at the next instruction, with n in d, counting from 0. | 1 |
| `next` | Ends this iteration. | 1 |
| `exit` | Ends the loop. This iteration carries on as the program, and keeps its registers. | 1 |
| `out v`, `halt` | Print a line of the answer, and stop. Both work inside a loop too. | 1 |
| `mov d, v` | Sets d to v. | 1 |
| `add d, a, v`, and `sub` `and` `or` `xor` `shl` `shr` `sar` | Results wrap. Shifts use the low six bits of v, and `sar` keeps the sign. | 1 |
| `mul d, a, v` | The result wraps. | 3 |
| `div d, a, v`, and `rem` | Signed, and rounded toward zero. | 12 |
| `beq a, b, label`, and `bne` `blt` `bge` | Branch on a signed comparison. | 1 |
| `jmp v`, `call d, v` | Jump. `call` puts the return position in d, so `jmp d` returns. | 1 |
| `ld8 d, [address]`, and `ld16` `ld32` `ld64` | Load, lowest byte first, and fill the rest with zeros. | 2 |
| `st8 d, [address]`, and `st16` `st32` `st64` | Store the low bits of d. | 1 |
| `stadd d, [address]` | Adds d to the 64-bit word. The result wraps. | 4 |
| `staddc d, [address]` | Adds d to the 64-bit word, or faults if the signed sum doesn't fit. | 4 |
| `stmin d, [address]`, and `stmax` | The 64-bit word becomes the lesser, or the greater, of itself and d, signed. | 4 |

A value `v` is a register, a signed 32-bit constant or their sum, as in `r3+8`. An address may add a
second register. `name:` is a label, `name = 8` names a number, and `;` starts a comment. The top of
src/isa.stet describes the program bytes.

**Every iteration starts with the registers that the loop began with.** So keep a running total, or
anything else that one iteration hands to the next, in memory. For a sum, a count, a minimum or a
maximum, use an [update](#updates). Marked loops don't nest, so use plain branches for inner loops.

These are faults: an access that's outside memory or not aligned to its size, division by zero,
a `staddc` that overflows, running outside the program, `loop` inside a loop, and `next` or `exit`
outside one.

## Updates
`stadd`, `staddc`, `stmin` and `stmax` are *updates*. They change a word without reading it, so
iterations that feed the same total don't depend on each other. A word that no iteration loads never
causes a restart. They have the operands, faults and warnings of `st64`, and work outside a loop too.

examples/sum.s adds up the data's bytes, 16 to an iteration:

    $ tmp/slp asm examples/sum.s -o tmp/sum.slp
    $ seq 20000 | tmp/slp run tmp/sum.slp - --cores 16

| It adds each byte with | Cycles in order | On 16 cores | Speedup |
|-|-|-|-|
| `stadd r4, [total]`, as it's written | 905191 | 57102 | 15.85x |
| `ld64 r5, [total]`, `add r5, r5, r4` and `st64 r5, [total]` | 905191 | 864358 | 1.05x |

**Memory starts at zero,** apart from the data, so a minimum or a maximum may need a first value
stored before the loop. Without the first two lines here, the least byte would always be 0.

          mov   r4, 255
          st64  r4, [0]
          loop  r3
          bge   r3, r2, done
          ld8   r4, [r1+r3]
          stmin r4, [0]
          next
    done: exit
          ld64  r4, [0]
          out   r4
          halt

You can load a total inside the loop, or mix stores and updates of one word. The answer is still that
of running in order, but it may cost restarts or waits, as [How it runs](#how-it-runs) explains.

### Checked totals
`stadd` wraps silently, so a total that's too large can still look plausible. **Choose `staddc` for a
sum or a count that has to be the true number.** Keep `stadd` for a total that's meant to wrap, such
as a checksum, or for an unsigned one that may pass 2^63 - 1.

If the true sum of the word and d, both signed, is below -2^63 or above 2^63 - 1, `staddc` leaves the
word as it was, and faults. Reaching either limit exactly is fine, and a bad address gives its usual
fault instead.

    slp: fault at instruction 5: staddc r4, [0]: the total at address 0 overflows

Only the addition is checked. There's no checked `mul`, so in a sum of squares, a square can wrap
before `staddc` adds it. That happens to any number above 3037000499, or below its negative.

Every sum of the run in order is checked, and not just the last. Checking costs no cycles: where all
of those fit, putting `staddc` for each `stadd` changes no number in the report. They're different
kinds of update, though, so an iteration that uses both on one word may have to wait.

## Warnings
### A register that isn't carried
The program on the left tries to add up 0 to 9 in a register. Its answer is 0, and `run` says why on
standard error. The one on the right keeps the total in memory with an update, and its answer is 45.

          mov  r15, 10                    mov  r15, 10
          loop r3                         loop r3
          bge  r3, r15, done              bge  r3, r15, done
          add  r5, r5, r3                 stadd r3, [0]
          next                            next
    done: exit                      done: exit
                                          ld64 r5, [0]
          out  r5                         out  r5
          halt                            halt

    slp: warning: r5 isn't carried past next, but is read at instruction 3: add r5, r5, r3

These warnings go by the run in order, and change nothing else, not even the exit code.
- At `next`, a register other than the counter becomes *lost* if it holds something other than it
  did when the loop began. It stays lost, even past the exit, until an instruction writes it.
- An instruction reads each register that it names as an operand, in an address or as the thing to
  store, whether or not the result depends on it. It reads before it writes, and even if it faults.
- Each register gets one warning, the first time that it's read while lost. They're printed as the
  program runs, in the order of the reads, with the lower register first within an instruction.

If each iteration is meant to start afresh, say so with a `mov` at its top, and there's no warning.

### Standard input that isn't read
With no DATA, `run` warns if standard input is a pipe, a socket or an ordinary file, unless that's
where PROGRAM comes from. It doesn't read it or wait for it, so an empty pipe gets the warning too.
To keep it quiet in a script, add `< /dev/null`.

    slp: warning: standard input isn't read, since no DATA was given; use - to read it

## How it runs
- The oldest iteration uses memory directly. Each later one has a write buffer, with an entry for
  each 8-byte word that it stores to or updates, and a read buffer, with one for each word that each
  load instruction reads.
- An update takes effect in its first cycle. It isn't a read, so it's never corrected and never
  learns to wait. Any number of updates of one kind to one word share an entry.
- Once an iteration has stored all eight bytes of a word, updates of any kind just change what it
  stored. `st64` replaces the iteration's earlier updates of that word.
- An entry can't hold any other mix: an update after one of another kind, an update of a word that's
  only partly stored, or a narrower store to a word that's only updated. That counts as a full
  buffer. Different iterations may mix them freely.
- A load gets what memory would hold if the stores and updates so far, by earlier iterations and its
  own, had been made in order. If its own iteration has only updated the word, it counts as reading
  all eight bytes as the earlier iterations left them.
- A store or an update restarts a later reader and its successors if it changes the bytes that were
  read, once the stores and updates of the iterations between them are applied. So adding 0 corrects
  nobody, and nor does a `stmax` that's outdone by one in between.
- A speculative `staddc` is buffered as `stadd` is, and its entry also keeps the starting values for
  which every sum fits, even after a `st64`. That's checked as the iteration becomes the oldest. If a
  sum overflows, the iteration is run again as far as the fault. That takes no cycles, even of
  `--max-cycles`.
- For blame and for learning to wait, an update counts as a store.
- An iteration that finishes, prints, faults or finds a buffer full waits until it's the oldest.
- After its second restart, a load waits until every earlier iteration has run the store that
  corrected it, or has finished. It waits for them to finish if that store is repeating, as in an
  inner loop, or if waiting for that store has already proved too short. An iteration has finished
  once it reaches `next`, `exit` or `halt`, even if its writes are still buffered.
- The load goes on in the cycle after its wait ends. It unlearns this after eight waits in a row
  that made no difference to the value that it was held for.
- A wait for the finish was *longer than needed* if the load goes on with the value that it would
  have got at the first moment when every earlier iteration had run the store that corrected it
  last, or had finished. After eight of those in a row, with no correction between them, it waits
  for that store instead, and forgets which waits proved too short. Loads that are already held keep
  their waits. Unlearning has its own count, and wins a tie.
- Starting the other cores at `loop`, or after a restart, takes 4 cycles. An iteration that becomes
  the oldest spends a cycle on each word in its write buffer. There are no caches, and cores don't
  compete for memory, so real hardware would usually gain less.

## Limits
- A wait is judged by the one value that the load was held for, so a load in an inner loop may keep
  unlearning a wait that helps its later reads, and restarting to learn it again. So may a narrow
  load of a word that its iteration has only updated, if it's the other bytes that keep changing.
- If each iteration changes a word and then puts it back, as with a depth counter, a load's waits
  seem to make no difference. So it keeps unlearning its wait and restarting to learn it again, and
  the report may show thousands of restarts where it would otherwise show two.
- Restarts beyond the exit are counted and blamed, since they happened. So the report can name a
  pair that a run in order never reaches.
- `--dump` refuses a file that's an input or is being printed to, but a pipe's source isn't
  protected: `cat f | slp run p - --dump f` replaces f. Nor is a file on standard input that has
  been partly read, or is open for writing too.
- Many cores take longer to emulate. On 2.7 MB, histogram.s takes about 0.3 s with one core and 3 s
  with 64. If large buffers hold the same words, 64 cores can take 40 times as long as one, or more.
- A run needs about twice the data's size in memory, or three times with `--dump`, and data that's
  too large isn't refused. If memory runs out, the run either says so and exits with 102, or uses
  all of the machine's and is killed by the system, with no message.
