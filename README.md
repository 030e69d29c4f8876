# slp, a speculative loop processor

Could hardware run your sequential loop in parallel? This emulator of an invented processor starts
successive iterations on different cores, before it knows whether they're independent. It keeps
their writes private, and restarts those that read a value too early. Then it prints the answer,
the speedup and the pairs of instructions that caused the restarts.

    $ stet build -o tmp/slp
    $ tmp/slp asm examples/collatz.s -o tmp/collatz.slp
    $ tmp/slp run tmp/collatz.slp
    answer      6171
    answer      261
    speedup     3.17x on 4 cores
    cycles      1903511, against 6034124 in order
    iterations  10001 kept, 3 beyond an exit (0 of them faulted)
    waits       88 by loads that learned to, 0 for a full buffer
    restarts    19

    restarts  redone  early load        correcting store
    19        55      16: ld64 r6, [0]  18: st64 r5, [0]

`redone` counts the readers and their successors. Instructions are numbered from 0.

Any file can be a program's data, and `-` is standard input:

    $ tmp/slp asm examples/histogram.s -o tmp/histogram.slp
    $ tmp/slp run tmp/histogram.slp SPEC.md --cores 8

| Option of `run` | Meaning | Default |
|-|-|-|
| `--cores N` | 1 to 64 | 4 |
| `--read-buffer N`, `--write-buffer N` | entries in each core's buffers, 1 to 256 | 32, 16 |
| `--scratch N` | bytes of zeroed memory below the data, a multiple of 8 under 4 GiB | 65536 |
| `--max-cycles N` | give up after this many cycles | no limit |
| `--dump FILE` | write the final memory to a file | |

It exits with 1 if the program faults or runs out of cycles, 2 for a bad option or input, and 3 if a
file can't be written.

## Writing a program
There are 16 registers of 64 bits, and r0 is always zero. Memory is the scratch bytes and then the
data. A program starts at instruction 0, with the data's address in r1 and its size in r2.

| Instruction | What it does | Cycles |
|-|-|-|
| `loop d` | Begins a loop. Iteration n starts at the next instruction, with n in d, counting from 0. | 1 |
| `next` | Ends this iteration. | 1 |
| `exit` | Ends the loop. This iteration carries on as the program, and keeps its registers. | 1 |
| `out v`, `halt` | Print a line of the answer, and stop. Both work inside a loop too. | 1 |
| `mov d, v` | Sets d to v. | 1 |
| `add d, a, v`, and `sub` `and` `or` `xor` `shl` `shr` `sar` | Results wrap. Shifts use the low six bits of v, and `sar` keeps the sign. | 1 |
| `mul d, a, v` | The result wraps. | 3 |
| `div d, a, v`, and `rem` | Signed, and rounded toward zero. | 12 |
| `beq a, b, label`, and `bne` `blt` `bge` | Branch on a signed comparison. | 1 |
| `jmp v`, `call d, v` | Jump. `call` puts the return position in d, so `jmp d` returns. | 1 |
| `ld8 d, [address]`, and `ld16` `ld32` `ld64` | Load, lowest byte first, and fill the rest with zeros. | 2 |
| `st8 d, [address]`, and `st16` `st32` `st64` | Store the low bits of d. | 1 |

A value `v` is a register, a signed 32-bit constant or their sum, as in `r3+8`. An address may add a
second register. `name:` is a label, `name = 8` names a number, and `;` starts a comment. The top of
src/isa.stet describes the program bytes.

**Every iteration starts with the registers that the loop began with.** So keep a running total, or
anything else that one iteration hands to the next, in memory. Use plain branches for inner loops.

These are faults: an access that's outside memory or not aligned to its size, division by zero,
running outside the program, `loop` inside a loop, and `next` or `exit` outside one.

## How it runs
- The oldest iteration uses memory directly. Each later one has a write buffer, with an entry for
  each 8-byte word that it stores to, and a read buffer, with one for each word that each load
  instruction reads.
- A load takes each byte from the nearest iteration, itself included, that has stored it and isn't
  later. A store that changes what a later one read restarts that reader and its successors.
- An iteration that finishes, prints, faults or overflows a buffer waits until it's the oldest.
- After its second restart, a load waits until every earlier iteration has run the store that
  corrected it, or has finished. If that store is in an inner loop, it waits for them to finish.
  It unlearns this after eight waits in a row that made no difference.
- Starting the other cores at `loop`, or after a restart, takes 4 cycles. An iteration that becomes
  the oldest spends a cycle on each word in its write buffer. There are no caches, and cores don't
  compete for memory, so real hardware would usually gain less.

## What's proved, and what's tested
Proved, for any order of loads and stores:
- A load gets what memory would hold if the stores so far, by earlier iterations and its own, had
  been made in order.
- Each early read is recorded, and a read buffer never holds a value that's out of date.
- A correction empties the buffers of a reader and its successors, and no others, and names a load
  that saw something other than what was stored.
- Retiring an iteration doesn't change what the others see.
- Only the oldest iteration can change memory, halt or raise a fault.
- A buffer never holds more entries than its size.
- No bytes can crash the decoder, and each valid instruction decodes as it was encoded.

Only tested:
- That a whole run ends, with the answer, memory and fault of running in order. This covers
  restarting the cores, dropping the iterations beyond an exit and finding an address's bytes in a
  word. Random programs are compared with a separate, plain interpreter, which also checks the
  cycles that the speedup is measured against.
- The arithmetic, the timing, learning to wait, the assembler and the report.

Outside the decoder, indexes and sums that the compiler can't prove safe are checked at run time.
