# Notes

## Open questions
- Should `--dump FILE` also refuse FILE when the data is `-`, and standard input is FILE but has been
  partly read or is open for writing too, as in `- <> FILE`? Today it replaces FILE.

## Rules that must always hold
1. My program's answer, its final memory and its fault, if it has one, are those of running the
   iterations in order, whatever the number of cores and the size of the buffers, and however loads
   wait. An update that's redone counts once.
2. A load of any width gets what memory would hold if the stores and updates so far, by earlier
   iterations and its own, had been made in order. It never sees those of a later iteration.
3. When a store or an update changes bytes that a later iteration has already read, once those of
   the iterations between them are applied, that reader and all its successors start again. The
   report blames that load and that store or update. A word that no iteration loads never causes a
   restart, however many iterations update it.
4. An iteration beyond the loop's exit never stores to memory or updates it, prints or raises a
   fault that I see.
5. A buffer never holds more than its size, and if my program ends when it's run in order, no full
   buffer, waiting load or update keeps it from ending here.
6. The speedup is honest: it's measured against the cycles that one core really takes.
7. `staddc` never leaves a wrapped total in memory. Each one is judged by its own sum in the run in
   order, so it faults even if a later one would bring the total back, or `st64` would replace it,
   and never for a sum that only speculation saw.
8. If my program halts or faults with no warning about a register, its answer, memory and fault are
   what they would be if every register but the counter kept its value at `next`.
9. A program that halts or faults gets the same warnings whatever the cores and buffers. Work that's
   redone, or is beyond an exit, never adds one.
10. A run that `--max-cycles` stops only warns of reads that it reached, in iterations that were no
    longer speculative. So its warnings can depend on the cores.
11. Warnings change nothing else: not standard output, memory, cycles or the exit code.
12. A run that I interrupt has written every answer that it gave over a second earlier.

## Other rules

### Buffers
- An update that changes nothing, such as adding 0, still takes its entry in the write buffer, and
  still ends the wait of a load that's waiting for it.
- Narrower stores that cover a word between them count as storing all eight bytes.
- A load that follows its own iteration's updates stays in the read buffer even if `st64` then
  replaces them.
- In a speculative iteration, `staddc` acts as `stadd` does, so a load there may see a wrapped total.
  That work is only kept if the load got what it would in order.

### Waiting
- A load waits for the store that corrected it last, but a correction never shortens a wait for the
  finish. A wait for a store has proved too short if an iteration runs that store and then corrects
  the load.
- The value that shows whether a wait was longer than needed is noted straight after the instruction
  that would have ended the shorter wait, and not at the end of that cycle.
- Any other wait by that load, even one for a store, ends a row of waits that were longer than
  needed. Such waits change nothing once the load no longer waits for the finish.
- After eight of them, the load waits for the store that its eighth wait was judged by, even if
  another store has corrected it since that wait began.
- If a load learns a new wait while it's held, it may wait, and be counted, a second time.

### The report
- An iteration that leaves its loop by `halt` counts as kept, as one that runs `exit` does.
- An overflow beyond an exit isn't counted among the iterations that "faulted".
- Restarts and waits are counted even in iterations that are later redone or dropped.
- Pairs with equally many restarts are listed in the program's order.
- If a store corrects several loads, the blame goes to the earliest reader, and to the first such
  entry in its read buffer.
- After a fault or `--max-cycles`, the answers so far are printed and `--dump` is written, but
  there's no speedup or list of pairs.

### Files and streams
- Writing to a pipe that its reader has closed, as with `| head -1`, ends the run quietly with 141,
  and `--dump` isn't written.
- PROGRAM counts as standard input by any name, even as in `slp run p < p`, so that gets no warning
  about unread input. Nor does a run that's refused.
- `-o` and `--dump` refuse a file that's also an input, even through a link or as in `- < FILE`.
- `--dump` refuses an ordinary file that standard output or standard error goes to, even through a
  link, before it runs anything. The streams' own names, such as `/dev/stdout` and `/dev/fd/2`, are
  allowed, and add the memory to what's printed.
