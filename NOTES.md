# Notes

## Open questions
- **Do registers carry from one iteration to the next?** The spec speaks only of memory. Here they
  don't: each iteration starts with the registers that the loop began with, so a running total has
  to be kept in memory. One that's kept in a register is lost with no warning: adding up 0 to 9 with
  `add r5, r5, r3` prints 0. The alternatives are to warn, or to forward registers as memory is.
- **Is a store of the value that was already read a "correction"?** Here it isn't, and it restarts
  nobody.
- **What is "the answer"?** Here it's the numbers that the program gives to `out`, in order.
- **May marked loops nest?** Here a `loop` inside a loop is a fault. Inner loops use plain branches.
- **Should a load in an inner loop unlearn a wait that only helped its later reads?** Here it does,
  since a wait is judged by the one value that the load was held for. A scan of four words, of which
  each iteration changes the last, keeps relearning, and restarts in 2 of every 9 iterations. The
  alternative is to track every word that changes during a wait, which needs unbounded room.
- **Should the report leave out restarts beyond the exit?** Here it doesn't, so it can blame a pair
  that a run in order never reaches. They could be listed apart.

## Rules that must always hold
1. My program's answer, its final memory and its fault, if it has one, are those of running the
   iterations in order, whatever the number of cores and the size of the buffers.
2. A load gets each byte from its own iteration's latest store, or else from the nearest earlier
   iteration that has stored it, or else from memory. It never sees a later iteration's store.
3. When a store changes a value that a later iteration has already read, that reader and all its
   successors start again, and the report blames that load and that store.
4. An iteration beyond the loop's exit never writes memory, prints or raises a fault that I see.
5. A buffer never holds more than its size, and if my program ends when it's run in order, no full
   buffer or waiting load keeps it from ending here.
6. The speedup is honest: it's measured against the cycles that one core really takes.

## Other rules
- The iteration that runs `exit` or `halt` counts as kept, so a loop that tests for its end first
  shows one more iteration than it has items.
- Restarts and waits are counted even in iterations that are later redone or dropped.
- Every pair is listed, with the most restarts first, and in the program's order if they tie.
- If a store corrects several loads, the blame goes to the earliest reader, and to the first such
  entry in its read buffer.
- A load waits for the store that corrected it last, but one that has learned to wait for the finish
  keeps to that until it unlearns it. A wait for a store has proved too short if an iteration runs
  that store and then corrects the load.
- If a load learns a new wait while it's held, it may wait, and be counted, a second time.
- After a fault or `--max-cycles`, the answers so far are printed and `--dump` is written, but
  there's no speedup or list of pairs.
- `-o` and `--dump` refuse a file that's also an input, even through a link or as in `- < FILE`.
  They can't tell where a pipe's bytes came from.
- `--dump` refuses an ordinary file that standard output or standard error goes to, even through a
  link, before it runs anything. The streams' own names, such as `/dev/stdout` and `/dev/fd/2`, are
  allowed, and add the memory to what's printed.
