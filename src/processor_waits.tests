// Which waits a load learns, and then the very cycle in which it goes on, worked by hand.
import ./assembly { assemble }
import ./cases { add_to_total, counted, counting_routines, run_source, slow_work, small }
import ./predictor { StoreHistory }

test "after two restarts a load waits for its store, and the rest still overlaps" {
  run = run_source(
    counted(500, "ld64 r4, [0]\nmul r4, r4, 1\nadd r4, r4, 1\nst64 r4, [0]\n{slow_work}")
  )
  expect run.answer == [500] and run.statistics.restarts() == 2

  // Each core runs 125 iterations, which take 45 cycles and one more to write back a word. Starting
  // up and learning cost less than another.
  expect run.statistics.cycles < 126 * 46
}

test "a load isn't held up by an unrelated store, however far that is from its own" {
  distance = each(63, 64, 65, 128)
  gap = "add r6, r6, 1\n".repeat(distance - 3)
  rest = "div r5, r5, 1\n".repeat(30)
  run = run_source(counted(200, "st8 r3, [8]\n{gap}{add_to_total}\n{rest}"))
  expect run.answer == [20_100] and run.speedup() > 3.7
}

test "a load waits for the finish if its store is in an inner loop" {
  run = run_source(
    counted(100, "mov r6, 5\ninner: {add_to_total}\nsub r6, r6, 1\nbne r6, r0, inner")
  )
  expect run.answer == [5 * 5050] and run.statistics.restarts() == 2
}

test "a load waits for the finish if its two stores come in either order" {
  body = """
    ld64 r4, [0]
    and r6, r3, 1
    shl r6, r6, 2
    call r10, r6+routines
    xor r6, r6, 4
    call r10, r6+routines
    """
  run = run_source("{counted(100, body)}\n{counting_routines(2)}")
  expect run.answer == [200] and run.statistics.restarts() <= 4
}

test "a load doesn't wait forever for a store that's skipped" {
  body =
    "ld64 r4, [0]\n{slow_work}\nand r6, r3, 1\nbne r6, r0, skip\nadd r4, r4, 1\nst64 r4, [0]\nskip:"
  run = run_source(counted(100, body), config: Config { ..small, cores: each(2, 4, 64) })
  expect run.answer == [50] and run.statistics.restarts() == 2
}

test "a load stops waiting once its value stops changing" {
  body = "ld64 r4, [0]\n{slow_work}\nmov r6, 5\nbge r3, r6, skip\nst64 r3, [0]\nskip:"
  run = run_source(counted(1000, body))
  expect run.answer == [4] and run.statistics.restarts() == 2
  expect 8 <= run.statistics.load_waits < 20 and run.speedup() > 3.7
}

fn teach(edit predictor: Predictor, load_pc: Size, wait: Wait) {
  var earlier = StoreHistory()
  if wait == :for_finish { earlier.add(0) }
  store_pc = if wait is :for_store(pc) { pc } else { 0 }
  for _ in 0..2 { predictor.note_restart(load_pc, store_pc, earlier) }
  expect predictor.wait_for(load_pc) == wait
}

// Returns the cycle in which a load that has learned this wait goes on, after waiting at most once.
// The iterations before it run the body, which begins at instruction 2. The first begins it in
// cycle 2 and the others in cycle 6, which is when the load is reached.
fn cycle_of_load(wait: Wait, earlier: u8, body: Str) -> Int {
  program =
    assemble("loop r3\nbeq r3, r2, last\n{body}\nnext\nlast: ld64 r4, [0]\n{slow_work}\nhalt")
  config = Config { ..small, cores: earlier + 1 }
  var processor = Processor(program, List.filled(earlier, u8(0)), config)
  teach(edit processor.predictor, program.size - 5, wait)
  expect processor.run(_ => {}, _ => {}, () => {}) == :halted
    and processor.statistics.load_waits <= 1

  // The load, three divisions and the halt come last.
  processor.statistics.cycles - (2 + 3 * 12 + 1)
}

// It stores after 12 cycles, and reaches `next` after 25.
const store_midway = "div r4, r4, 1\nst64 r1, [0]\ndiv r4, r4, 1"

test "a waiting load goes on in the cycle after the last of its stores" {
  expect cycle_of_load(:for_store(3), 1, store_midway) == 2 + 12 + 1
  expect cycle_of_load(:for_store(3), each(2, 5), store_midway) == 6 + 12 + 1
}

test "an update takes effect in its first cycle, and ends a wait even if it changes nothing" {
  body = store_midway.replace("st64", each("stadd", "stmin", "stmax", "staddc"))
  expect cycle_of_load(:for_store(3), 1, body) == 2 + 12 + 1
}

test "a load doesn't wait if its store has already run" {
  expect cycle_of_load(:for_store(2), 1, "st64 r1, [0]\ndiv r4, r4, 1") == 6
}

test "a load that waits for the finish goes on in the cycle after the last `next`" {
  expect cycle_of_load(:for_finish, 1, store_midway) == 2 + 25 + 1

  // The second iteration also spends a cycle writing its word to memory.
  expect cycle_of_load(:for_finish, 2, store_midway) == 6 + 25 + 1 + 1
}

test "a waiting load goes on when an earlier iteration finishes without its store" {
  // The oldest stores at once, and is still running when the second reaches `next`.
  body = "bne r3, r0, skip\nst64 r1, [0]\ndiv r4, r4, 1\nskip: div r4, r4, 1"
  expect cycle_of_load(:for_store(3), 2, body) == 6 + 13 + 1
}

test "a waiting load goes on when the oldest retires without its store" {
  // The second stores at once, and is still running when the oldest reaches `next`.
  body = "beq r3, r0, skip\nst64 r1, [0]\ndiv r4, r4, 1\nskip: div r4, r4, 1"
  expect cycle_of_load(:for_store(3), 2, body) == 2 + 13 + 1
}

test "a load doesn't wait for an iteration that has finished and is writing to memory" {
  // The others finish first, and each has two words to write once it's the oldest.
  body = "bne r3, r0, quick\ndiv r4, r4, 1\nquick: st64 r1, [0]\nst64 r1, [8]"
  expect cycle_of_load(:for_finish, each(2, 5), body) == 2 + 15 + 1
}

test "a load that has been woken doesn't wait again when the oldest retires" {
  // The second iteration finishes in cycle 7, and the oldest, which has stored, in cycle 8.
  body = "bne r3, r0, skip\nst64 r1, [0]\nmul r4, r4, 1\nmov r4, 0\nskip:"
  expect cycle_of_load(:for_store(3), 2, body) == 8
}
