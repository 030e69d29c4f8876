fn after(store_pcs: [Size]) -> StoreHistory {
  StoreHistory { pcs: BitSet.of(store_pcs), members: store_pcs }
}

// The load at 0 has twice been corrected by the store at 5, which came after these.
fn trained(earlier: [Size]) -> Predictor {
  var predictor = Predictor(2)
  for _ in 0..2 { predictor.note_restart(0, 5, after(earlier)) }
  predictor
}

test "a load waits from its second restart, for the store that corrected it last" {
  var predictor = Predictor(2)
  predictor.note_restart(0, 5, after([]))
  predictor.note_restart(1, 5, after([]))
  expect predictor.wait_for(0) is none
  predictor.note_restart(0, 5, after([]))
  expect predictor.wait_for(0) == :for_store(5) and predictor.wait_for(1) is none
  predictor.note_restart(0, 6, after([]))
  expect predictor.wait_for(0) == :for_store(6)
}

test "a restart doesn't shorten a wait for the finish" {
  var predictor = trained([5])
  predictor.note_restart(0, 5, after([]))
  expect predictor.wait_for(0) == :for_finish
}

test "a load moves on to a later store, and waits for the finish rather than go back" {
  var predictor = trained([])
  predictor.note_restart(0, 3, after([5]))
  predictor.note_restart(0, 7, after([5, 3]))
  expect predictor.wait_for(0) == :for_store(7)
  predictor.note_restart(0, each(3, 5), after([7]))
  expect predictor.wait_for(0) == :for_finish
}

test "a restart that a wait would have avoided doesn't count against that wait" {
  var predictor = trained([])
  predictor.note_restart(0, 3, after([]))
  predictor.note_restart(0, 5, after([3]))
  expect predictor.wait_for(0) == :for_store(5)
}

test "eight needless waits in a row end the habit" {
  var predictor = trained([])
  for _ in 0..7 { predictor.note_wait(0, was_needed: false) }
  predictor.note_wait(0, was_needed: true)
  for _ in 0..7 { predictor.note_wait(0, was_needed: false) }
  expect predictor.wait_for(0) == :for_store(5)
  predictor.note_wait(0, was_needed: false)
  expect predictor == Predictor(2)
}

// Each of these waits was needed, but one for the store would have been enough.
fn Predictor.wait_too_long(edit self, times: Int, store_pc: Size) {
  for _ in 0..times { @note_wait(0, was_needed: true, enough: store_pc) }
}

test "eight waits in a row that were longer than needed shorten the wait" {
  var predictor = trained([5])
  predictor.wait_too_long(7, 5)
  if each(true, false) {
    predictor.note_wait(0, was_needed: true)
  } else {
    predictor.note_restart(0, 5, after([]))
  }

  predictor.wait_too_long(7, 5)
  expect predictor.wait_for(0) == :for_finish
  predictor.wait_too_long(1, 5)
  expect predictor.wait_for(0) == :for_store(5) and predictor.alternative_for(0) is none
}

test "the shorter wait is for the store that corrected the load last" {
  var predictor = trained([5])
  expect predictor.alternative_for(0) == 5
  predictor.note_restart(0, 6, after([]))
  expect predictor.alternative_for(0) == 6
}

test "shortening a wait forgets which waits proved too short" {
  var predictor = trained([])
  predictor.note_restart(0, 3, after([5]))
  predictor.note_restart(0, 5, after([3]))
  predictor.wait_too_long(8, 5)
  predictor.note_restart(0, 3, after([]))
  expect predictor.wait_for(0) == :for_store(3)
}

test "loads that were already held for the finish don't undo a later lesson" {
  var predictor = trained([5])
  predictor.wait_too_long(8, 5)
  predictor.note_restart(0, 6, after([]))
  predictor.wait_too_long(8, 5)
  expect predictor.wait_for(0) == :for_store(6)
}

test "unlearning keeps its own count, and wins a tie" {
  var predictor = trained([5])
  predictor.wait_too_long(each(0, 3), 5)
  for _ in 0..8 { predictor.note_wait(0, was_needed: false, enough: 5) }
  expect predictor == Predictor(2)
}
