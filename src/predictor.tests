fn after(store_pcs: [Size]) -> StoreHistory { StoreHistory { pcs: BitSet.of(store_pcs) } }

// The load at 0 has twice been corrected by the store at 5, which came after these.
fn trained(earlier: [Size]) -> Predictor {
  var predictor = Predictor(2)
  for _ in 0..2 { predictor.note_restart(0, 5, after(earlier)) }
  predictor
}

test "a load waits from its second restart, for the store that corrected it last" {
  var predictor = Predictor(2)
  predictor.note_restart(0, 5, after([]))
  predictor.note_restart(1, 5, after([]))
  expect predictor.wait_for(0) is none
  predictor.note_restart(0, 5, after([]))
  expect predictor.wait_for(0) == :for_store(5) and predictor.wait_for(1) is none
  predictor.note_restart(0, 6, after([]))
  expect predictor.wait_for(0) == :for_store(6)
}

test "a restart doesn't shorten a wait for the finish" {
  var predictor = trained([5])
  predictor.note_restart(0, 5, after([]))
  expect predictor.wait_for(0) == :for_finish
}

test "a load moves on to a later store, and waits for the finish rather than go back" {
  var predictor = trained([])
  predictor.note_restart(0, 3, after([5]))
  predictor.note_restart(0, 7, after([5, 3]))
  expect predictor.wait_for(0) == :for_store(7)
  predictor.note_restart(0, each(3, 5), after([7]))
  expect predictor.wait_for(0) == :for_finish
}

test "a restart that a wait would have avoided doesn't count against that wait" {
  var predictor = trained([])
  predictor.note_restart(0, 3, after([]))
  predictor.note_restart(0, 5, after([3]))
  expect predictor.wait_for(0) == :for_store(5)
}

test "eight needless waits in a row end the habit" {
  var predictor = trained([])
  for _ in 0..7 { predictor.note_wait(0, was_needed: false) }
  predictor.note_wait(0, was_needed: true)
  for _ in 0..7 { predictor.note_wait(0, was_needed: false) }
  expect predictor.wait_for(0) == :for_store(5)
  predictor.note_wait(0, was_needed: false)
  expect predictor == Predictor(2)
}
