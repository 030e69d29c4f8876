fn after(store_pcs: [Size]) -> StoreHistory {
  StoreHistory { pcs: BitSet.of(store_pcs), members: store_pcs }
}

// The load at 0 has twice been corrected by the store at 5, which came after these.
fn trained(earlier: [Size]) -> Predictor {
  var predictor = Predictor(2)
  for _ in 0..2 { predictor.note_restart(0, 5, after(earlier)) }
  predictor
}

test "a load waits from its second restart, for the store that corrected it last" {
  var predictor = Predictor(2)
  predictor.note_restart(0, 5, after([]))
  predictor.note_restart(1, 5, after([]))
  expect predictor.wait_for(0) is none
  predictor.note_restart(0, 5, after([]))
  expect predictor.wait_for(0) == :for_store(5) and predictor.wait_for(1) is none
  predictor.note_restart(0, 6, after([]))
  expect predictor.wait_for(0) == :for_store(6)
}

test "a restart doesn't shorten a wait for the finish" {
  var predictor = trained([5])
  predictor.note_restart(0, 5, after([]))
  expect predictor.wait_for(0) == :for_finish
}

test "a load moves on to a later store, and waits for the finish rather than go back" {
  var predictor = trained([])
  predictor.note_restart(0, 3, after([5]))
  predictor.note_restart(0, 7, after([5, 3]))
  expect predictor.wait_for(0) == :for_store(7)
  predictor.note_restart(0, each(3, 5), after([7]))
  expect predictor.wait_for(0) == :for_finish
}

test "a restart that a wait would have avoided doesn't count against that wait" {
  var predictor = trained([])
  predictor.note_restart(0, 3, after([]))
  predictor.note_restart(0, 5, after([3]))
  expect predictor.wait_for(0) == :for_store(5)
}

// The load at 0 goes on with the value 1, this many times, after a wait.
fn Predictor.go_on(edit self, times: Int, early_value: Int, shorter_wait: ShorterWait = :absent) {
  held = HeldLoad { access: Access { word: 0, shift: 0, mask: 0xff }, early_value, shorter_wait }
  for _ in 0..times { @judge_wait(0, held, 1) }
}

test "eight needless waits in a row end the habit" {
  var predictor = trained([])
  predictor.go_on(7, early_value: 1)
  predictor.go_on(1, early_value: 0)
  predictor.go_on(7, early_value: 1)
  expect predictor.wait_for(0) == :for_store(5)
  predictor.go_on(1, early_value: 1)
  expect predictor == Predictor(2)
}

// Each of these waits was needed, but one for the store would have given the same value.
fn Predictor.shorter_would_do(edit self, times: Int, store_pc: Size) {
  @go_on(times, early_value: 0, shorter_wait: :over(store_pc, 1))
}

test "eight waits in a row that were longer than needed shorten the wait" {
  var predictor = trained([5])
  predictor.shorter_would_do(7, 5)
  if each(true, false) {
    predictor.go_on(
      1,
      early_value: 0,
      shorter_wait: each(ShorterWait.absent, ShorterWait.over(5, 0)),
    )
  } else {
    predictor.note_restart(0, 5, after([]))
  }

  predictor.shorter_would_do(7, 5)
  expect predictor.wait_for(0) == :for_finish
  predictor.shorter_would_do(1, 5)
  expect predictor.wait_for(0) == :for_store(5) and predictor.shorter_wait_for(0) == :absent
}

test "the shorter wait is for the store that corrected the load last" {
  var predictor = trained([5])
  expect predictor.shorter_wait_for(0) == :under_way(5)
  predictor.note_restart(0, 6, after([]))
  expect predictor.shorter_wait_for(0) == :under_way(6)
}

test "a shortened wait is for the store that the eighth wait was judged by" {
  var predictor = trained([5])
  predictor.note_restart(0, 6, after([]))
  predictor.shorter_would_do(7, 6)
  predictor.shorter_would_do(1, 5)
  expect predictor.wait_for(0) == :for_store(5)
}

test "shortening a wait forgets which waits proved too short" {
  var predictor = trained([])
  predictor.note_restart(0, 3, after([5]))
  predictor.note_restart(0, 5, after([3]))
  predictor.shorter_would_do(8, 5)
  predictor.note_restart(0, 3, after([]))
  expect predictor.wait_for(0) == :for_store(3)
}

test "loads that were already held for the finish don't undo a later lesson" {
  var predictor = trained([5])
  predictor.shorter_would_do(8, 5)
  predictor.note_restart(0, 6, after([]))
  predictor.shorter_would_do(8, 5)
  expect predictor.wait_for(0) == :for_store(6)
}

test "unlearning keeps its own count, and wins a tie" {
  var predictor = trained([5])
  predictor.shorter_would_do(each(0, 3), 5)
  predictor.go_on(8, early_value: 1, shorter_wait: :over(5, 1))
  expect predictor == Predictor(2)
}
