fn trained(remedy: Wait) -> Predictor {
  var predictor = Predictor(2)
  for _ in 0..2 { predictor.note_restart(0, remedy) }
  predictor
}

test "a load waits from its second restart, for the store that corrected it last" {
  var predictor = Predictor(2)
  predictor.note_restart(0, :for_store(5))
  predictor.note_restart(1, :for_store(5))
  expect predictor.wait_for(0) is none
  predictor.note_restart(0, :for_store(5))
  expect predictor.wait_for(0) == :for_store(5) and predictor.wait_for(1) is none
  predictor.note_restart(0, :for_store(6))
  expect predictor.wait_for(0) == :for_store(6)
}

test "a restart doesn't shorten a wait for the finish" {
  var predictor = trained(:for_finish)
  predictor.note_restart(0, :for_store(5))
  expect predictor.wait_for(0) == :for_finish
}

test "eight needless waits in a row end the habit" {
  var predictor = trained(:for_store(5))
  for _ in 0..7 { predictor.note_wait(0, was_needed: false) }
  predictor.note_wait(0, was_needed: true)
  for _ in 0..7 { predictor.note_wait(0, was_needed: false) }
  expect predictor.wait_for(0) == :for_store(5)
  predictor.note_wait(0, was_needed: false)
  expect predictor == Predictor(2)
}
