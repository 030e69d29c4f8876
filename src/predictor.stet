// Learns which loads should wait. It only affects speed: if it lets a load go too early, the read
// buffer still catches that.
import bitset { BitSet }

// A load is trusted again after this many waits in a row that made no difference to its value.
const needless_wait_limit = 8

// What every earlier iteration has to do, unless it has finished, before a load goes ahead.
pub type Wait = for_store(Size) | for_finish

type Habit = trusted | suspected | waits(Wait, needless: Int)

pub type Predictor { by_pc: List<Habit> }

pub fn Predictor.new(program_size: Size) -> Predictor {
  Predictor { by_pc: List.filled(program_size, Habit.trusted) }
}

pub fn Predictor.wait_for(self, load_pc: Size) -> Wait? {
  if @by_pc[load_pc] is :waits(wait, _) { wait } else { none }
}

// Records a restart that this wait would have avoided. The second one teaches the load to wait.
pub fn Predictor.note_restart(edit self, load_pc: Size, remedy: Wait) {
  edit habit = @by_pc[load_pc]
  habit = match habit {
    :trusted => :suspected
    // A wait for a store has already proved too short.
    :waits(:for_finish, _) => :waits(:for_finish, 0)
    :suspected | :waits(:for_store(_), _) => :waits(remedy, 0)
  }
}

pub fn Predictor.note_wait(edit self, load_pc: Size, was_needed: Bool) {
  :waits(wait, earlier) = @by_pc[load_pc] else return
  needless = if was_needed { 0 } else { earlier + 1 }
  @by_pc[load_pc] = if needless < needless_wait_limit { :waits(wait, needless) } else { :trusted }
}

// The store instructions that an iteration has run.
pub type StoreHistory { pcs: BitSet }

pub fn StoreHistory.new() -> StoreHistory {
  claim every store_pc: Size { not result.has(store_pc) }

  StoreHistory { pcs: BitSet() }
}

pub fn StoreHistory.add(edit self, store_pc: Size) {
  // One store is never taken for another.
  claim every other: Size { @has(other) == (other == store_pc or (old self).has(other)) }

  @pcs.add(store_pc)
}

pub fn StoreHistory.has(self, store_pc: Size) -> Bool { @pcs.has(store_pc) }

// Returns the wait that would have kept a load behind the store that's about to be added. If the
// iteration has run that store before, as in an inner loop, waiting for it isn't enough.
pub fn StoreHistory.remedy_for(self, store_pc: Size) -> Wait {
  if @has(store_pc) { :for_finish } else { :for_store(store_pc) }
}
