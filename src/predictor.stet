// Learns which loads should wait. It only affects speed: if it lets a load go too early, the read
// buffer still catches that.
import bitset { BitSet }

// A load is trusted again after this many waits in a row that made no difference to its value.
const needless_wait_limit = 8

// A load stops waiting for the finish after this many waits in a row that were longer than needed.
const long_wait_limit = 8

// What every earlier iteration has to do, unless it has finished, before a load goes ahead.
pub type Wait = for_store(Size) | for_finish

type Habit = trusted | suspected | waits(Lesson)

data Lesson {
  wait: Wait,
  last_store: Size,            // the one that corrected the load last
  needless: Int = 0,           // the latest waits in a row that made no difference
  too_long: Int = 0,           // the latest waits in a row that were longer than needed
  too_short: List<Size> = [],  // stores that were waited for, and then followed by a correction
}

pub type Predictor { by_pc: List<Habit> }

pub fn Predictor.new(program_size: Size) -> Predictor {
  Predictor { by_pc: List.filled(program_size, Habit.trusted) }
}

pub fn Predictor.wait_for(self, load_pc: Size) -> Wait? {
  if @by_pc[load_pc] is :waits(lesson) { lesson.wait } else { none }
}

// If the load waits for the finish, returns the store that it might wait for instead.
pub fn Predictor.alternative_for(self, load_pc: Size) -> Size? {
  :waits(lesson) = @by_pc[load_pc] else return none
  if lesson.wait == :for_finish { lesson.last_store } else { none }
}

// Records that a store corrected a load, after its iteration had run the `earlier` stores. The
// second restart teaches the load to wait.
pub fn Predictor.note_restart(edit self, load_pc: Size, store_pc: Size, earlier: StoreHistory) {
  edit habit = @by_pc[load_pc]
  match edit habit {
    :trusted => habit = :suspected
    :suspected =>
      habit = :waits(Lesson { wait: earlier.remedy_for(store_pc), last_store: store_pc })
    :waits(lesson) => lesson.revise(store_pc, earlier)
  }
}

// A restart never sends a load back to a wait that has proved too short.
fn Lesson.revise(edit self, store_pc: Size, earlier: StoreHistory) {
  @last_store = store_pc
  @needless = 0
  @too_long = 0
  :for_store(awaited) = @wait else return
  if earlier.has(awaited) { @too_short.push(awaited) }
  @wait = if @too_short.has(store_pc) { :for_finish } else { earlier.remedy_for(store_pc) }
}

// Records that a load has gone on after a wait. If that was longer than needed, `enough` is the
// store that would have given it the same value.
pub fn Predictor.note_wait(edit self, load_pc: Size, was_needed: Bool, enough: Size? = none) {
  edit habit = @by_pc[load_pc]
  if edit habit is :waits(lesson) {
    lesson.shorten(enough)
    lesson.needless = if was_needed { 0 } else { lesson.needless + 1 }
    if lesson.needless >= needless_wait_limit { habit = :trusted }
  }
}

fn Lesson.shorten(edit self, enough: Size?) {
  @too_long = if enough is none { 0 } else { @too_long + 1 }
  if @wait == :for_finish and @too_long >= long_wait_limit and enough is some(store_pc) {
    @wait = :for_store(store_pc)
    @too_short.clear()
  }
}

// The stores and updates that an iteration has run. The set is as large as the program, so clear it
// for the next iteration, which only visits its members, and don't make a new one.
pub type StoreHistory { pcs: BitSet, members: List<Size> }
  claim every store_pc: Size {
    if @pcs.has(store_pc) { @members.has(store_pc) }
  }

pub spec fn StoreHistory.is_clear(self) -> Bool {
  every store_pc: Size { not @has(store_pc) }
}

pub fn StoreHistory.new() -> StoreHistory {
  claim result.is_clear()

  StoreHistory { pcs: BitSet(), members: [] }
}

pub fn StoreHistory.clear(edit self) {
  claim @is_clear()

  for store_pc in @members { @pcs.remove(store_pc) }
  @members.clear()
}

pub fn StoreHistory.add(edit self, store_pc: Size) {
  // One store is never taken for another.
  claim every other: Size { @has(other) == (other == store_pc or (old self).has(other)) }

  if @pcs.add(store_pc) { @members.push(store_pc) }
}

pub fn StoreHistory.has(self, store_pc: Size) -> Bool { @pcs.has(store_pc) }

// Returns the wait that would have kept a load behind the store that's about to be added. If the
// iteration has run that store before, as in an inner loop, waiting for it isn't enough.
fn StoreHistory.remedy_for(self, store_pc: Size) -> Wait {
  if @has(store_pc) { :for_finish } else { :for_store(store_pc) }
}
