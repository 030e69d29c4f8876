// Learns which loads should wait. It only affects speed: if it lets a load go too early, the read
// buffer still catches that.
import bitset { BitSet }
import ./memory { Access }

// A load is trusted again after this many waits in a row that made no difference to its value.
const needless_wait_limit = 8

// A load takes the shorter wait after this many waits in a row for which it would have done.
const shorter_wait_limit = 8

// What every earlier iteration has to do, unless it has finished, before a load goes ahead.
pub type Wait = for_store(Size) | for_finish

// What a load would have got by waiting less. It's kept from when the load is held until it goes
// on, and then `Predictor.judge_wait` compares it with what the load did get.
pub data HeldLoad {
  access: Access,
  early_value: Int,  // what it would have got by not waiting at all
  shorter_wait: ShorterWait,
}

// A load that's held for the finish could have waited for the store that corrected it last. That
// shorter wait is followed alongside the real one, to see what value it would have given.
pub type ShorterWait =
  | absent  // the load is only held for a store as it is
  | under_way(store_pc: Size)
  | over(store_pc: Size, value: Int)

type Habit = trusted | suspected | waits(Lesson)

data Lesson {
  wait: Wait,
  last_store: Size,            // the one that corrected the load last
  needless: Int = 0,           // the latest waits in a row that made no difference
  shorter_would_do: Int = 0,   // the latest waits in a row whose shorter wait gave the same value
  too_short: List<Size> = [],  // stores that were waited for, and then followed by a correction
}

pub type Predictor { by_pc: List<Habit> }

pub fn Predictor.new(program_size: Size) -> Predictor {
  Predictor { by_pc: List.filled(program_size, Habit.trusted) }
}

pub fn Predictor.wait_for(self, load_pc: Size) -> Wait? {
  if @by_pc[load_pc] is :waits(lesson) { lesson.wait } else { none }
}

// Returns the shorter wait to follow, for a load that's being held now.
pub fn Predictor.shorter_wait_for(self, load_pc: Size) -> ShorterWait {
  :waits(lesson) = @by_pc[load_pc] else return :absent
  if lesson.wait == :for_finish { :under_way(lesson.last_store) } else { :absent }
}

// Records that a store corrected a load, after its iteration had run the `earlier` stores. The
// second restart teaches the load to wait.
pub fn Predictor.note_restart(edit self, load_pc: Size, store_pc: Size, earlier: StoreHistory) {
  edit habit = @by_pc[load_pc]
  match edit habit {
    :trusted => habit = :suspected
    :suspected =>
      habit = :waits(Lesson { wait: earlier.remedy_for(store_pc), last_store: store_pc })
    :waits(lesson) => lesson.revise(store_pc, earlier)
  }
}

// A restart never sends a load back to a wait that has proved too short.
fn Lesson.revise(edit self, store_pc: Size, earlier: StoreHistory) {
  @last_store = store_pc
  @needless = 0
  @shorter_would_do = 0
  :for_store(awaited) = @wait else return
  if earlier.has(awaited) { @too_short.push(awaited) }
  @wait = if @too_short.has(store_pc) { :for_finish } else { earlier.remedy_for(store_pc) }
}

// Learns from a load that was held, and has now gone on with this value.
pub fn Predictor.judge_wait(edit self, load_pc: Size, held: HeldLoad, value: Int) {
  edit habit = @by_pc[load_pc]
  if edit habit is :waits(lesson) {
    match held.shorter_wait {
      :over(store_pc, shorter_value) if shorter_value == value => lesson.favor_shorter(store_pc)
      else => lesson.shorter_would_do = 0
    }

    lesson.needless = if held.early_value == value { lesson.needless + 1 } else { 0 }
    if lesson.needless >= needless_wait_limit { habit = :trusted }
  }
}

// Counts a wait for the finish that gave the same value as waiting for this store would have.
fn Lesson.favor_shorter(edit self, store_pc: Size) {
  @shorter_would_do += 1
  if @wait == :for_finish and @shorter_would_do >= shorter_wait_limit {
    @wait = :for_store(store_pc)
    @too_short.clear()
  }
}

// The stores and updates that an iteration has run. The set is as large as the program, so clear it
// for the next iteration, which only visits its members, and don't make a new one.
pub type StoreHistory { pcs: BitSet, members: List<Size> }
  claim every store_pc: Size {
    if @pcs.has(store_pc) { @members.has(store_pc) }
  }

pub spec fn StoreHistory.is_clear(self) -> Bool {
  every store_pc: Size { not @has(store_pc) }
}

pub fn StoreHistory.new() -> StoreHistory {
  claim result.is_clear()

  StoreHistory { pcs: BitSet(), members: [] }
}

pub fn StoreHistory.clear(edit self) {
  claim @is_clear()

  for store_pc in @members { @pcs.remove(store_pc) }
  @members.clear()
}

pub fn StoreHistory.add(edit self, store_pc: Size) {
  // One store is never taken for another.
  claim every other: Size { @has(other) == (other == store_pc or (old self).has(other)) }

  if @pcs.add(store_pc) { @members.push(store_pc) }
}

pub fn StoreHistory.has(self, store_pc: Size) -> Bool { @pcs.has(store_pc) }

// Returns the wait that would have kept a load behind the store that's about to be added. If the
// iteration has run that store before, as in an inner loop, waiting for it isn't enough.
fn StoreHistory.remedy_for(self, store_pc: Size) -> Wait {
  if @has(store_pc) { :for_finish } else { :for_store(store_pc) }
}
