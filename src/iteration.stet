// All that the processor keeps for one iteration in flight, apart from its buffers.
import ./core { Core }
import ./isa { Register }
import ./losses { Usage }
import ./predictor { HeldLoad, StoreHistory, Wait }
import ./sequential { first_core }

// Every iteration starts as a copy of `entry`, with its own number in `counter`.
pub data Loop { entry: Core, counter: Register }

// Why an iteration can't go on. Every hold ends when it becomes the oldest, and a load's may end
// sooner.
pub type Hold = cannot_undo | faulted | buffer_full | load(Wait)

// Outside a loop, the program runs as the only iteration.
pub data Iteration {
  core: Core = Core {},

  // The cycle in which its next instruction begins. That's only in the past while it's replayed to
  // find an overflow.
  ready_at: Int = 0,

  hold: Hold? = none,
  has_finished: Bool = false,   // it has reached `next`, `exit` or `halt`
  work: Int = 0,                // the cycles of the instructions that it has run
  held_load: HeldLoad? = none,  // it outlasts the hold, until the load has its value
  usage: Usage = Usage(),
  stores: StoreHistory = StoreHistory(),
}

// Begins the loop's iteration of this number. It reuses the record, since clearing `usage` and
// `stores` is far quicker than making new ones.
pub fn Iteration.start(edit self, marked: Loop, number: Int, ready_at: Int) {
  claim @has_just_started(first_core(marked, number), ready_at)

  @core = marked.entry
  @core.set(marked.counter, number)
  @ready_at = ready_at
  @hold = none
  @has_finished = false
  @work = 0
  @held_load = none
  @usage.clear()
  @stores.clear()
}

// Whether nothing is left of any earlier work.
pub spec fn Iteration.has_just_started(self, core: Core, ready_at: Int) -> Bool {
  identical(self, Iteration { core, ready_at, usage: @usage, stores: @stores })
    and @usage.is_clear()
    and @stores.is_clear()
}

// Whether the two differ only in how they wait.
pub spec fn Iteration.has_done_the_same(self, other: Iteration) -> Bool {
  @core == other.core
    and @work == other.work
    and @usage == other.usage
    and identical(@stores, other.stores)
}

// Counts the cycles of instructions that it has just run.
pub fn Iteration.spend(edit self, cycles: Int) {
  @work += cycles
  @ready_at += cycles
}

// Whether a later iteration's load has no more need to wait for this one.
pub fn Iteration.satisfies(self, wait: Wait) -> Bool {
  @has_finished or (wait is :for_store(store_pc) and @stores.has(store_pc))
}

// If the iteration is held, lets it try the same instruction again.
pub fn Iteration.release(edit self, ready_at: Int) {
  if @hold.take() is not none { @ready_at = ready_at }
}
