// A slow model of the rules under "How it runs" in README.md. It visits every cycle, runs one
// instruction at a time and keeps single bytes. It looks at every waiting load after each
// instruction and each cycle, and at every read after each store or update.
//
// It shares nothing with the emulator, so keep it from importing any of that.
import ./in_order { Machine, Outcome }

pub data Restart { load_pc: Int, store_pc: Int, redone: Int }

pub data Counts {
  halted_after: Int? = none,  // in cycles
  load_waits: Int = 0,
  buffer_waits: Int = 0,
  discarded: Int = 0,
  hidden_faults: Int = 0,
  restarts: List<Restart> = [],
  shortened_waits: Int = 0,  // how often a load stopped waiting for the finish

  // After each cycle, how many instructions had begun in iterations that were no longer
  // speculative.
  reached: List<Int> = [],
}

pub data Hardware { cores: Int, read_buffer: Int, write_buffer: Int }

type Wait = for_store(Int) | for_finish
type Hold = until_oldest | faulted | load(Wait)

data Habit {
  restarts: Int = 0,
  wait: Wait? = none,
  needless_waits: Int = 0,
  failed_waits: List<Wait> = [],
  correcting_stores: List<Int> = [],
  long_waits: Int = 0,
}

// What a load that's held for the finish would have got by waiting for a store.
data Note { store_pc: Int, first: Int, size: Int, bytes: List<u8>? = none }

data ByteRead { address: Int, value: u8, pc: Int }
data Update { address: Int, opcode: Int, operand: Int }

type Write = bytes(Int, List<u8>) | update(Update)

data Iteration {
  machine: Machine,  // it's only given a memory for the length of a step
  ready_at: Int,
  hold: Hold? = none,
  has_finished: Bool = false,
  stored: Map<Int, u8> = Map(),
  updates: List<Update> = [],  // in order, and only of words that it hasn't stored to
  history: List<Write> = [],   // every write that it has buffered, even those that were replaced
  store_pcs: List<Int> = [],
  reads: List<ByteRead> = [],
  early_bytes: List<u8>? = none,
  note: Note? = none,
  speculative_steps: Int = 0,
}

data Model {
  code: List<u8>,
  hardware: Hardware,
  memory: List<u8>,
  iterations: List<Iteration>,  // the oldest is first
  habits: Map<Int, Habit> = Map(),
  counts: Counts = Counts {},
  now: Int = 0,
  reached: Int = 0,
  has_ended: Bool = false,
}

// Returns the counts when the program ends, or after this many cycles.
pub fn run(
  program: [u8],
  data: [u8],
  data_address: Size,
  hardware: Hardware,
  cycles: Int,
) -> Counts {
  var machine = in_order.start(data, data_address)
  memory = replace(edit machine.outcome.memory, [])
  var model = Model {
    code: program[4..],
    hardware,
    memory,
    iterations: [Iteration { machine, ready_at: 0 }],
  }

  while model.now < cycles and not model.has_ended { model.run_cycle() }
  model.counts
}

fn Model.run_cycle(edit self) {
  while not @has_ended
      and @iterations.find_where(one => one.hold is none and one.ready_at <= @now) is some(rank) {
    @step(rank)
    @fill_in_notes()
  }

  if not @has_ended { @counts.reached.push(@reached) }
  @now += 1
  for rank in 0..@iterations.size {
    if @iterations[rank].hold is some(:load(wait)) and @is_over(rank, wait) {
      @iterations[rank].hold = none
      @iterations[rank].ready_at = @now
    }
  }
}

fn Model.fill_in_notes(edit self) {
  for rank in 0..@iterations.size {
    Note { store_pc, first, size, bytes } = @iterations[rank].note else continue
    if bytes is none and @is_over(rank, :for_store(store_pc)) {
      seen = List.filled_by(size, i => @byte_for(rank, first + i))
      @iterations[rank].note = Note { store_pc, first, size, bytes: seen }
    }
  }
}

// Tries the iteration's next instruction on a copy of its machine, and keeps that if it may go on.
fn Model.step(edit self, rank: Int) {
  before = @iterations[rank].machine
  var after = Machine {
    ..before,
    outcome: Outcome { memory: @memory_for(rank) },
    checks_sums: rank == 0,
  }

  _ = after.step(@code) catch _ {
    if rank == 0 { @has_ended = true } else { @iterations[rank].hold = :faulted }
    return
  }

  Outcome { memory, cycles, .. } = replace(edit after.outcome, Outcome { memory: [] })
  (first, end) = after.last_access
  opcode = @code[8 * before.pc]
  update = Update { address: first, opcode, operand: before.registers[@code[8 * before.pc + 1]] }
  if rank == 0 { @reached += 1 }
  match opcode {
    0 | 1 | 3 | 4 if rank > 0 => {  // halt, out, next, exit
      @iterations[rank].hold = :until_oldest
      @iterations[rank].has_finished = opcode != 1
    }
    0 => {
      @drop_later_iterations()
      (@has_ended, @counts.halted_after) = (true, @now + 1)
    }
    2 => return @begin_loop(after)
    3 => return @retire()
    4 => @drop_later_iterations()
    23..=26 => @load(rank, before.pc, first, memory[first..end])
    27..=30 => @store(rank, before.pc, first, memory[first..end])
    31..=34 => @update(rank, before.pc, update, memory[first..end])
    else => {}
  }

  if @iterations[rank].hold is none {
    @iterations[rank].machine = after
    @iterations[rank].ready_at = @now + cycles
    if rank > 0 { @iterations[rank].speculative_steps += 1 }
    if rank > 0 and opcode >= 27 {
      write: Write = if opcode <= 30 { :bytes(first, memory[first..end]) } else { :update(update) }
      @iterations[rank].history.push(write)
    }
  }
}

fn Model.memory_for(self, rank: Int) -> List<u8> {
  var memory = copy @memory
  for iteration in @iterations[..rank + 1] { iteration.write_to(edit memory, 0) }

  memory
}

fn Model.byte_for(self, rank: Int, address: Int) -> u8 {
  start = address / 8 * 8
  var word = copy @memory[start..start + 8]
  for iteration in @iterations[..rank + 1] { iteration.write_to(edit word, start) }
  word[address - start]
}

// Makes the stores and updates that fall in these words, which begin at `start`.
fn Iteration.write_to(self, edit bytes: [u8], start: Int) {
  for address, value in @stored {
    if 0 <= address - start < bytes.size { bytes[address - start] = value }
  }

  for Update { address, opcode, operand } in @updates {
    at = address - start
    if 0 <= at < bytes.size { in_order.update(edit bytes[at..at + 8], opcode, operand) }
  }
}

// Whether a staddc overflows, if the writes are made to this memory one at a time.
fn Iteration.overflows(self, take memory: List<u8>) -> Bool {
  for write in @history {
    match write {
      :bytes(first, bytes) => memory[first..first + bytes.size].copy_from(bytes)
      :update(Update { address, opcode, operand }) => {
        edit word = memory[address..address + 8]
        if opcode == 34 and not in_order.sum_fits(word, operand) { return true }
        in_order.update(edit word, opcode, operand)
      }
    }
  }

  false
}

fn Iteration.addresses(self) -> List<Int> { @stored.keys() + @updates.map(one => one.address) }

fn Iteration.has_updated(self, address: Int) -> Bool {
  @updates.any(update => update.address / 8 == address / 8)
}

fn Model.begin_loop(edit self, first: Machine) {
  @iterations = List.filled_by(@hardware.cores, number => Iteration {
    machine: first.iteration_after(number),
    ready_at: @now + 1 + (if number == 0 { 0 } else { 4 }),
  })
}

fn Model.retire(edit self) {
  machine = @iterations[0].machine.iteration_after(@hardware.cores)
  @iterations.push(Iteration { machine, ready_at: @now + 1 })
  @iterations.remove(0)
  if @iterations[0].overflows(@memory) { @has_ended = true }

  @memory = @memory_for(0)
  edit oldest = @iterations[0]
  @reached += oldest.speculative_steps
  if oldest.hold.take() is not none { oldest.ready_at = @now + 1 }
  oldest.ready_at += word_count(oldest.addresses())
  oldest.stored = Map()
  oldest.updates = []
}

fn Model.drop_later_iterations(edit self) {
  dropped = @iterations.split_off(1)
  @counts.discarded += dropped.size
  @counts.hidden_faults += dropped.count(iteration => iteration.hold == :faulted)
}

fn Model.load(edit self, rank: Int, pc: Int, first: Int, bytes: [u8]) {
  if @habits.get(pc)?.wait is some(wait) and not @is_over(rank, wait) {
    @counts.load_waits += 1
    @iterations[rank].early_bytes = copy bytes
    @iterations[rank].hold = :load(wait)
    if wait == :for_finish and @habits.get(pc)?.correcting_stores.last() is some(store_pc) {
      @iterations[rank].note = Note { store_pc, first, size: bytes.size }
    }

    return
  }

  if rank > 0 {
    var reads = @iterations[rank].reads
    (start, size) = if @iterations[rank].has_updated(first) {
      (first / 8 * 8, 8)
    } else {
      (first, bytes.size)
    }

    for address in start..start + size {
      value = @byte_for(rank - 1, address)
      if not @iterations[rank].stored.has(address) { reads.push(ByteRead { address, value, pc }) }
    }

    if Set.of(reads.map(entry_of)).size > @hardware.read_buffer { return @wait_for_room(rank) }
    @iterations[rank].reads = reads
  }

  early_bytes = @iterations[rank].early_bytes.take() else return
  note = @iterations[rank].note.take()
  edit habit = @habits.get_or_insert(pc, Habit {})
  if habit.wait is none { return }
  habit.needless_waits = if early_bytes == bytes { habit.needless_waits + 1 } else { 0 }
  habit.long_waits = if note?.bytes == bytes { habit.long_waits + 1 } else { 0 }
  if habit.needless_waits == 8 {
    habit = Habit {}
  } else if habit.long_waits == 8 and habit.wait == :for_finish and note is some(last) {
    habit.wait = :for_store(last.store_pc)
    habit.failed_waits = []
    @counts.shortened_waits += 1
  }
}

fn Model.store(edit self, rank: Int, pc: Int, first: Int, bytes: [u8]) {
  if rank == 0 {
    for i, value in bytes { @memory[first + i] = value }
  } else {
    is_mixed = bytes.size < 8 and @iterations[rank].has_updated(first)
    if is_mixed or not @has_room(rank, first) { return @wait_for_room(rank) }
    @iterations[rank].updates.retain(update => update.address != first)
    for i, value in bytes { @iterations[rank].stored[first + i] = value }
  }

  @correct_readers(rank, pc)
}

// `bytes` is the word as this iteration sees it after the update.
fn Model.update(edit self, rank: Int, pc: Int, update: Update, bytes: [u8]) {
  Update { address, opcode, .. } = update
  stored = @iterations[rank].stored.keys().count(byte => byte / 8 == address / 8)
  if rank == 0 or stored == 8 { return @store(rank, pc, address, bytes) }

  is_mixed = stored > 0
    or @iterations[rank].updates.any(other => other.address == address and other.opcode != opcode)
  if is_mixed or not @has_room(rank, address) { return @wait_for_room(rank) }
  @iterations[rank].updates.push(update)
  @correct_readers(rank, pc)
}

fn Model.has_room(self, rank: Int, address: Int) -> Bool {
  word_count(@iterations[rank].addresses() + [address]) <= @hardware.write_buffer
}

fn Model.correct_readers(edit self, rank: Int, pc: Int) {
  for reader in rank + 1..@iterations.size {
    load_pc = @stale_load(reader) else continue
    @counts.restarts.push(Restart { load_pc, store_pc: pc, redone: @iterations.size - reader })
    @learn(load_pc, pc, @iterations[rank].store_pcs)
    for edit later in @iterations[reader..] {
      later = Iteration { machine: later.machine.iteration_after(0), ready_at: @now + 1 + 4 }
    }
  }

  @iterations[rank].store_pcs.push(pc)
}

// Returns the load of the first entry in the read buffer that has a byte which is out of date.
fn Model.stale_load(self, rank: Int) -> Int? {
  reads = @iterations[rank].reads
  stale = reads.filter(seen => seen.value != @byte_for(rank - 1, seen.address))
  reads.first_where(seen => stale.any(other => entry_of(other) == entry_of(seen)))?.pc
}

fn Model.learn(edit self, load_pc: Int, store_pc: Int, earlier_stores: [Int]) {
  edit habit = @habits.get_or_insert(load_pc, Habit {})
  habit.restarts += 1
  habit.needless_waits = 0
  habit.long_waits = 0
  habit.correcting_stores.push(store_pc)
  if habit.restarts < 2 or habit.wait == :for_finish { return }
  if habit.wait is some(:for_store(pc)) and earlier_stores.has(pc) {
    habit.failed_waits.push(:for_store(pc))
  }

  is_enough = not earlier_stores.has(store_pc) and not habit.failed_waits.has(:for_store(store_pc))
  habit.wait = if is_enough { :for_store(store_pc) } else { :for_finish }
}

fn Model.wait_for_room(edit self, rank: Int) {
  @counts.buffer_waits += 1
  @iterations[rank].hold = :until_oldest
}

fn Model.is_over(self, rank: Int, wait: Wait) -> Bool {
  @iterations[..rank].all(
    earlier => earlier.has_finished or (wait is :for_store(pc) and earlier.store_pcs.has(pc))
  )
}

fn entry_of(seen: ByteRead) -> (Int, Int) { (seen.address / 8, seen.pc) }

fn word_count(addresses: [Int]) -> Int { Set.of(addresses.map(address => address / 8)).size }
