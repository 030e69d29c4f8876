// The processor, which hands a loop's iterations to its cores and retires them in order.
//
// In each cycle the iterations in flight take turns, oldest first. After its turn, a core runs
// ahead through the instructions that no other core could notice, and then sleeps for the cycles
// that they take. That gives the same timing as one instruction a turn, with far fewer turns.
//
// This file has the turns. Its parts have loads and stores, waiting, the start and end of
// iterations, and why the result is that of a run in order.
part processor_accesses, processor_waits, processor_loops, processor_lemmas

import ./attempt { Attempt }
import ./buffers { Write }
import ./change { Change }
import ./core { Core }
import ./fault { Fault }
import ./isa { Instruction, Width }
import ./iteration { Hold, Iteration, Loop }
import ./losses { Losses, Reading }
import ./memory { Access, Memory }
import ./predictor { HeldLoad, Predictor, ShorterWait, Wait }
import ./sequential { State, first_core, past_instruction, runs_join, with_register }
import ./speculation { EarlyRead, Sizes, SpeculativeMemory }
import ./statistics { Pair, Statistics }

const max_cores = 64

// Even the slowest turns take only microseconds to emulate.
const turns_per_tick = 1024

const never_ready = Int.max_value()

pub type CoreCount = Int where 1 <= it <= max_cores
pub type BufferSize = Int where 1 <= it <= 256
pub type DataAddress = u32 where it % memory.word_size == 0, "has to be a multiple of 8"
pub type RunAhead = u16 where it >= 1

pub data Config {
  cores: CoreCount = 4,
  read_buffer: BufferSize = 32,
  write_buffer: BufferSize = 16,
  data_address: DataAddress = 65_536,
  max_cycles: Size? = none,
  run_ahead: RunAhead = 64,  // changes only how fast the emulator is
}

pub type Ending = halted | faulted(pc: Int, Fault) | out_of_cycles

// What a turn shows the outside world. Only `run` acts on it, so that claims on a turn cover it.
type Event = prints(Int) | ends(Ending)

pub type Processor {
  pub readonly memory: SpeculativeMemory,
  pub readonly statistics: Statistics = Statistics {},
  program: [Instruction],
  config: Config,
  predictor: Predictor,
  now: Int = 0,  // the cycle that's being emulated, which only `run` advances
  current_loop: Loop? = none,
  oldest: Size = 0,  // the number of the oldest iteration in flight
  ring: [Iteration; max_cores] = [Iteration {}; max_cores],  // by number, wrapping around
  losses: Losses = Losses(),
  initial: ProofOnly<State>,                      // where a run in order begins
  answer: ProofOnly<List<Int>> = proof_only([]),  // what has been printed
}
  // Every core has buffers of the sizes that were asked for.
  claim @memory.sizes
    == Sizes { cores: @config.cores, reads: @config.read_buffer, writes: @config.write_buffer }

  // Nothing that was done beyond a loop's exit is left for the next loop to find.
  claim if @current_loop is none { @memory.is_empty_from(0) }

// The program starts at instruction 0, with the data's address in r1 and its size in r2.
pub fn Processor.new(program: [Instruction], data: [u8], config: Config) -> Processor {
  claim result.config == config and result.program == program
  claim result.is_in_step() and result.is_judged() and result.kept_cycles() == 0

  committed = Memory(config.data_address, data)
  var core = Core {}
  core.set(1, config.data_address)
  core.set(2, data.size)
  var processor = Processor {
    initial: proof_only(State { core, words: committed.words, memory_size: committed.size }),
    program,
    config,
    predictor: Predictor(program.size),
    memory: SpeculativeMemory(committed, Sizes {
      cores: config.cores,
      reads: config.read_buffer,
      writes: config.write_buffer,
    }),
  }

  processor.ring[0].core = core
  processor
}

// Runs the program to its end, and passes `print` each number of the answer. It passes `warn` the
// first read of each register while it's lost. It calls `tick` many times a second, whatever the
// program does.
pub fn Processor.run(edit self, print: fn(Int), warn: fn(Reading), tick: fn()) -> Ending {
  proved require @can_run()
  claim @has_ended_in_order(result) and @is_judged()
  claim @initial == old @initial and @program == old @program and @config == old @config
  claim if result == :out_of_cycles { @config.max_cycles is some(limit) and @now >= limit }

  var turns = 0
  loop {
    if @config.max_cycles is some(limit) and @now >= limit { return :out_of_cycles }

    // A turn only wakes or restarts later iterations, so one pass also finds the next busy cycle.
    var next_cycle = never_ready, rank: Size = 0
    while @find_ready(rank, edit next_cycle) is some(ready) {
      // Any turn keeps this, so the result doesn't depend on the timing.
      invariant @can_run() and @config.reaches(@now)

      // The search goes on from the same rank, since if the oldest retires, another takes its rank.
      rank = ready
      event = @take_turn(rank)
      if rank == 0 { @losses.judge(edit @at(0).usage, warn) }
      match event {
        some(:prints(number)) => print(number)
        some(:ends(ending)) => return ending
        none => {}
      }

      turns += 1
      if turns % turns_per_tick == 0 { tick() }
    }

    if next_cycle == never_ready { panic("the oldest iteration is never held") }
    @now = next_cycle
  }
}

// This is true of a new processor.
pub spec fn Processor.can_run(self) -> Bool { @is_in_step() and @is_judged() }

// Whether a run in order reaches the same memory, answer and warnings, and then halts or faults in
// the same way. If it halts, it has taken the cycles that the speedup is measured against.
spec fn Processor.has_ended_in_order(self, ending: Ending) -> Bool {
  cycles = if ending == :halted { @statistics.in_order_cycles - 1 } else { @kept_cycles() }
  warnings = @oldest_state().ledger.warnings
  @state_in_order(cycles) is some(state)
    and state.words == @memory.committed.words
    and state.answer == @answer
    and if ending == :out_of_cycles {
      state.ledger.warnings == warnings
    } else {
      state.ending(@program) == ending and state.final_warnings(@program) == warnings
    }
}

spec fn Processor.state_in_order(self, cycles: Int) -> State? { @initial.after(@program, cycles) }

spec fn Processor.kept_cycles(self) -> Int { @statistics.in_order_cycles + @at(0).work }

fn Processor.in_flight(self) -> CoreCount {
  if @current_loop is none { 1 } else { @config.cores }
}

fn Processor.slot(self, rank: Size) -> Size { (@oldest + rank) % max_cores }

// An iteration's rank is the number of earlier ones that are still in flight.
fn Processor.at(self, rank: Size) -> edit Iteration { @ring[@slot(rank)] }

// Returns the first rank from this one on that's ready for a turn. It lowers `next_cycle` to when
// any that it passes will be ready.
fn Processor.find_ready(self, first_rank: Size, edit next_cycle: Int) -> Size? {
  for rank in first_rank..@in_flight() {
    if @at(rank).ready_at <= @now { return rank }
    next_cycle = min(next_cycle, @at(rank).ready_at)
  }

  none
}

fn Processor.take_turn(edit self, rank: Size) -> Event? {
  proved require @can_take_turn(rank) and @at(rank).ready_at <= @now
  claim @has_taken_turn(old self, rank, result) and @now == old @now

  // An iteration that may yet be thrown away can't change memory, print, halt, fault or exit.
  claim if rank > 0 {
    result is none
      and @memory.committed == old @memory.committed
      and @in_flight() == (old self).in_flight()
  }

  @execute(rank) catch fault {
    if rank == 0 {
      // An instruction reads its registers even if it faults.
      pc = @at(0).core.pc
      if @program.get(pc) is some(instruction) { @at(0).usage.note(instruction, pc) }
      return :ends(:faulted(pc, fault))
    }

    // It may have read a value too early, or be beyond the exit. If the fault is real, it happens
    // again when this iteration is the oldest.
    @hold(rank, :faulted)
    none
  }
}

fn Processor.execute(edit self, rank: Size) -> Event? {
  proved require @can_take_turn(rank) and @at(rank).ready_at <= @now
  claim if succeeds { @has_taken_turn(old self, rank, result) and @now == old @now }
  claim if fails fault { @is_stopped_by(fault, old self, rank) }

  instruction = @program.get(@at(rank).core.pc) else fail Fault.no_instruction
  match instruction.opcode {
    // These can't be undone, so only the oldest iteration may do them.
    :next | :exit | :halt if rank > 0 => {
      @hold(rank, :cannot_undo)
      @at(rank).has_finished = true
      @release_loads_after(rank)
    }
    :out if rank > 0 => @hold(rank, :cannot_undo)
    :out => {
      proof runs_join(@program, @initial, @kept_cycles(), 1)
      number = @at(0).core.value(instruction)
      @answer = proof_only(@answer + [number])
      @complete(0, instruction)
      return :prints(number)
    }
    :begin_loop if @current_loop is not none => fail Fault.nested_loop
    :begin_loop => @begin_loop(instruction)
    :next | :exit if @current_loop is none => fail Fault.no_loop
    :next if @memory.successor_overflows() => @retire_and_replay(instruction)
    :next => @retire_oldest(instruction)
    :exit => {
      proof runs_join(@program, @initial, @kept_cycles(), 1)
      @end_loop()
      @complete(0, instruction)
    }
    :halt => {
      if @current_loop is not none { @end_loop() }
      @statistics.cycles = @keep_oldest_work(instruction)
      return :ends(:halted)
    }
    :div | :rem if @at(rank).core.value(instruction) == 0 => fail Fault.division_by_zero
    else => match instruction.opcode.transfer {
      :load(width) => @load(rank, instruction, width)
      :store(width) => @store(rank, instruction, width)
      :absent => @run_ahead(rank)
    }
  }

  none
}

// Moves past an instruction that has been carried out, and runs ahead from there.
fn Processor.complete(edit self, rank: Size, instruction: Instruction) {
  proved require @is_in_step_once_past(rank, instruction)
  claim @is_in_step() and @at(rank).work > (old self).at(rank).work
  claim rank == 0 or @at(0).usage == (old self).at(0).usage
  claim identical(self, Processor { ..old self, ring: @ring })

  @at(rank).usage.note(instruction, @at(rank).core.pc)
  @at(rank).core.pc += 1
  @at(rank).spend(instruction.opcode.cycles)
  proof if rank > 0 {
    attempt.note_is_faithful((old self).attempt(rank).past(instruction), @attempt(rank))
  }

  @run_ahead(rank)
}

fn Processor.run_ahead(edit self, rank: Size) {
  proved require rank < @in_flight() and @is_in_step()
  claim @is_in_step() and @at(rank).work >= (old self).at(rank).work
  claim if sequential.can_compute(@program, (old self).at(rank).core)
      and @config.reaches((old self).at(rank).ready_at)
      and (rank == 0 or (old self).at(rank).ready_at <= @now) {
    @at(rank).work > (old self).at(rank).work
  }

  claim identical(self, Processor { ..old self, ring: @ring })

  (slot, limit) = (@slot(rank), @run_ahead_limit(rank))
  edit iteration = @ring[slot]
  cycles = iteration.core.run_private(@program, limit, edit iteration.usage)
  iteration.spend(cycles)
  proof runs_join(@program, @initial, (old self).kept_cycles(), cycles)
  proof sequential.private_run_applies(
    @program,
    State { ..@oldest_state(), ledger: @losses.ledger() },
    (old self).attempt(rank).progress(),
    @attempt(rank).progress(),
    cycles,
  )
  proof if rank > 0 {
    attempt.private_run_is_faithful((old self).attempt(rank), @attempt(rank))
  }
}

// How many instructions the iteration may run in this turn. Each has to be sure to begin before
// `max_cycles`, or it could warn of a read that the run never reaches.
fn Processor.run_ahead_limit(self, rank: Size) -> u16 {
  max_cycles = @config.max_cycles else return @config.run_ahead

  // When a speculative iteration becomes the oldest, writing its buffer to memory puts off any
  // instruction that's still to begin. One that begins in this cycle is past being put off.
  longest_delay = if rank == 0 { 0 } else { @config.write_buffer }
  deadline = max(max_cycles - longest_delay, @now + 1)
  cycles_left = max(deadline - @at(rank).ready_at, 0)
  u16(min(cycles_left.ceil_div(isa.most_cycles), @config.run_ahead))
}
