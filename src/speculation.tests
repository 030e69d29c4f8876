import random
import ./change { Change, UpdateKind }
import ./checked_sum { CheckedSum }
import ./in_order
import ./isa { Width }

fn four_cores(buffer_size: Size = 64) -> SpeculativeMemory {
  SpeculativeMemory(Memory(16, []), Sizes { cores: 4, reads: buffer_size, writes: buffer_size })
}

fn SpeculativeMemory.get(
  edit self,
  rank: Size,
  address: Int,
  width: Width = :one,
  pc: Size = 0,
) -> Int? {
  @load(rank, @committed.locate(address, width), pc)
}

fn SpeculativeMemory.put(
  edit self,
  rank: Size,
  address: Int,
  value: Int,
  width: Width = :one,
) -> StoreResult {
  access = @committed.locate(address, width)
  @store(rank, Write { word: access.word, change: Change.store(access.patch_for(value)) })
}

fn SpeculativeMemory.update(edit self, rank: Size, kind: UpdateKind, operand: Int) -> StoreResult {
  @store(rank, Write { word: 0, change: :update(kind, operand) })
}

test "a load takes each byte from the nearest iteration that isn't later" {
  var subject = four_cores()
  _ = subject.put(3, 0, 0x44, :one)
  _ = subject.put(2, 0, 0x3333, :two)
  _ = subject.put(1, 0, 0x2222_2222, :four)
  _ = subject.put(0, 0, 0x11_1111_1111, :eight)
  expect subject.get(0, 0, :eight) == 0x11_1111_1111
  expect subject.get(2, 0, :eight) == 0x11_2222_3333
  expect subject.get(3, 0, :eight) == 0x11_2222_3344
}

test "a correction blames the load that read that byte, and discards the reader's successors" {
  var subject = four_cores()
  _ = subject.get(2, 0, pc: 7)
  _ = subject.get(2, 1, pc: 8)
  _ = subject.put(3, 8, 9)
  expect subject.put(1, 1, 5) == :corrected(EarlyRead { rank: 2, load_pc: 8 })
  expect subject.get(3, 8) == 0 and subject.get(3, 1) == 5
}

test "the same value, a neighboring byte and a hidden store correct nothing" {
  var subject = four_cores()
  _ = subject.put(1, 0, 5)
  _ = subject.get(2, 0)
  expect subject.put(1, 0, 5) == :stored
  expect subject.put(1, 1, 6) == :stored
  expect subject.put(0, 0, 7) == :stored
}

test "a full buffer refuses a new word, and the oldest iteration needs no room" {
  var subject = four_cores(buffer_size: 1)
  expect subject.put(1, 0, 5) == :stored and subject.put(1, 1, 5) == :stored
  expect subject.put(1, 8, 5) == :full
  expect subject.get(2, 8) == 0 and subject.get(2, 9) == 0
  expect subject.get(2, 0) is none
  expect subject.retire_oldest() == 1
  expect subject.put(0, 15, 5) == :stored
}

test "updates of one kind share an entry, wrap and compare with their signs" {
  (kind, expected) = each(
    (UpdateKind.add, Int.min_value() + 2),
    (UpdateKind.min, -7),
    (UpdateKind.max, Int.max_value()),
  )
  var subject = four_cores(buffer_size: 1)
  for operand in [Int.max_value(), 4, -7] { expect subject.update(1, kind, operand) == :stored }
  expect subject.put(1, 8, 5) == :full
  expect subject.put(0, 0, 6) == :stored
  expect subject.retire_oldest() == 1
  expect subject.get(0, 0, :eight) == expected
}

test "an entry can't mix kinds of update, or an update and part of a word" {
  var subject = four_cores()
  (first, second) = (each(UpdateKind.all), each(UpdateKind.all))
  expect subject.update(1, first, 1) == :stored
  expect subject.update(1, second, 1) == if first == second { :stored } else { :full }
  expect subject.put(1, 0, 1, :four) == :full
  expect subject.put(2, 4, 1, :four) == :stored and subject.update(2, first, 1) == :full
}

test "a word that's wholly stored takes any update, and storing it replaces updates" {
  var subject = four_cores(buffer_size: 1)
  expect subject.put(1, 0, 5, :four) == :stored and subject.put(1, 4, 0, :four) == :stored
  expect subject.update(2, :add, 100) == :stored and subject.put(2, 0, 5, :eight) == :stored
  rank = each(1, 2)
  expect subject.update(rank, :max, 9) == :stored and subject.update(rank, :add, 1) == :stored
  expect subject.get(rank, 0, :eight) == 10
  expect subject.update(0, :add, 1) == :stored
}

test "a load after its own iteration's update reads the whole word, and no other load does" {
  var subject = four_cores()
  _ = subject.update(1, :add, 3)
  _ = subject.update(3, :add, 4)
  expect subject.get(2, 0) == 3 and subject.get(3, 0, pc: 7) == 7
  expect subject.put(0, 7, 1) == :corrected(EarlyRead { rank: 3, load_pc: 7 })
}

test "an update only corrects a reader if it changes the bytes that were read" {
  var subject = four_cores()
  _ = subject.update(1, :max, 250)
  expect subject.get(3, 1) == 0
  expect subject.update(2, :add, 5) == :stored
  expect subject.get(3, 0, pc: 1) == 255
  expect subject.update(2, :add, 0) == :stored
  expect subject.update(0, :max, 249) == :stored and subject.put(0, 0, 250) == :stored
  expect subject.update(0, :add, 1) == :corrected(EarlyRead { rank: 3, load_pc: 0 })
}

// The model keeps single bytes, and checks every read again after each store or update. Its checked
// sums wrap, since it's the processor that stops at an overflow.
data ByteRead { address: Int, value: u8, pc: Size }
data Update { start: Int, opcode: Int, operand: Int }

data ModelIteration {
  stored: Map<Int, u8> = Map(),
  updates: List<Update> = [],  // in order, and only of words that it hasn't stored to
  reads: List<ByteRead> = [],
}

data Model { bytes: List<u8>, iterations: List<ModelIteration> }

fn ModelIteration.write_to(self, edit bytes: [u8]) {
  for address, value in @stored { bytes[address] = value }
  for Update { start, opcode, operand } in @updates {
    in_order.update(edit bytes[start..start + 8], opcode, operand)
  }
}

fn ModelIteration.has_updated(self, address: Int) -> Bool {
  @updates.any(update => update.start / 8 == address / 8)
}

fn Model.bytes_for(self, rank: Int) -> List<u8> {
  var bytes = copy @bytes
  for iteration in @iterations[..rank + 1] { iteration.write_to(edit bytes) }
  bytes
}

fn Model.load(edit self, rank: Int, start: Int, size: Int, pc: Size) -> Int {
  (first, count) = if @iterations[rank].has_updated(start) {
    (start / 8 * 8, 8)
  } else {
    (start, size)
  }

  for address in first..first + count {
    if rank > 0 and not @iterations[rank].stored.has(address) {
      value = @bytes_for(rank - 1)[address]
      @iterations[rank].reads.push(ByteRead { address, value, pc })
    }
  }

  Int.wrap(concat([@bytes_for(rank)[start..start + size], [u8(0); 8]]).load_le64(0))
}

// This and `update` return false for a mix that an entry can't hold.
fn Model.store(edit self, rank: Int, start: Int, bytes: [u8]) -> Bool {
  edit iteration = @iterations[rank]
  if bytes.size < 8 and iteration.has_updated(start) { return false }
  iteration.updates.retain(update => update.start != start)
  for i, value in bytes { iteration.stored[start + i] = value }
  true
}

fn Model.update(edit self, rank: Int, update: Update) -> Bool {
  Update { start, opcode, .. } = update
  stored = @iterations[rank].stored.keys().count(address => address / 8 == start / 8)
  is_mixed = 0 < stored < 8
    or @iterations[rank].updates.any(other => other.start == start and other.opcode != opcode)
  if is_mixed { return false }
  @iterations[rank].updates.push(update)
  bytes = @bytes_for(rank)
  stored == 0 or @store(rank, start, bytes[start..start + 8])
}

fn Model.stale_loads(self, rank: Int) -> List<Size> {
  @iterations[rank].reads
    .filter(seen => seen.value != @bytes_for(rank - 1)[seen.address])
    .map(seen => seen.pc)
}

fn Model.commit_oldest(edit self) {
  @bytes = @bytes_for(0)
  @iterations[0] = ModelIteration {}
}

fn Model.discard(edit self, first_rank: Int) {
  for rank in first_rank..4 { @iterations[rank] = ModelIteration {} }
}

test "it agrees with a model that works a byte at a time" (seed: u64) {
  kinds_of_update = each(0, 3, 4)
  var rng = random.new(seed), subject = four_cores()
  var model = Model { bytes: List.filled(16, u8(0)), iterations: List.filled(4, ModelIteration {}) }
  for _ in 0..200 {
    (rank, width, pc) = (rng.below(4), Width.all[rng.below(4)], rng.below(3))
    address = rng.below(16 / width.size) * width.size
    match rng.below(20) {
      0 => {
        subject.discard_speculation()
        model.discard(1)
      }
      1 | 2 => {
        _ = subject.retire_oldest()
        model.iterations = model.iterations[1..] + [ModelIteration {}]
        model.commit_oldest()
      }
      3..=9 => {
        expected = model.load(rank, address, width.size, pc)
        expect subject.get(rank, address, width, pc) == expected
      }
      else => {
        // With two values for a byte, a store often writes what was read.
        value = List.filled_by(8, _ => u8(rng.below(2) * 255))
        operand = Int.wrap(value.load_le64(0))
        (fits, actual) = if kinds_of_update > 0 and rng.below(2) == 0 {
          (word, kind) = (address / 8, rng.below(kinds_of_update))
          change: Change = if kind == 3 {
            :checked_add(CheckedSum(operand))
          } else {
            :update(UpdateKind.all[kind], operand)
          }

          update = Update { start: 8 * word, opcode: 31 + kind, operand }
          (model.update(rank, update), subject.store(rank, Write { word, change }))
        } else {
          bytes = value[..width.size]
          (model.store(rank, address, bytes), subject.put(rank, address, operand, width))
        }

        model.commit_oldest()
        if [1, 2, 3].first_where(later => not model.stale_loads(later).is_empty()) is some(reader) {
          expect actual is :corrected(early)
            and early.rank == reader
            and model.stale_loads(reader).has(early.load_pc)
          model.discard(reader)
        } else {
          expect actual == if fits { :stored } else { :full }
        }
      }
    }

    expect subject.committed.bytes() == model.bytes
  }
}
