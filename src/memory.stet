// Main memory. Programs address it by bytes, lowest first, and it's kept as 64-bit words. Every
// access is aligned, so it touches only one word.
import ./change { Change }
import ./fault { Fault }
import ./isa { Width }

pub const word_size = 8
pub const whole_word = Width.eight.mask

// Part of a word's value. Only the bits that are in the mask mean anything.
pub data Patch { mask: u64 = 0, bits: u64 = 0 }

// Returns the word with this part of it replaced.
pub fn Patch.over(self, word: u64) -> u64 { (word & ~@mask) | (@bits & @mask) }

pub spec fn Patch.matches(self, word: u64) -> Bool { @over(word) == word }

// Returns one patch that does what this one and then the other do.
pub fn Patch.followed_by(self, newer: Patch) -> Patch {
  claim every word: u64 { result.over(word) == newer.over(@over(word)) }
  claim if not @contradicts(newer) {
    every word: u64 {
      result.matches(word) == (@matches(word) and newer.matches(word))
    }
  }

  Patch { mask: @mask | newer.mask, bits: newer.over(@bits) }
}

// Returns the part of this patch that the other doesn't cover.
pub fn Patch.outside(self, other: Patch) -> Patch {
  claim every word: u64 { result.over(other.over(word)) == other.over(@over(word)) }

  Patch { mask: @mask & ~other.mask, bits: @bits }
}

// Whether the two have different values for a bit that both cover.
pub spec fn Patch.contradicts(self, other: Patch) -> Bool {
  claim every word: u64 {
    if @matches(word) { result == not @matches(other.over(word)) }
  }

  ((@bits ^ other.bits) & @mask & other.mask) != 0
}

type Shift = Int where 0 <= it < 64

// The bytes that a load or a store touches, as a mask within one word.
pub data Access { word: Size, shift: Shift, mask: u64 }

// Returns what a load gets from the word. A narrow load fills the upper bits with zeros.
pub fn Access.value_in(self, word: u64) -> Int { Int.wrap((word & @mask) >> @shift) }

// Returns what a store of the value does to the word.
pub fn Access.patch_for(self, value: Int) -> Patch {
  Patch { mask: @mask, bits: u64.wrap(value) <<% @shift }
}

// The bytes that begin at an address.
pub spec fn access_at(address: Size, width: Width) -> Access {
  shift = address % 8 * 8
  Access { word: address / 8, shift, mask: width.mask <<% shift }
}

pub spec fn access_fault(memory_size: Size, address: Int, width: Width) -> Fault? {
  if address < 0 or address + width.size > memory_size { return :outside_memory(address) }
  if address % width.size != 0 { :misaligned(address) } else { none }
}

spec fn byte_of(word: u64, index: Int) -> u8 { u8.wrap(word >> ((index & 7) * 8)) }

// A load gets the addressed bytes, lowest first, and then zeros. A store changes just those bytes.
pub proof fn access_covers_its_bytes(
  address: Size,
  width: Width,
  word: u64,
  value: u64,
  index: u8,
) {
  require address % width.size == 0, index < 8

  spec access = access_at(address, width)
  spec first = address - 8 * access.word
  claim 0 <= first and first + width.size <= 8
  claim byte_of(u64.wrap(access.value_in(word)), index)
    == if index < width.size { byte_of(word, first + index) } else { 0 }
  claim byte_of(access.patch_for(Int.wrap(value)).over(word), index)
    == if first <= index < first + width.size {
      byte_of(value, index - first)
    } else {
      byte_of(word, index)
    }
}

pub type Memory { pub readonly words: List<u64>, pub readonly size: Size }
  claim @words.size == @size.ceil_div(word_size)

// Makes a memory that has `data_address` zeros, and then ends with the data.
pub fn Memory.new(data_address: Size, data: [u8]) -> Memory {
  require data_address % word_size == 0

  size = data_address + data.size
  var words = List.filled(size.ceil_div(word_size), u64(0))
  for start in 0..data.size by word_size {
    part = data[start..].first_items(word_size)
    var padded = [u8(0); word_size]
    padded[..part.size].copy_from(part)
    words[(data_address + start) / word_size] = padded.load_le64(0)
  }

  Memory { words, size }
}

pub fn Memory.locate(self, address: Int, width: Width) -> Access {
  claim if access_fault(@size, address, width) is some(fault) {
    fails fault
  } else {
    succeeds and result == access_at(address, width)
  }

  if not 0 <= address <= @size - width.size { fail Fault.outside_memory(address) }
  if (address & (width.size - 1)) != 0 { fail Fault.misaligned(address) }

  shift = address % word_size * 8
  Access { word: address / word_size, shift, mask: width.mask <<% shift }
}

pub fn Memory.write(edit self, word: Size, change: Change) {
  @words[word] = change.over(@words[word])
}

pub fn Memory.bytes(self) -> List<u8> {
  var bytes = List<u8>()
  for word in @words { bytes.put_le64(word) }
  bytes.truncate(@size)
  bytes
}
