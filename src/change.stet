// What stores and updates do to a word, and which of them one entry of a write buffer can hold.
import ./isa { Opcode }
import ./memory { Access, Patch, whole_word }
import ./sequential { word_after }

pub type UpdateKind = add | min | max

pub type Change = store(Patch) | update(UpdateKind, Int)

// A store of no bytes.
pub const no_change = Change.store(Patch {})

// Returns what an instruction does, if it's a store or an update.
pub fn Change.new(opcode: Opcode, access: Access, operand: Int) -> Change {
  claim every word: u64 {
    result.over(word) == word_after(opcode, access, operand, word)
  }

  match opcode {
    :stadd => :update(:add, operand)
    :stmin => :update(:min, operand)
    :stmax => :update(:max, operand)
    else => :store(access.patch_for(operand))
  }
}

// Returns the word after this change.
pub fn Change.over(self, word: u64) -> u64 {
  match self {
    :store(patch) => patch.over(word)
    :update(kind, operand) => u64.wrap(kind.combine(Int.wrap(word), operand))
  }
}

// Returns one change that does what this one and then the other do, or none if they can't share an
// entry.
pub fn Change.followed_by(self, newer: Change) -> Change? {
  claim if result is some(both) {
    every word: u64 { both.over(word) == newer.over(@over(word)) }
  }

  match (self, newer) {
    (:store(patch), _) if patch.mask == 0 => newer
    (:store(first), :store(second)) => :store(first.followed_by(second))
    (:store(patch), :update(_, _)) if patch.mask == whole_word =>
      :store(Patch { mask: whole_word, bits: newer.over(patch.bits) })
    (:update(_, _), :store(patch)) if patch.mask == whole_word => newer
    (:update(kind, first), :update(other, second)) if kind == other =>
      :update(kind, kind.combine(first, second))
    else => none
  }
}

// Returns the part of the inherited word that a load of these bits counts as reading, after its own
// iteration has made this change. Any byte of a word can affect the result of an update.
pub fn Change.seen_through(self, mask: u64, inherited: u64) -> Patch {
  claim result.matches(inherited)
  claim every other: u64 {
    if result.matches(other) { (@over(other) & mask) == (@over(inherited) & mask) }
  }

  match self {
    :store(patch) => Patch { mask, bits: inherited }.outside(patch)
    :update(_, _) => Patch { mask: whole_word, bits: inherited }
  }
}

fn UpdateKind.combine(self, first: Int, second: Int) -> Int {
  match self {
    :add => first +% second
    :min => min(first, second)
    :max => max(first, second)
  }
}
