// What stores and updates do to a word, and which of them one entry of a write buffer can hold.
import ./checked_sum { CheckedSum, Span, empty_span, full_span }
import ./isa { Opcode }
import ./memory { Access, Patch, whole_word }
import ./sequential { overflows, word_after }

pub type UpdateKind = add | min | max

pub type Change =
  | store(Patch)
  | update(UpdateKind, Int)
  | checked_add(CheckedSum)
  | checked_store(starts: Span, u64)  // a whole word, and what its checked additions still need

// A store of no bytes.
pub const no_change = Change.store(Patch {})

// Returns what an instruction does, if it's a store or an update.
pub fn Change.new(opcode: Opcode, access: Access, operand: Int) -> Change {
  claim every word: u64 {
    result.over(word) == word_after(opcode, access, operand, word)
      and result.fits(word) == not overflows(opcode, operand, word)
  }

  match opcode {
    :stadd => :update(:add, operand)
    :stmin => :update(:min, operand)
    :stmax => :update(:max, operand)
    :staddc => :checked_add(CheckedSum(operand))
    else => :store(access.patch_for(operand))
  }
}

// Returns the word after this change. A checked sum wraps here, and it's `fits` that checks it.
pub fn Change.over(self, word: u64) -> u64 {
  match self {
    :store(patch) => patch.over(word)
    :update(kind, operand) => u64.wrap(kind.combine(Int.wrap(word), operand))
    :checked_add(sum) => sum.over(word)
    :checked_store(_, stored) => stored
  }
}

// Whether this change can be made to the word without any checked sum overflowing.
pub fn Change.fits(self, word: u64) -> Bool {
  match self {
    :store(_) | :update(_, _) => true
    :checked_add(sum) => sum.starts.has(word)
    :checked_store(starts, _) => starts.has(word)
  }
}

// Returns one change that does what this one and then the other do, or none if they can't share an
// entry.
pub fn Change.followed_by(self, newer: Change) -> Change? {
  claim if result is some(both) {
    every word: u64 { both.over(word) == newer.over(@over(word)) }
  }

  // Sharing an entry neither hides an overflow nor makes one up.
  claim if result is some(both) {
    every word: u64 { both.fits(word) == (@fits(word) and newer.fits(@over(word))) }
  }

  match (self, newer) {
    (:store(patch), _) if patch.mask == 0 => newer
    (:store(first), :store(second)) => :store(first.followed_by(second))
    (:store(patch), :update(_, _)) if patch.mask == whole_word =>
      :store(Patch { mask: whole_word, bits: newer.over(patch.bits) })
    (:update(_, _), :store(patch)) if patch.mask == whole_word => newer
    (:update(kind, first), :update(other, second)) if kind == other =>
      :update(kind, kind.combine(first, second))
    (:checked_add(first), :checked_add(second)) => :checked_add(first.followed_by(second))
    (:checked_add(sum), :store(patch)) if patch.mask == whole_word =>
      :checked_store(sum.starts, patch.bits)
    (:store(patch), :checked_add(_)) if patch.mask == whole_word =>
      newer.after_storing(patch.bits, full_span)
    (:checked_store(starts, stored), _) => newer.after_storing(stored, starts)
    else => none
  }
}

// If this change overflows what was stored, it does so whatever the word started with.
fn Change.after_storing(self, stored: u64, starts: Span) -> Change {
  :checked_store(if @fits(stored) { starts } else { empty_span }, @over(stored))
}

// Returns the part of the inherited word that a load of these bits counts as reading, after its own
// iteration has made this change. Any byte of a word can affect the result of an update.
pub fn Change.seen_through(self, mask: u64, inherited: u64) -> Patch {
  claim result.matches(inherited)
  claim every other: u64 {
    if result.matches(other) { (@over(other) & mask) == (@over(inherited) & mask) }
  }

  match self {
    :store(patch) => Patch { mask, bits: inherited }.outside(patch)
    :update(_, _) | :checked_add(_) => Patch { mask: whole_word, bits: inherited }
    :checked_store(_, _) => Patch {}
  }
}

fn UpdateKind.combine(self, first: Int, second: Int) -> Int {
  match self {
    :add => first +% second
    :min => min(first, second)
    :max => max(first, second)
  }
}
