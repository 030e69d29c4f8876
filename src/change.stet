// What stores and updates do to a word, and which of them one entry of a write buffer can hold.
import ./checked_sum { CheckedSum, Span, empty_span, full_span }
import ./isa { Opcode }
import ./memory { Access, Patch, whole_word }
import ./sequential { overflows, word_after }

pub type UpdateKind = add | min | max

type PartOfWord = Patch where it.mask != whole_word

pub type Change =
  | nothing
  | partial_store(PartOfWord)
  | whole_store(starts: Span, u64)  // with the starting values that its checked additions allow
  | update(UpdateKind, Int)
  | checked_add(CheckedSum)

// Returns what an instruction does, if it's a store or an update.
pub fn Change.new(opcode: Opcode, access: Access, operand: Int) -> Change {
  claim every word: u64 {
    result.over(word) == word_after(opcode, access, operand, word)
      and result.fits(word) == not overflows(opcode, operand, word)
  }

  match opcode {
    :stadd => :update(:add, operand)
    :stmin => :update(:min, operand)
    :stmax => :update(:max, operand)
    :staddc => :checked_add(CheckedSum(operand))
    else => Change.store(access.patch_for(operand))
  }
}

pub fn Change.store(patch: Patch) -> Change {
  if patch.mask == whole_word { :whole_store(full_span, patch.bits) } else { :partial_store(patch) }
}

// Returns the word after this change. A checked sum wraps here, and it's `fits` that checks it.
pub fn Change.over(self, word: u64) -> u64 {
  match self {
    :nothing => word
    :partial_store(patch) => patch.over(word)
    :whole_store(_, stored) => stored
    :update(kind, operand) => u64.wrap(kind.combine(Int.wrap(word), operand))
    :checked_add(sum) => sum.over(word)
  }
}

// Whether this change can be made to the word without any checked sum overflowing.
pub fn Change.fits(self, word: u64) -> Bool { @starts().has(word) }

fn Change.starts(self) -> Span {
  match self {
    :nothing | :partial_store(_) | :update(_, _) => full_span
    :whole_store(starts, _) => starts
    :checked_add(sum) => sum.starts
  }
}

// Returns one change that does what this one and then the other do, or none if they can't share an
// entry.
pub fn Change.followed_by(self, newer: Change) -> Change? {
  claim if result is some(both) {
    every word: u64 { both.over(word) == newer.over(@over(word)) }
  }

  // Sharing an entry neither hides an overflow nor makes one up.
  claim if result is some(both) {
    every word: u64 { both.fits(word) == (@fits(word) and newer.fits(@over(word))) }
  }

  match (self, newer) {
    (:nothing, _) => newer

    // Stores share an entry, and so do any number of updates of one kind.
    (:partial_store(first), :partial_store(second)) => Change.store(first.followed_by(second))
    (:update(kind, first), :update(other, second)) if kind == other =>
      :update(kind, kind.combine(first, second))
    (:checked_add(first), :checked_add(second)) => :checked_add(first.followed_by(second))

    // Once all eight bytes are stored, anything just changes what was stored. If it overflows that,
    // it does so whatever the word started with.
    (:whole_store(starts, stored), _) =>
      :whole_store(if newer.fits(stored) { starts } else { empty_span }, newer.over(stored))

    // `st64`, which allows any start, replaces whatever came before it, apart from the check.
    (_, :whole_store(starts, stored)) if starts == full_span => :whole_store(@starts(), stored)

    // An entry can't hold any other mix.
    else => none
  }
}

// Returns the part of the inherited word that a load of these bits counts as reading, after its own
// iteration has made this change. Any byte of a word can affect the result of an update.
pub fn Change.seen_through(self, mask: u64, inherited: u64) -> Patch {
  claim result.matches(inherited)
  claim every other: u64 {
    if result.matches(other) { (@over(other) & mask) == (@over(inherited) & mask) }
  }

  match self {
    :nothing => Patch { mask, bits: inherited }
    :partial_store(patch) => Patch { mask, bits: inherited }.outside(patch)
    :whole_store(_, _) => Patch {}
    :update(_, _) | :checked_add(_) => Patch { mask: whole_word, bits: inherited }
  }
}

fn UpdateKind.combine(self, first: Int, second: Int) -> Int {
  match self {
    :add => first +% second
    :min => min(first, second)
    :max => max(first, second)
  }
}
