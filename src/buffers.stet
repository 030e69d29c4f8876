// The two small buffers in which a speculative iteration keeps what it has read and written.
//
// Most searches would find nothing, so a buffer is only searched if its signature may hold the
// word.
import ./change { Change }
import ./memory { Memory, Patch }
import ./signature { Signature }

pub data Write { word: Size, change: Change }

// Has one entry for each word that has been stored to or updated.
pub type WriteBuffer {
  pub readonly entries: List<Write> = [],
  pub readonly capacity: Size,
  signature: Signature = Signature(),
}
  claim @entries.size <= @capacity
  claim every entry in @entries { @signature.may_hold(entry.word) }
  claim every i in 0..@entries.size {
    every j in 0..i { @entries[i].word != @entries[j].word }
  }

pub spec fn change_in(entries: [Write], word: Size) -> Change {
  if entries.find_where(entry => entry.word == word) is some(at) {
    entries[at].change
  } else {
    :nothing
  }
}

pub spec fn writes_fit(entries: [Write], words: [u64]) -> Bool {
  every word: Size { change_in(entries, word).fits(words.get(word) else 0) }
}

pub fn WriteBuffer.new(capacity: Size) -> WriteBuffer { WriteBuffer { capacity } }

pub fn WriteBuffer.change_of(self, word: Size) -> Change {
  claim result == change_in(@entries, word)

  if @find(word) is some(at) { @entries[at].change } else { :nothing }
}

// Returns false, and changes nothing, if there's no room, or the word's entry can't hold this too.
pub fn WriteBuffer.add(edit self, write: Write) -> Bool {
  spec both = change_in(old @entries, write.word).followed_by(write.change)
  spec has_room =
    old @entries.size < old @capacity or (old @entries).any(entry => entry.word == write.word)
  claim result == (has_room and both is not none)
  claim if result { both == change_in(@entries, write.word) } else { self == old self }
  claim every other: Size {
    if other != write.word { change_in(@entries, other) == change_in(old @entries, other) }
  }

  if @find(write.word) is some(at) {
    @entries[at].change = @entries[at].change.followed_by(write.change) else return false
    return true
  }

  if @entries.size >= @capacity { return false }
  @entries.push(write)
  @signature.add(write.word)
  true
}

// Whether every entry can be written to this memory without a checked sum overflowing.
pub fn WriteBuffer.fits(self, target: Memory) -> Bool {
  claim result == writes_fit(@entries, target.words)

  @entries.all(entry => entry.change.fits(target.words[entry.word]))
}

pub fn WriteBuffer.write_to(self, edit target: Memory) {
  claim every word: Size {
    (target.words.get(word) else 0)
      == change_in(@entries, word).over((old target).words.get(word) else 0)
  }

  // Before the first entry is written, nothing has changed.
  prove every word: Size { change_in(@entries[..0], word) == :nothing }
  for entry in @entries { target.write(entry.word, entry.change) }
}

pub fn WriteBuffer.clear(edit self) {
  for entry in @entries { @signature.clear_row_of(entry.word) }
  @entries.clear()
}

fn WriteBuffer.find(self, word: Size) -> Size? {
  if not @signature.may_hold(word) { return none }
  @entries.find_where(entry => entry.word == word)
}

// What the instruction at `load_pc` saw of a word, apart from bytes that its own iteration stored.
pub data Read { word: Size, seen: Patch, load_pc: Size }

// Has one entry for each word that each load instruction has read.
pub type ReadBuffer {
  pub readonly entries: List<Read> = [],
  pub readonly capacity: Size,
  signature: Signature = Signature(),
}
  claim @entries.size <= @capacity
  claim every entry in @entries { @signature.may_hold(entry.word) }

// Whether every recorded read of the word would have seen the same if the word had this value.
pub spec fn reads_agree(entries: [Read], word: Size, value: u64) -> Bool {
  every entry in entries { entry.agrees(word, value) }
}

// Whether every value that the earlier entries ruled out is still ruled out.
pub spec fn keeps_reads(before: [Read], after: [Read]) -> Bool {
  every word: Size {
    every value: u64 {
      if reads_agree(after, word, value) { reads_agree(before, word, value) }
    }
  }
}

pub spec fn Read.agrees(self, word: Size, value: u64) -> Bool {
  @word != word or @seen.matches(value)
}

pub fn ReadBuffer.new(capacity: Size) -> ReadBuffer { ReadBuffer { capacity } }

// Returns false, and changes nothing, if there's no room.
pub fn ReadBuffer.add(edit self, added: Read) -> Bool {
  claim if not result { self == old self and @entries.size == @capacity }

  // It remembers the new read, and forgets no other.
  claim if result and every entry in old @entries {
    entry.word != added.word or not entry.seen.contradicts(added.seen)
  } {
    every word: Size {
      every value: u64 {
        reads_agree(@entries, word, value)
          == (reads_agree(old @entries, word, value) and added.agrees(word, value))
      }
    }
  }

  if @find(added.word, added.load_pc) is some(at) {
    @entries[at].seen = @entries[at].seen.followed_by(added.seen)
    return true
  }

  if @entries.size >= @capacity { return false }
  @entries.push(added)
  @signature.add(added.word)
  true
}

// A quick test, which is sometimes true of a word that hasn't been read.
pub fn ReadBuffer.may_hold(self, word: Size) -> Bool {
  claim result or every entry in @entries { entry.word != word }

  @signature.may_hold(word)
}

// Returns the position of the first load that saw something other than this value in the word.
pub fn ReadBuffer.stale_load(self, word: Size, value: u64) -> Size? {
  claim if result is some(load_pc) {
    any entry in @entries { entry.load_pc == load_pc and not entry.agrees(word, value) }
  } else {
    reads_agree(@entries, word, value)
  }

  @entries.first_where(entry => entry.word == word and entry.seen.over(value) != value)?.load_pc
}

pub fn ReadBuffer.clear(edit self) {
  for entry in @entries { @signature.clear_row_of(entry.word) }
  @entries.clear()
}

fn ReadBuffer.find(self, word: Size, load_pc: Size) -> Size? {
  if not @signature.may_hold(word) { return none }
  @entries.find_last_where(entry => entry.word == word and entry.load_pc == load_pc)
}
