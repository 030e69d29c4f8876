// The two small buffers in which a speculative iteration keeps what it has read and written.
//
// Most searches find nothing. So each buffer has a signature, with a bit set for each word that it
// holds, and is only searched if the word's bit is set.
import ./memory { Patch }

fn signature_bit(word: Size) -> u64 { u64(1) << (word % 64) }

pub data Write { word: Size, patch: Patch }

// Has one entry for each word that has been stored to.
pub type WriteBuffer { pub readonly entries: List<Write> = [], capacity: Size, signature: u64 = 0 }

pub fn WriteBuffer.new(capacity: Size) -> WriteBuffer { WriteBuffer { capacity } }

// Returns what has been stored to the word, which has an empty mask if nothing has.
pub fn WriteBuffer.patch_of(self, word: Size) -> Patch {
  if @find(word) is some(at) { @entries[at].patch } else { Patch {} }
}

// Returns false, and changes nothing, if there's no room.
pub fn WriteBuffer.add(edit self, write: Write) -> Bool {
  if @find(write.word) is some(at) {
    @entries[at].patch = @entries[at].patch.followed_by(write.patch)
    return true
  }

  if @entries.size >= @capacity { return false }
  @entries.push(write)
  @signature |= signature_bit(write.word)
  true
}

pub fn WriteBuffer.clear(edit self) {
  @entries.clear()
  @signature = 0
}

fn WriteBuffer.find(self, word: Size) -> Size? {
  if (@signature & signature_bit(word)) == 0 { return none }
  @entries.find_where(entry => entry.word == word)
}

// What the instruction at `load_pc` saw of a word, apart from bytes that its own iteration stored.
pub data Read { word: Size, seen: Patch, load_pc: Size }

// Has one entry for each word that each load instruction has read.
pub type ReadBuffer { pub readonly entries: List<Read> = [], capacity: Size, signature: u64 = 0 }

pub fn ReadBuffer.new(capacity: Size) -> ReadBuffer { ReadBuffer { capacity } }

// Returns false, and changes nothing, if there's no room.
pub fn ReadBuffer.add(edit self, added: Read) -> Bool {
  if @find(added.word, added.load_pc) is some(at) {
    @entries[at].seen = @entries[at].seen.followed_by(added.seen)
    return true
  }

  if @entries.size >= @capacity { return false }
  @entries.push(added)
  @signature |= signature_bit(added.word)
  true
}

// Returns the position of the first load that saw something other than what's now written.
pub fn ReadBuffer.load_corrected_by(self, write: Write) -> Size? {
  if (@signature & signature_bit(write.word)) == 0 { return none }
  @entries.first_where(
    entry => entry.word == write.word and entry.seen.contradicts(write.patch)
  )?.load_pc
}

pub fn ReadBuffer.clear(edit self) {
  @entries.clear()
  @signature = 0
}

fn ReadBuffer.find(self, word: Size, load_pc: Size) -> Size? {
  if (@signature & signature_bit(word)) == 0 { return none }
  @entries.find_last_where(entry => entry.word == word and entry.load_pc == load_pc)
}
