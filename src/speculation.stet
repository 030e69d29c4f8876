// Memory as the iterations in flight see it.
//
// An iteration's rank is the number of earlier iterations that are still in flight. Nothing can
// restart the one of rank 0, so it reads and writes main memory itself, and its buffers stay empty.
import ./buffers { Read, ReadBuffer, Write, WriteBuffer }
import ./memory { Access, Memory, Patch }

type Buffers { reads: ReadBuffer, writes: WriteBuffer }

pub type SpeculativeMemory { pub readonly committed: Memory, by_rank: List<Buffers> }

// The iteration of this rank read a value too early, with the load at this position.
pub data EarlyRead { rank: Size, load_pc: Size }

pub type StoreResult = stored | corrected(EarlyRead) | full

pub fn SpeculativeMemory.new(
  take committed: Memory,
  cores: Size,
  reads: Size,
  writes: Size,
) -> SpeculativeMemory {
  require cores >= 1

  empty = Buffers { reads: ReadBuffer(reads), writes: WriteBuffer(writes) }
  SpeculativeMemory { committed, by_rank: List.filled(cores, empty) }
}

// Returns a word as an iteration would see it now, without recording a read.
pub fn SpeculativeMemory.word_for(self, rank: Size, word: Size) -> u64 {
  var value = @committed.words[word]
  for writer in 1..rank + 1 { value = @by_rank[writer].writes.patch_of(word).over(value) }
  value
}

// Returns none if the iteration's read buffer has no room to record the load.
pub fn SpeculativeMemory.load(edit self, rank: Size, access: Access, load_pc: Size) -> Int? {
  if rank == 0 { return access.value_in(@committed.words[access.word]) }

  inherited = @word_for(rank - 1, access.word)
  own = @by_rank[rank].writes.patch_of(access.word)
  seen = Patch { mask: access.mask, bits: inherited }.outside(own)
  if seen.mask != 0 and not @by_rank[rank].reads.add(Read { word: access.word, seen, load_pc }) {
    return none
  }

  access.value_in(own.over(inherited))
}

// If the store corrects what a later iteration read, this empties the buffers of that reader and
// its successors, and the caller has to restart them.
pub fn SpeculativeMemory.store(edit self, rank: Size, write: Write) -> StoreResult {
  if rank == 0 {
    @committed.write(write.word, write.patch)
  } else if not @by_rank[rank].writes.add(write) {
    return :full
  }

  early = find_early_read(@by_rank, rank, write) else return :stored
  discard(edit @by_rank, early.rank)
  :corrected(early)
}

// Ends the oldest iteration. The next takes its place, and a new one begins with the last rank.
// Returns the number of words that were written to main memory.
pub fn SpeculativeMemory.retire_oldest(edit self) -> Size {
  @by_rank.rotate_left(1)
  edit oldest = @by_rank[0]
  words = oldest.writes.entries.size
  for write in oldest.writes.entries { @committed.write(write.word, write.patch) }
  oldest.clear()
  words
}

// Forgets all that every iteration but the oldest has done.
pub fn SpeculativeMemory.discard_speculation(edit self) { discard(edit @by_rank, 1) }

// Finds the earliest iteration after the writer that read a value which this write changes.
fn find_early_read(by_rank: [Buffers], writer: Size, write: Write) -> EarlyRead? {
  // Bytes that an iteration has stored itself hide this write from all that come after it.
  var visible = write
  for rank in writer + 1..by_rank.size {
    if by_rank[rank].reads.load_corrected_by(visible) is some(load_pc) {
      return EarlyRead { rank, load_pc }
    }

    visible.patch = visible.patch.outside(by_rank[rank].writes.patch_of(write.word))
  }

  none
}

fn discard(edit by_rank: [Buffers], first_rank: Size) {
  for rank in first_rank..by_rank.size { by_rank[rank].clear() }
}

fn Buffers.clear(edit self) {
  @reads.clear()
  @writes.clear()
}
