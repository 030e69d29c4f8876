// Memory as the iterations in flight see it.
//
// An iteration's rank is the number of earlier iterations that are still in flight. Nothing can
// restart the one of rank 0, so it reads and writes main memory itself, and its buffers stay empty.
part speculation_lemmas

import ./buffers { Read, ReadBuffer, Write, WriteBuffer, keeps_reads, change_in, reads_agree }
import ./memory { Access, Memory, Patch }

type Buffers { reads: ReadBuffer, writes: WriteBuffer }

// How many cores there are, and how many entries each one's buffers have room for.
pub data Sizes { cores: Size, reads: Size, writes: Size }

pub type SpeculativeMemory {
  pub readonly committed: Memory,
  pub readonly sizes: Sizes,
  by_rank: List<Buffers>,
}
  claim @by_rank.size >= 1 and @by_rank[0].is_empty()
  claim @by_rank.size == @sizes.cores and every buffers in @by_rank { buffers.has_sizes(@sizes) }

  // No iteration goes on with a value that's out of date.
  claim every rank in 1..@by_rank.size { is_up_to_date(@committed.words, @by_rank, rank) }

// What a word would hold if the stores and updates so far were made in order, up to and including
// this rank's.
spec fn in_order(words: [u64], by_rank: [Buffers], rank: Int, word: Size) -> u64 {
  if not 0 < rank < by_rank.size { return words.get(word) else 0 }
  change_in(by_rank[rank].writes.entries, word).over(in_order(words, by_rank, rank - 1, word))
}

spec fn is_up_to_date(words: [u64], by_rank: [Buffers], rank: Int) -> Bool {
  0 <= rank < by_rank.size and every word: Size {
    reads_agree(by_rank[rank].reads.entries, word, in_order(words, by_rank, rank - 1, word))
  }
}

spec fn Buffers.is_empty(self) -> Bool { @reads.entries.size == 0 and @writes.entries.size == 0 }

spec fn Buffers.has_sizes(self, sizes: Sizes) -> Bool {
  @reads.capacity == sizes.reads and @writes.capacity == sizes.writes
}

spec fn SpeculativeMemory.view(self, rank: Int, word: Size) -> u64 {
  in_order(@committed.words, @by_rank, rank, word)
}

pub spec fn SpeculativeMemory.reads_of(self, rank: Size) -> [Read] {
  if rank < @by_rank.size { @by_rank[rank].reads.entries } else { [] }
}

pub spec fn SpeculativeMemory.writes_of(self, rank: Size) -> [Write] {
  if rank < @by_rank.size { @by_rank[rank].writes.entries } else { [] }
}

// Whether the iterations from this rank on have no recorded reads and no buffered writes.
pub spec fn SpeculativeMemory.is_empty_from(self, first_rank: Int) -> Bool {
  every rank, buffers in @by_rank { rank < first_rank or buffers.is_empty() }
}

// The iteration of this rank read a value too early, with the load at this position.
pub data EarlyRead { rank: Size, load_pc: Size }

pub type StoreResult = stored | corrected(EarlyRead) | full

pub fn SpeculativeMemory.new(take committed: Memory, sizes: Sizes) -> SpeculativeMemory {
  require sizes.cores >= 1

  empty = Buffers { reads: ReadBuffer(sizes.reads), writes: WriteBuffer(sizes.writes) }
  SpeculativeMemory { committed, sizes, by_rank: List.filled(sizes.cores, empty) }
}

// Returns a word as an iteration would see it now, without recording a read.
pub inline fn SpeculativeMemory.word_for(self, rank: Size, word: Size) -> u64 {
  claim result == @view(rank, word)

  var value = @committed.words[word]
  for writer in 1..rank + 1 { value = @by_rank[writer].writes.change_of(word).over(value) }

  value
}

// Returns none if the iteration's read buffer has no room to record the load.
pub fn SpeculativeMemory.load(edit self, rank: Size, access: Access, load_pc: Size) -> Int? {
  claim if result is some(value) {
    value == access.value_in((old self).view(rank, access.word))
  } else {
    rank > 0 and @by_rank[rank].reads.entries.size == @by_rank[rank].reads.capacity
  }

  // It changes nothing but this iteration's read buffer, which forgets no read.
  claim if result is none { self == old self }
  claim @committed == old @committed and @by_rank.size == old @by_rank.size
  claim every other in 0..@by_rank.size {
    @by_rank[other].writes == (old @by_rank)[other].writes
      and if other == rank {
        keeps_reads((old @by_rank)[rank].reads.entries, @by_rank[rank].reads.entries)
      } else {
        @by_rank[other].reads == (old @by_rank)[other].reads
      }
  }

  // It records no read of any other word, so a word that nobody loads can correct nobody.
  claim every word: Size {
    every value: u64 {
      if word != access.word and reads_agree((old self).reads_of(rank), word, value) {
        reads_agree(@reads_of(rank), word, value)
      }
    }
  }

  // The read is recorded, so any change that would alter the result puts the buffer out of date.
  claim if rank > 0 and result is some(value) {
    every inherited: u64 {
      if reads_agree(@by_rank[rank].reads.entries, access.word, inherited) {
        value
          == access.value_in(change_in(@by_rank[rank].writes.entries, access.word).over(inherited))
      }
    }
  }

  if rank == 0 { return access.value_in(@committed.words[access.word]) }

  inherited = @word_for(rank - 1, access.word)
  own = @by_rank[rank].writes.change_of(access.word)
  seen = own.seen_through(access.mask, inherited)
  proof current_reads_never_clash(@by_rank[rank].reads.entries, access.word, seen, inherited)
  has_room = seen.mask == 0 or @by_rank[rank].reads.add(Read { word: access.word, seen, load_pc })
  proof same_writes_same_order(@committed.words, old @by_rank, @by_rank, @by_rank.size - 1)
  if has_room { access.value_in(own.over(inherited)) } else { none }
}

// Makes a store or an update. If it corrects what a later iteration read, this empties the buffers
// of that reader and its successors, and the caller has to restart them.
pub fn SpeculativeMemory.store(edit self, rank: Size, write: Write) -> StoreResult {
  claim if rank > 0 { @committed == old @committed } else { result is not :full }

  claim @by_rank.size == old @by_rank.size
  claim if result is :full {
    writes = @by_rank[rank].writes
    self == old self
      and (writes.entries.size == writes.capacity
        or change_in(writes.entries, write.word).followed_by(write.change) is none)
  }

  // The writer keeps its reads and its other writes. The store is buffered even if it changes no
  // value, since it has to hide an earlier iteration's later store.
  claim if rank > 0 and result is not :full {
    @by_rank[rank].reads == (old @by_rank)[rank].reads and every word: Size {
      before = change_in((old @by_rank)[rank].writes.entries, word)
      after = change_in(@by_rank[rank].writes.entries, word)
      if word == write.word { before.followed_by(write.change) == after } else { before == after }
    }
  }

  // The load that's blamed read this word, and saw something other than it would now.
  claim if result is :corrected(early) {
    early.rank > rank and any entry in (old @by_rank)[early.rank].reads.entries {
      entry.load_pc == early.load_pc
        and not entry.agrees(write.word, @view(early.rank - 1, write.word))
    }
  }

  // The reader and its successors lose their work, and nobody else does.
  claim every other in 0..@by_rank.size {
    if result is :corrected(early) and other >= early.rank {
      @by_rank[other].is_empty()
    } else {
      other == rank or @by_rank[other] == (old @by_rank)[other]
    }
  }

  claim if result is not :full {
    every word: Size {
      @view(rank, word)
        == if word == write.word {
          write.change.over((old self).view(rank, word))
        } else {
          (old self).view(rank, word)
        }
    }
  }

  if rank == 0 {
    @committed.write(write.word, write.change)
  } else if not @by_rank[rank].writes.add(write) {
    return :full
  }

  spec written = @by_rank
  proof store_spares_the_rest(
    old @committed.words,
    old @by_rank,
    @committed.words,
    @by_rank,
    rank,
    write,
    @by_rank.size - 1,
  )

  early = find_early_read(@committed.words, @by_rank, rank, write.word) else return :stored
  discard(edit @by_rank, early.rank)
  proof same_writes_same_order(@committed.words, written, @by_rank, early.rank - 1)
  :corrected(early)
}

// Whether a checked sum of the second iteration overflows, if the oldest writes nothing more.
pub fn SpeculativeMemory.successor_overflows(self) -> Bool {
  claim result == not buffers.writes_fit(@writes_of(1), @committed.words)

  @by_rank.size > 1 and not @by_rank[1].writes.fits(@committed)
}

// Ends the oldest iteration. The next takes its place, and a new one begins with the last rank.
// Returns the number of words that were written to main memory.
pub fn SpeculativeMemory.retire_oldest(edit self) -> Size {
  claim every rank in 0..@by_rank.size - 1 {
    every word: Size { @view(rank, word) == (old self).view(rank + 1, word) }
  }

  claim if @sizes.cores == 1 { @committed == old @committed }
  claim @committed.size == old @committed.size and every word: Size {
    (@committed.words.get(word) else 0)
      == change_in((old self).writes_of(1), word).over((old @committed).words.get(word) else 0)
  }

  // Those that are still speculative keep their reads and writes, and the new one has none.
  claim @by_rank.size == old @by_rank.size and @by_rank[@by_rank.size - 1].is_empty()
  claim every rank in 1..@by_rank.size - 1 { @by_rank[rank] == (old @by_rank)[rank + 1] }

  @by_rank.rotate_left(1)
  words = @by_rank[0].writes.entries.size
  @by_rank[0].writes.write_to(edit @committed)
  @by_rank[0].clear()
  proof ranks_move_up(
    old @committed.words,
    old @by_rank,
    @committed.words,
    @by_rank,
    @by_rank.size - 2,
  )
  words
}

// Forgets all that every iteration but the oldest has done.
pub fn SpeculativeMemory.discard_speculation(edit self) {
  claim @committed == old @committed
  claim every buffers in @by_rank { buffers.is_empty() }

  discard(edit @by_rank, 1)
}

// Finds the earliest iteration after the writer whose read of the word is out of date.
fn find_early_read(words: [u64], by_rank: [Buffers], writer: Size, word: Size) -> EarlyRead? {
  claim if result is some(early) {
    early.rank > writer and any entry in by_rank[early.rank].reads.entries {
      entry.load_pc == early.load_pc
        and not entry.agrees(word, in_order(words, by_rank, early.rank - 1, word))
    }
  }

  claim every rank in writer + 1..(result?.rank else by_rank.size) {
    reads_agree(by_rank[rank].reads.entries, word, in_order(words, by_rank, rank - 1, word))
  }

  // Usually nobody has read the word, so its value is only worked out as far as a reader needs.
  var value = words[word], applied: Size = 0
  for rank in writer + 1..by_rank.size {
    invariant applied < rank and value == in_order(words, by_rank, applied, word)

    // No reader so far is out of date, so the one that's found is the earliest.
    invariant every passed in writer + 1..rank {
      reads_agree(by_rank[passed].reads.entries, word, in_order(words, by_rank, passed - 1, word))
    }

    if not by_rank[rank].reads.may_hold(word) { continue }
    while applied < rank - 1 {
      invariant applied < rank and value == in_order(words, by_rank, applied, word)

      applied += 1
      value = by_rank[applied].writes.change_of(word).over(value)
    }

    if by_rank[rank].reads.stale_load(word, value) is some(load_pc) {
      return EarlyRead { rank, load_pc }
    }
  }

  none
}

fn discard(edit by_rank: [Buffers], first_rank: Size) {
  claim every rank in 0..by_rank.size {
    if rank < first_rank { by_rank[rank] == (old by_rank)[rank] } else { by_rank[rank].is_empty() }
  }

  for rank in first_rank..by_rank.size { by_rank[rank].clear() }
}

fn Buffers.clear(edit self) {
  claim @is_empty()

  @reads.clear()
  @writes.clear()
}
