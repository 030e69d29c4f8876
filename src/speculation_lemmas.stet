// How each change to the buffers affects what the iterations see. Each is an induction on the rank.
part of speculation

proof fn same_writes_same_order(words: [u64], before: [Buffers], after: [Buffers], last: Int) {
  require before.size == after.size, last < before.size
  require every rank in 1..=last { before[rank].writes == after[rank].writes }
  claim every rank in 0..=last {
    every word: Size {
      in_order(words, after, rank, word) == in_order(words, before, rank, word)
    }
  }

  if last > 0 { same_writes_same_order(words, before, after, last - 1) }
}

proof fn store_spares_the_rest(
  old_words: [u64],
  before: [Buffers],
  words: [u64],
  after: [Buffers],
  writer: Int,
  write: Write,
  last: Int,
) {
  require before.size == after.size, last < before.size, 0 <= writer
  require every word: Size {
    (words.get(word) else 0)
      == if writer == 0 and word == write.word {
        write.change.over(old_words.get(word) else 0)
      } else {
        old_words.get(word) else 0
      }
  }

  require every rank in 1..before.size {
    every word: Size {
      had = change_in(before[rank].writes.entries, word)
      has = change_in(after[rank].writes.entries, word)
      if rank == writer and word == write.word {
        had.followed_by(write.change) == has
      } else {
        had == has
      }
    }
  }

  claim every rank in 0..=last {
    every word: Size {
      had = in_order(old_words, before, rank, word)
      if rank < writer or word != write.word {
        in_order(words, after, rank, word) == had
      } else {
        rank > writer or in_order(words, after, rank, word) == write.change.over(had)
      }
    }
  }

  if last > 0 {
    store_spares_the_rest(old_words, before, words, after, writer, write, last - 1)
  }
}

proof fn ranks_move_up(
  old_words: [u64],
  before: [Buffers],
  words: [u64],
  after: [Buffers],
  last: Int,
) {
  require before.size == after.size, last < before.size - 1
  require if last >= 0 {
    every word: Size {
      in_order(words, after, 0, word) == in_order(old_words, before, 1, word)
    }
  }

  require every rank in 1..=last { after[rank] == before[rank + 1] }
  claim every rank in 0..=last {
    every word: Size {
      in_order(words, after, rank, word) == in_order(old_words, before, rank + 1, word)
    }
  }

  if last > 0 { ranks_move_up(old_words, before, words, after, last - 1) }
}

proof fn current_reads_never_clash(entries: [Read], word: Size, seen: Patch, value: u64) {
  require reads_agree(entries, word, value), seen.matches(value)
  claim every entry in entries { entry.word != word or not entry.seen.contradicts(seen) }
}
