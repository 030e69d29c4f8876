// A set of words that may also seem to hold others: a Bloom filter with one hash.

// With 8,192 bits, even the largest buffer is wrongly thought to hold only 3% of other words.
const hash_bits = 13
const row_count = (1 << hash_bits) / 64
const golden_ratio: u64 = 0x9e37_79b9_7f4a_7c15

type Row = Int where 0 <= it < row_count
type Column = Int where 0 <= it < 64

pub type Signature { rows: Box<[u64; row_count]> }

pub fn Signature.new() -> Signature { Signature { rows: Box.of([u64(0); row_count]) } }

pub fn Signature.may_hold(self, word: Size) -> Bool {
  (row, column) = place_of(word)
  has_bit(@rows[row], column)
}

pub fn Signature.add(edit self, word: Size) {
  claim @may_hold(word)
  claim every other: Size {
    if (old self).may_hold(other) { @may_hold(other) }
  }

  (row, column) = place_of(word)
  @rows[row] = with_bit(@rows[row], column)
}

// Forgets the word, and others with it. Doing this for each word that was added empties the
// signature, far sooner than clearing every row would.
pub fn Signature.clear_row_of(edit self, word: Size) { @rows[place_of(word).0] = 0 }

// With only one multiplication, the words of some regular strides would collide twice as often.
fn place_of(word: Size) -> (Row, Column) {
  mixed = u64(word) *% golden_ratio
  hash = Int(((mixed ^ (mixed >> 32)) *% golden_ratio) >> (64 - hash_bits))
  (hash / 64, hash % 64)
}

fn has_bit(bits: u64, column: Column) -> Bool { ((bits >> column) & 1) == 1 }

fn with_bit(bits: u64, column: Column) -> u64 {
  claim every other: Column {
    has_bit(result, other) == (other == column or has_bit(bits, other))
  }

  bits | (u64(1) << column)
}
