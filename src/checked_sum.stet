// Any number of checked additions to one word, in a fixed space.
//
// A speculative iteration doesn't know what the word will hold when its turn comes. So it keeps the
// values that the word could start with, if no sum along the way is to overflow.

// The signed values from `low` to `high`, including both.
pub data Span { low: Int, high: Int }

pub const empty_span = Span { low: 1, high: 0 }
pub const full_span = Span { low: Int.min_value(), high: Int.max_value() }

pub fn Span.has(self, word: u64) -> Bool { @low <= Int.wrap(word) <= @high }

fn Span.is_empty(self) -> Bool { @low > @high }

// `amount` wraps, since it takes up to 65 bits to get from one total that fits to another.
pub type CheckedSum { pub readonly amount: Int, pub readonly starts: Span }
  // The totals that those starts lead to are a span too.
  claim @starts.is_empty() or @starts.low +% @amount <= @starts.high +% @amount

pub fn CheckedSum.new(amount: Int) -> CheckedSum {
  claim result.amount == amount
  claim every word: u64 {
    result.starts.has(word) == (Int.min_value() <= Int.wrap(word) + amount <= Int.max_value())
  }

  starts = Span { low: Int.min_value() - min(amount, 0), high: Int.max_value() - max(amount, 0) }
  CheckedSum { amount, starts }
}

// Returns the word after these additions. It wraps if the word isn't one of `starts`.
pub fn CheckedSum.over(self, word: u64) -> u64 { u64.wrap(Int.wrap(word) +% @amount) }

pub fn CheckedSum.followed_by(self, newer: CheckedSum) -> CheckedSum {
  claim every word: u64 { result.over(word) == newer.over(@over(word)) }
  claim every word: u64 {
    result.starts.has(word) == (@starts.has(word) and newer.starts.has(@over(word)))
  }

  amount = @amount +% newer.amount
  between = Span {
    low: max(@starts.low +% @amount, newer.starts.low),
    high: min(@starts.high +% @amount, newer.starts.high),
  }

  if @starts.is_empty() or between.is_empty() { return CheckedSum { amount, starts: empty_span } }
  CheckedSum { amount, starts: Span { low: between.low -% @amount, high: between.high -% @amount } }
}
