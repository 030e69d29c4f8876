const least = Int.min_value()
const most = Int.max_value()

fn starts_for(amounts: [Int]) -> Span {
  var sum = CheckedSum(0)
  for amount in amounts { sum = sum.followed_by(CheckedSum(amount)) }
  sum.starts
}

test starts_for {
  [0]                        => Span { low: least, high: most }
  [7]                        => Span { low: least, high: most - 7 }
  [least]                    => Span { low: 0, high: most }
  [5, -8, 3]                 => Span { low: least + 3, high: most - 5 }
  [most, most, 1]            => Span { low: least, high: least }
  [least, -most, most, most] => Span { low: most, high: most }
  [least, least]             => empty_span
  [most, most, 2, least, -1] => empty_span
}
