test "a full buffer's signature rules out most other words, whatever the stride" {
  stride = each(1, 3, 64, 8192)
  words = List.filled_by(10_256, i => Size(i * stride))
  var signature = Signature()
  for word in words[..256] { signature.add(word) }
  expect words[256..].count(word => signature.may_hold(word)) < 500

  for word in words[..256] { signature.clear_row_of(word) }
  expect signature == Signature()
}
