const most = u64(Int.max_value())

fn checked(amount: Int) -> Change { :checked_add(CheckedSum(amount)) }

fn storing(bits: u64, mask: u64 = whole_word) -> Change { Change.store(Patch { mask, bits }) }

fn entry_for(changes: [Change]) -> Change? {
  var entry = Change.nothing
  for change in changes { entry = try entry.followed_by(change) }
  entry
}

test "a checked addition can't share with another kind of update, or part of a word" {
  other =
    each(Change.update(:add, 1), Change.update(:min, 1), Change.update(:max, 1), storing(1, 0xff))
  expect entry_for([checked(1), other]) is none and entry_for([other, checked(1)]) is none
  expect entry_for([storing(1), checked(1), other, checked(1)]) is not none
}

test "storing the word replaces checked additions, but not their check" {
  expect entry_for([checked(1), storing(5), :update(:add, 2), checked(3)]) is some(entry)
    and entry.over(0) == 10
    and entry.fits(most - 1)
    and not entry.fits(most)
}

test "an overflow of a stored word outlasts a later store" {
  expect entry_for([storing(most - 1), checked(1), storing(0)])?.fits(most) == true
  expect entry_for([storing(most), checked(1), storing(0)])?.fits(0) == false
}
