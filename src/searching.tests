test "the last to pass is found, if all that pass come first" {
  count = each(0..70)
  passing = each(0..=count)
  expect last_passing(count, at => at < passing) == Size.of(passing - 1)
}

test "among a few, the last to pass is always found" (outcomes: List<Bool>) {
  few = outcomes.first_items(24)
  expect last_passing(few.size, at => few[at]) == few.find_last_where(passes => passes)
}

test "the search goes on until 24 in a row have failed" {
  expect last_passing(20_000, at => at <= 100 or at == 124 or at == 148) == 148
  expect last_passing(20_000, at => at <= 100 or at == 124 or at == 149) == 124
}

test "from 2,000 on, it stops when two in a row have failed" {
  expect last_passing(20_000, at => at <= 3000 or at == 3002) == 3002
  expect last_passing(20_000, at => at <= 3000 or at == 3003) == 3000
}
