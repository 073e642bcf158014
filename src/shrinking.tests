test "reduces a list to the items that are needed" (wanted: List<u8>) {
  all = List.filled_by(256, i => u8(i))
  fewest = reduce(all, rest => if wanted.all(item => rest.has(item)) { copy rest } else { none })
  expect fewest == all.filter(item => wanted.has(item))
}

test "keeps what it has gained when it's stopped" {
  var calls = 0
  fewest = reduce([1, 2, 3, 4], rest => {
    calls += 1
    if calls > 1 { fail Stopped.out_of_time }
    copy rest
  })

  expect fewest == [3, 4]
}
