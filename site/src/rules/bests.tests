test "less dark time is better, then more crates, then an earlier finish" {
  from_worst = [
    Score { dark: 61, crates: 288, finish: 5000 },
    Score { dark: 60, crates: 12, finish: 5000 },
    Score { dark: 60, crates: 288, finish: 9001 },
    Score { dark: 60, crates: 288, finish: 9000 },
    Score { dark: 0, crates: 0, finish: 11520 },
  ]
  (first, second) = (each(0..5), each(0..5))
  var bests = Bests()
  for k in [first, second] { bests.record(3, from_worst[k]) }
  expect bests.by_winter.get(3) == from_worst[max(first, second)] and bests.by_winter.size == 1
}

test "the first winter without a best may come before some that have one" {
  var bests = Bests()
  for (winter, first) in [(2, 1), (4, 1), (1, 3), (3, 5)] {
    bests.record(winter, Score { dark: 0, crates: 0, finish: 0 })
    expect bests.first_without_one() == first
  }
}
