fn loans(list: [(Time, Time, Int)]) -> List<Draw> {
  var draws = List<Draw>()
  for (from, until, amount) in list {
    draws.push(Draw { at: from, amount })
    draws.push(Draw { at: until, amount: -amount })
  }

  draws
}

test "having exactly enough isn't a shortfall" {
  expect shortfalls([], 0) == []
  expect shortfalls(loans([(0, 10, 3), (5, 20, 2)]), 5) == []
}

test "what comes back can go out in the same minute" {
  expect shortfalls(loans([(10, 20, 5), (0, 10, 5)]), 5) == []
}

test "each unbroken stretch is one shortfall, with its worst moment" {
  expect shortfalls(loans([(0, 30, 6), (10, 20, 2), (40, 50, 7)]), 5) == [
    Shortfall { from: 0, until: 30, peak: 8, peak_at: 10 },
    Shortfall { from: 40, until: 50, peak: 7, peak_at: 40 },
  ]
}

test "what's used up stays short" {
  draws = [Draw { at: 0, amount: 4 }, Draw { at: 10, amount: 4 }, Draw { at: 20, amount: 4 }]
  expect shortfalls(draws, 5) == [Shortfall { from: 10, until: none, peak: 12, peak_at: 20 }]
}
