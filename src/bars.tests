import ./tests/samples { at }

fn bottles_of_each(bar: Bar) -> List<Int> { Drink.all.map(drink => bar.bottles(drink)) }

test "100 guests have 400 drinks in three hours, in whole bottles" {
  expect bottles_of_each(Bar(BarOrder { package: :full }, 100, 600, 780)) == [25, 80, 24, 7]
  expect bottles_of_each(Bar(BarOrder { package: :beer_and_wine }, 100, 600, 780))
    == [25, 120, 36, 0]
  expect bottles_of_each(Bar(BarOrder { package: :soft }, 100, 600, 780)) == [100, 0, 0, 0]
}

expect Bar(BarOrder { package: :soft }, 100, 600, 630).servings() == 100

test "bartenders and counters are rounded up" {
  (guests, bartenders, counters) = each((1, 1, 1), (75, 1, 1), (76, 2, 1), (150, 2, 1), (151, 3, 2))
  bar = Bar(BarOrder { package: :soft }, guests, 600, 660)
  expect bar.bartenders() == bartenders and bar.counters() == counters
}

test "a bar is open only during its function" {
  (open, close) =
    each(("9:59", "11:00"), ("10:00", "12:01"), ("11:00", "11:00"), ("11:30", "11:00"))
  expect Bar(
    BarOrder { package: :soft, open: at(open), close: at(close) },
    10,
    600,
    720,
  ) fails Mistake { .. }
}
