fn traded(side: Side, good: Good, lots: Size, crowns: Int) -> Entry {
  deal = Deal { good, lots, crowns, price_before: 100, price_after: 100 }
  Entry {
    step: Step { line: 0, fallback: 0 },
    day: 0,
    place: :fennick,
    deed: :traded(side, deal, :finished),
    next: :fennick,
  }
}

test "entries move the cash and the cargo" {
  var account = Account(:wren, 1000, [0, 0, 0, 5, 0, 0])
  account.enter(traded(:buy, :grain, 10, 700))
  account.enter(traded(:sell, :wool, 5, 900))
  account.enter(traded(:sell, :grain, 4, 500))

  expect account.cash == 1700 and account.cargo == [6, 0, 0, 0, 0, 0] and account.room() == 24
  expect account.crowns(:buy) == 700 and account.crowns(:sell) == 1400
  expect account.lots(:buy, :grain) == 10 and account.lots(:sell, :grain) == 4
}
