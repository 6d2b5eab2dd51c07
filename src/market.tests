import ./orders

const no_ceiling = 1_000_000
const deep_purse = 1_000_000_000

fn grain_at(price: Price) -> Market {
  var market = Market(:corvessa)
  market.prices[Int(Good.grain)] = price
  market
}

test "each lot sold fetches less than the last, down to the floor" {
  var market = grain_at(124)
  deal = market.sell(:grain, 40, 117)
  expect deal.lots == 5 and deal.crowns == 122 + 120 + 119 + 118 + 117
  expect market == grain_at(117)
}

test "each lot bought costs more than the last, up to the ceiling" {
  var market = grain_at(118)
  deal = market.buy(:grain, 40, 123, deep_purse)
  expect deal.lots == 3 and deal.crowns == 119 + 120 + 122
  expect market == grain_at(122)
}

test "a purchase stops when the purse can't pay for the next lot" {
  var market = grain_at(50)
  expect market.buy(:grain, 40, no_ceiling, 51 + 52 + 52).lots == 2
}

test "a market that's swamped takes nothing for free" {
  var market = grain_at(3)
  expect market.sell(:grain, 40, 1).lots == 2 and market.price(:grain) == 1
}

test "turning a cargo round on the same quay never pays" {
  for price in 60..1500 {
    for lots in [1, 7, 50] {
      var market = grain_at(price)
      paid = market.buy(:grain, lots, no_ceiling, deep_purse).crowns
      expect market.sell(:grain, lots, 1).crowns < paid

      market = grain_at(price)
      fetched = market.sell(:grain, lots, 1).crowns
      expect market.buy(:grain, lots, no_ceiling, deep_purse).crowns > fetched
    }
  }
}

type Few = Int where 1 <= it <= 4
type Dealings = List<(orders.Side, Few)> where 1 <= it.size <= 6

test "no mix of trades on one quay pays, if it ends with the cargo that it began with" (
  dealings: Dealings,
) {
  for price in 100..500 {
    var market = grain_at(price), gained = 0, loaded = 0
    for _ in 0..8 {
      for (side, lots) in dealings { market.deal(side, lots, edit gained, edit loaded) }
    }

    market.deal(if loaded > 0 { :sell } else { :buy }, loaded.abs(), edit gained, edit loaded)
    expect loaded == 0 and gained < 0
  }
}

fn Market.deal(edit self, side: orders.Side, lots: Size, edit gained: Int, edit loaded: Int) {
  (deal, sign) = match side {
    :buy => (@buy(:grain, lots, no_ceiling, deep_purse), 1)
    :sell => (@sell(:grain, lots, 1), -1)
  }

  gained -= sign * deal.crowns
  loaded += sign * deal.lots
}

test "a market that's left alone returns to its base price" (seed: u32) {
  var market = grain_at(each(1, 900)), rng = random.new(seed)
  for _ in 0..150 { market.drift(:grain, edit rng) }
  expect 125 <= market.price(:grain) <= 210  // The base price at Corvessa is 165.
}

test "a famine holds the price up until its days run out" (seed: u32) {
  var market = Market(:corvessa), rng = random.new(seed)
  market.run_short(:grain, 30)
  for _ in 0..29 { market.pass_day(edit rng) }
  expect market.short_of() == :grain and market.price(:grain) > 250

  market.pass_day(edit rng)
  expect market.short_of() is none
}

test "enough grain ends a famine early" {
  var market = Market(:corvessa), rng = random.new(1)
  market.run_short(:grain, 30)
  _ = market.sell(:grain, 20, 1)
  market.pass_day(edit rng)
  expect market.short_of() == :grain

  _ = market.sell(:grain, 50, 1)
  expect market.short_of() is none

  for _ in 0..5 { market.pass_day(edit rng) }
  expect market.short_of() is none
}

test "a shortage is over once the price is within a quarter of the base price" {
  price: Price = each(206, 207)  // The base price at Corvessa is 165.
  market = Market { ..grain_at(price), shortage: Shortage { good: :grain, days_left: 30 } }
  expect (market.short_of() is none) == (price == 206)
}

test "a shortage that nobody relieves lasts 30 to 50 days" {
  var market = Market(:corvessa), rng = random.new(1), lengths = List<Int>(), days = 0
  while lengths.size < 200 {
    market.pass_day(edit rng)
    if market.short_of() is not none {
      days += 1
    } else if days > 0 {
      lengths.push(replace(edit days, 0))
    }
  }

  expect lengths.min() == 30 and lengths.max() == 50
}
