// The clerk's pick of the cargoes that a ship could carry from one port straight to another.
import ./atlas { Good, Port, Ship, home, sailing_days }
import ./calendar { Day }
import ./clerk { Trend }
import ./market { Price, next_ask, next_bid }
import ./price_book { PriceBook }

pub const most_listed = 5

// `gain` is after wages for the crossing, which takes `days`.
pub data Venture { good: Good, to: Port, lots: Size, cost: Int, gain: Int, days: Int }
  where days >= 1

pub fn Venture.daily_gain(self) -> Int { @gain / @days }

// A ship that's sent today begins in the morning.
pub fn loading_day(book: PriceBook, from: Port) -> Day { book.today + 1 + sailing_days(home, from) }

pub fn best(book: PriceBook, ship: Ship, from: Port) -> List<Venture> {
  claim result.size <= 5
  claim every it in result {
    it.to != from and it.gain > 0 and is_reckoned(it, book, ship, from)
  }

  claim every at in 1..result.size { ranks_above(result[at - 1], result[at]) }

  // A cargo that pays is only left out for five that rank above it.
  claim every to: Port, good: Good {
    if to != from {
      venture = reckon(book, ship, from, to, good)
      is_kept(venture, result) or is_outdone(venture, result)
    }
  }

  short_list(paying_ventures(book, ship, from))
}

fn short_list(take found: List<Venture>) -> List<Venture> {
  proved require has_no_repeats(found)

  claim result.size <= 5 and every it in result { (old found).has(it) }
  claim every at in 1..result.size { ranks_above(result[at - 1], result[at]) }
  claim every it in old found { result.has(it) or is_outdone(it, result) }

  // Ports are declared in alphabetical order, and goods in the order of the price table.
  found.sort_by(it => (-it.daily_gain(), Int(it.to), Int(it.good)))
  found.truncate(most_listed)
  found
}

fn paying_ventures(book: PriceBook, ship: Ship, from: Port) -> List<Venture> {
  claim every it in result {
    it.to != from and it.gain > 0 and is_reckoned(it, book, ship, from)
  }

  claim has_no_repeats(result)
  claim every to: Port, good: Good {
    to == from or is_kept(reckon(book, ship, from, to, good), result)
  }

  var found = List<Venture>()
  for done, to in Port.all {
    invariant every place: Port, good: Good {
      place == from or Int(place) >= done or is_kept(reckon(book, ship, from, place, good), found)
    }

    if to == from { continue }

    spec earlier = found
    for at, good in Good.all {
      invariant earlier.is_prefix_of(found) and has_no_repeats(found)
      invariant every it in found { Int(it.to) < done or (it.to == to and Int(it.good) < at) }
      invariant every it: Good {
        Int(it) >= at or is_kept(reckon(book, ship, from, to, it), found)
      }

      venture = reckon(book, ship, from, to, good)
      if venture.gain > 0 { found.push(venture) }
    }
  }

  found
}

fn reckon(book: PriceBook, ship: Ship, from: Port, to: Port, good: Good) -> Venture {
  require from != to

  claim result.to == to and result.good == good and is_reckoned(result, book, ship, from)

  days = sailing_days(from, to)
  loaded_on = loading_day(book, from)
  here = Trend(book, from, good).expected(loaded_on)
  there = Trend(book, to, good).expected(loaded_on + days)
  Load { lots, cost, proceeds } = paying_load(here, there, ship.hold)
  Venture { good, to, lots, cost, gain: proceeds - cost - days * ship.wages, days }
}

data Load { lots: Size = 0, cost: Int = 0, proceeds: Int = 0 }

// Takes lots while the next would fetch more there than it costs here.
fn paying_load(here: Price, there: Price, hold: Size) -> Load {
  claim is_paying_load(result.lots, here, there, hold)
  claim result.cost == market.cost(here, result.lots)
  claim result.proceeds == market.proceeds(there, result.lots)

  var load = Load {}, ask = next_ask(here), bid = next_bid(there)
  while load.lots < hold and bid > ask {
    invariant ask == market.risen(here, load.lots + 1)
      and bid == market.fallen(there, load.lots + 1)

    load.lots += 1
    load.cost += ask
    load.proceeds += bid
    ask = next_ask(ask)
    bid = next_bid(bid)
  }

  load
}

// Its figures are those of trading that many lots at the prices that he expects, on the day that
// she'd load and the day that she'd land.
spec fn is_reckoned(venture: Venture, book: PriceBook, ship: Ship, from: Port) -> Bool {
  opaque
  loaded_on = book.today + 1 + sailing_days(home, from)
  here = clerk.outline_in(book, from, venture.good).price_on(loaded_on)
  there = clerk.outline_in(book, venture.to, venture.good).price_on(loaded_on + venture.days)
  venture.days == sailing_days(from, venture.to)
    and is_paying_load(venture.lots, here, there, ship.hold)
    and venture.cost == market.cost(here, venture.lots)
    and venture.gain
      == market.proceeds(there, venture.lots) - venture.cost - venture.days * ship.wages
}

// Every lot fetches more than it costs, and one more wouldn't, or wouldn't fit.
spec fn is_paying_load(lots: Int, here: Int, there: Int, hold: Int) -> Bool {
  lots <= hold
    and every lot in 1..=lots { market.fallen(there, lot) > market.risen(here, lot) }
    and (lots == hold or market.fallen(there, lots + 1) <= market.risen(here, lots + 1))
}

spec fn has_no_repeats(found: [Venture]) -> Bool {
  every at, one in found {
    every other_at, other in found {
      at == other_at or one.to != other.to or one.good != other.good
    }
  }
}

spec fn is_kept(venture: Venture, found: [Venture]) -> Bool {
  venture.gain <= 0 or found.has(venture)
}

spec fn is_outdone(venture: Venture, listed: [Venture]) -> Bool {
  listed.size == 5 and ranks_above(listed[4], venture)
}

spec fn ranks_above(first: Venture, second: Venture) -> Bool {
  ahead_by = first.gain / first.days - second.gain / second.days
  if ahead_by != 0 { return ahead_by > 0 }
  if first.to != second.to {
    Int(first.to) < Int(second.to)
  } else {
    Int(first.good) < Int(second.good)
  }
}
