// The clerk's pick of the cargoes that a ship could carry from one port straight to another.
import ./atlas { Good, Port, Ship, home, sailing_days }
import ./calendar { Day }
import ./clerk { Trend }
import ./market { Price, next_ask, next_bid }
import ./price_book { PriceBook }

pub const most_listed = 5

// `gain` is after wages for the crossing, which takes `days`.
pub data Venture { good: Good, to: Port, lots: Size, cost: Int, gain: Int, days: Int }
  where days >= 1

pub fn Venture.daily_gain(self) -> Int { @gain / @days }

// A ship that's sent today begins in the morning.
pub fn loading_day(book: PriceBook, from: Port) -> Day { book.today + 1 + sailing_days(home, from) }

pub fn best(book: PriceBook, ship: Ship, from: Port) -> List<Venture> {
  var found = List<Venture>()
  for to in Port.all {
    if to == from { continue }

    for good in Good.all {
      venture = reckon(book, ship, from, to, good)
      if venture.gain > 0 { found.push(venture) }
    }
  }

  // Ports are declared in alphabetical order, and goods in the order of the price table.
  found.sort_by(it => (-it.daily_gain(), Int(it.to), Int(it.good)))
  found.truncate(most_listed)
  found
}

fn reckon(book: PriceBook, ship: Ship, from: Port, to: Port, good: Good) -> Venture {
  require from != to

  days = sailing_days(from, to)
  loaded_on = loading_day(book, from)
  here = Trend(book, from, good).expected(loaded_on)
  there = Trend(book, to, good).expected(loaded_on + days)
  Load { lots, cost, proceeds } = paying_load(here, there, ship.hold)
  Venture { good, to, lots, cost, gain: proceeds - cost - days * ship.wages, days }
}

data Load { lots: Size = 0, cost: Int = 0, proceeds: Int = 0 }

// Takes lots while the next would fetch more there than it costs here.
fn paying_load(here: Price, there: Price, hold: Int) -> Load {
  var load = Load {}, ask = next_ask(here), bid = next_bid(there)
  while load.lots < hold and bid > ask {
    load.lots += 1
    load.cost += ask
    load.proceeds += bid
    ask = next_ask(ask)
    bid = next_bid(bid)
  }

  load
}
