// The other merchants. Each believes the latest report that it has, however old, and forgets that
// everyone else has read it too.
import random
import ./atlas { Good, Port, sailing_days }
import ./market { Market, Price, is_felt }
import ./news { News }

pub data Consignment { good: Good, lots: Size }
pub data Rival { cargo: Consignment? = none }

pub fn Rival.aboard(self, good: Good) -> Size {
  if @cargo is some(cargo) and cargo.good == good { cargo.lots } else { 0 }
}

// What a merchant will risk on one cargo. Talk of a shortage makes anyone bold.
table Stake | lots: Size | crowns: Size {
  prudent   | 12         | 1500
  bold      | 50         | 16_000
}

data Speculation { good: Good, to: Port, rumored_price: Price, stake: Stake }

// Sells the cargo, loads another, and returns the port to sail for.
pub fn Rival.trade(edit self, edit market: Market, news: News, edit rng: random.Rng) -> Port {
  claim market.place == old market.place

  // No lot leaves the ship but by a sale that this market feels.
  claim every good: Good {
    is_felt((old market).price(good), market.price(good), @aboard(good) - (old self).aboard(good))
  }

  if @cargo.take() is some(cargo) {
    // Having come all this way, a merchant takes a heavy loss before hawking the rest next door.
    sold = market.sell(cargo.good, cargo.lots, cargo.good.worth * 4 / 10).lots
    if sold < cargo.lots {
      @cargo = Consignment { good: cargo.good, lots: cargo.lots - sold }
      return neighbor(market.place, edit rng)
    }
  }

  plan = best_speculation(market, news, edit rng) else return neighbor(market.place, edit rng)
  ceiling = max(1, plan.rumored_price * 8 / 10)
  deal = market.buy(plan.good, plan.stake.lots, ceiling, plan.stake.crowns)
  if deal.lots > 0 { @cargo = Consignment { good: deal.good, lots: deal.lots } }
  plan.to
}

fn best_speculation(market: Market, news: News, edit rng: random.Rng) -> Speculation? {
  var best: Speculation? = none, best_appeal = 0
  for to in Port.all {
    if to == market.place { continue }

    report = news.reports.get(to) else continue
    for good in Good.all {
      stake: Stake = if report.shortage == good { :bold } else { :prudent }
      profit = hoped_profit(market.price(good), report.price(good), stake)
      hunch = rng.between(60, 140)
      appeal = profit * hunch / (sailing_days(market.place, to) + 4)
      if appeal > best_appeal {
        best = Speculation { good, to, rumored_price: report.price(good), stake }
        best_appeal = appeal
      }
    }
  }

  best
}

// A merchant allows for moving both prices with its own cargo, but not for anyone else's.
fn hoped_profit(here: Price, there: Price, stake: Stake) -> Int {
  min(stake.lots, stake.crowns / here) * (there * 8 / 10 - here * 12 / 10)
}

fn neighbor(here: Port, edit rng: random.Rng) -> Port {
  nearest = Port.all.filter(it => it != here).sorted_by(it => sailing_days(here, it))
  nearest[rng.below(4)]
}
