// One day in one port. A harbor can't see any other, so all that's done in it follows from its own
// market and from what the arriving ships bring.
import random
import ./account { Account }
import ./atlas { Good, Port, home, sailing_days }
import ./market { Deal, Market, Prices, is_felt, is_sale, sells_off }
import ./news { Clearance, News, Passage }
import ./rivals { Rival }
import ./voyage { Voyage }

const days_on_shipping_list = 12

pub type Business =
  | packet(round: List<Port>)  // Carries only mail, round and round the same ports.
  | rival(Rival)
  | ours(Voyage)

pub data Vessel { name: Text, business: Business, passage: Passage }

// What comes of a day in port: the ships that sail, and the accounts of voyages that have ended.
pub data Tide { sailed: List<Vessel> = [], accounts: List<Account> = [] }

// Each harbor has its own luck, so that nothing elsewhere can show in what it draws.
pub type Harbor {
  pub readonly news: News,
  market: Market,
  cleared: List<Clearance> = [],
  rng: random.Rng,
}
  claim @market.place == @news.place

pub fn Harbor.new(place: Port, seed: Int) -> Harbor {
  Harbor { news: News(place), market: Market(place), rng: random.stream(seed, Int(place)) }
}

// Lands the mail, and then lets each ship do its business, in the order that they sailed for here.
pub fn Harbor.run_day(edit self, take arrivals: List<Vessel>) -> Tide {
  claim @news.place == old @news.place and @news.day == old @news.day + 1

  // The day's report has the prices at which the market closed.
  claim @news.reports.get(@news.place) is some(own)
    and own.day == @news.day
    and own.prices == @market.prices

  // If the day's ships leave more of a good than they take away, whoever's they are, it closes
  // below its morning price, by a crown or more for each lot.
  spec morning = (old self).next_morning_prices()
  claim every good: Good {
    landed = lots_among(old arrivals, good) - result.lots(good)
    if landed > 0 { @market.price(good) <= morning[Int(good)] - landed }
  }

  // If they take away more than they leave, it closes above its morning price.
  claim every good: Good {
    if result.lots(good) > lots_among(old arrivals, good) {
      @market.price(good) > morning[Int(good)]
    }
  }

  // No ship is lost. Each one sails from here today, unless it's home from its voyage.
  claim result.sailed.size + result.accounts.size == (old arrivals).size
  claim result.accounts.is_empty() or @news.place == home
  claim every vessel in result.sailed { has_just_sailed(vessel.passage, @news) }

  @news.pass_day()
  @market.pass_day(edit @rng)
  for vessel in arrivals { @news.receive(vessel.passage) }

  var next_ports = List<Port?>()
  for at, edit vessel in arrivals {
    invariant every good: Good {
      is_felt(
        morning[Int(good)],
        @market.price(good),
        lots_among(arrivals, good) - lots_among(old arrivals, good),
      )
    }

    invariant next_ports.size == at
    invariant every done in 0..at {
      next_ports[done] is not none or (arrivals[done].business is :ours(_) and @news.place == home)
    }

    next_ports.push(@do_business(edit vessel))
  }

  // The mail is closed last, so that it tells of the day's trade.
  @cleared.retain(clearance => clearance.day + days_on_shipping_list > @news.day)
  @news.post_report(@market, @cleared)

  var tide = Tide {}
  spec traded = arrivals
  for index, vessel in take arrivals {
    invariant every good: Good { tide.lots(good) == lots_among(traded[..index], good) }

    invariant tide.sailed.size + tide.accounts.size == index

    if next_ports[index] is some(to) {
      tide.sailed.push(Vessel { ..vessel, passage: @news.send(to, weather_delay(edit @rng)) })
    } else if vessel.business is :ours(voyage) {
      tide.accounts.push(voyage.account)
    }
  }

  tide
}

// Returns the port that the ship will sail for, or none if its voyage is over.
fn Harbor.do_business(edit self, edit vessel: Vessel) -> Port? {
  claim @news.place == old @news.place and @news.day == old @news.day
  claim result is not none or (vessel.business is :ours(_) and @news.place == home)
  claim every good: Good {
    is_felt(
      (old @market).price(good),
      @market.price(good),
      aboard(vessel, good) - aboard(old vessel, good),
    )
  }

  // A captain deals in this harbor's own market, and goes by its own news and calendar.
  claim if (old vessel).business is :ours(earlier) {
    vessel.business is :ours(voyage)
      and voyage.records_call(earlier, old @market.prices, @market.prices, old @news)
  }

  // If he sails, he leaves a letter.
  claim if result is not none and (old vessel).business is :ours(earlier) {
    vessel.business is :ours(voyage) and has_written(voyage.account, earlier.account, @news)
  }

  match edit vessel.business {
    :packet(round) => next_call(round, @news.place)
    :ours(voyage) => {
      start = letter_start(voyage.account, @news.place)
      next = voyage.call_at(edit @market, @news)
      if next is not none {
        @news.post_letter(voyage.account.ship, voyage.account.entries[start..])
      }

      next
    }
    :rival(rival) => {
      to = rival.trade(edit @market, @news, edit @rng)
      if rival.cargo is some(cargo) {
        @cleared.push(Clearance {
          day: @news.day,
          ship: vessel.name,
          good: cargo.good,
          lots: cargo.lots,
          to,
        })
      }

      to
    }
  }
}

// Where in his account a captain who has just landed will begin his letter. At home he tells all
// that he has done since he last sailed from there, and anywhere else just that call.
fn letter_start(account: Account, place: Port) -> Size {
  if place != home { return account.entries.size }

  sailing = account.entries.find_last_where(entry => entry.place == home) else return 0
  sailing + 1
}

pub fn Harbor.auction(edit self, good: Good, lots: Size) -> Deal {
  claim identical(@news, old @news)
  claim result.good == good and sells_off(result, lots, (old self).prices()[Int(good)])
  claim is_sale(result, (old self).prices(), @prices())

  @market.sell(good, lots, 1)
}

fn next_call(round: [Port], here: Port) -> Port {
  at = round.find(here) else panic("a packet only calls at the ports on its round")
  round[(at + 1) % round.size]
}

table delay_for(roll: Int) -> Size {
  0..=13  => 0
  14..=18 => 1
  else    => atlas.longest_delay
}

fn weather_delay(edit rng: random.Rng) -> Size { delay_for(rng.below(20)) }

// The weather adds three days to a crossing at most.
spec fn has_just_sailed(passage: Passage, news: News) -> Bool {
  passage.from() == news.place
    and passage.sailed_on() == news.day
    and 0 <= passage.due - news.day - sailing_days(news.place, passage.to) <= 3
}

// Today's letter from here is the end of his account. At home it takes up just after his last entry
// there, and anywhere else, after what he had `on_landing`.
spec fn has_written(account: Account, on_landing: Account, news: News) -> Bool {
  letter = news.letters.get(account.ship) else return false
  start = account.entries.size - letter.entries.size
  if letter.place != news.place or letter.day != news.day { return false }
  if not (0 <= start <= on_landing.entries.size) or letter.entries != account.entries[start..] {
    return false
  }

  if news.place != home { return start == on_landing.entries.size }
  (start == 0 or on_landing.entries[start - 1].place == home)
    and every entry in on_landing.entries[start..] { entry.place != home }
}

pub spec fn Harbor.prices(self) -> Prices { @market.prices }

spec fn aboard(vessel: Vessel, good: Good) -> Int {
  match vessel.business {
    :packet(_) => 0
    :rival(rival) => rival.aboard(good)
    :ours(voyage) => voyage.account.aboard(good)
  }
}

spec fn lots_among(vessels: [Vessel], good: Good) -> Int { vessels.sum(it => aboard(it, good)) }

spec fn Tide.lots(self, good: Good) -> Int {
  lots_among(@sailed, good) + @accounts.sum(account => account.aboard(good))
}

// The prices that the next day will open with, before any ship has traded.
fn Harbor.next_morning_prices(self) -> Prices {
  var market = copy @market, rng = copy @rng
  market.pass_day(edit rng)
  market.prices
}
