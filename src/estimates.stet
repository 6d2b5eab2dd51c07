// The clerk's estimate of a voyage. He takes the same steps as a captain would, in markets that he
// makes up from the price book.
import ./account { Entry }
import ./atlas { Good, Port, home, sailing_days }
import ./calendar { Day }
import ./clerk { Outline, Trend }
import ./market { Market, Prices }
import ./news { Quote }
import ./orders { Choice, Instruction }
import ./price_book { PriceBook }
import ./voyage { Voyage, has_arrived }

// Every price in the voyage's account is one that he expects, and none was seen.
pub data Estimate { voyage: Voyage, days: Int } where days >= 1

// The book's trends, except where the voyage has moved a price.
type Outlook = Map<(Port, Good), Trend>

// The ship is sent today, and has fair winds.
pub fn work_through(book: PriceBook, take voyage: Voyage) -> Estimate {
  require voyage.account.entries.is_empty()

  // It's that voyage, carried out to its end, so all that's claimed of a Voyage holds for it.
  claim result.voyage.orders == (old voyage).orders and result.voyage.is_over()
  claim result.voyage.account.is_sequel_to((old voyage).account)

  claim result.days == 1 + fair_days(result.voyage.account.entries)
  claim are_as_expected(result.voyage.account.entries, result.voyage.orders, book)

  var outlook = opening_outlook(book), day: Day = book.today + 1
  while not voyage.is_over() {
    invariant voyage.orders == (old voyage).orders
    invariant voyage.account.is_sequel_to((old voyage).account)
    invariant day == book.today + 1 + fair_days(voyage.account.entries)
    invariant day >= book.today + 1 + sailing_days(home, voyage.bound_for)
    invariant is_outlook_after(outlook, voyage.account.entries, book)
    invariant are_as_expected(voyage.account.entries, voyage.orders, book)

    here = voyage.bound_for
    spec earlier = voyage.account.entries
    var market = Market.with_prices(here, expected_prices(outlook, here, day))
    weighed = if voyage.next_choice() is some(choice) {
      weigh(choice, book, outlook, day)
    } else {
      []
    }

    prove every quote in weighed { has_arrived(quote, here, day) } by {
      atlas.no_detour_is_shorter(quote.place, home, here)
    }

    voyage.take_step(edit market, day, weighed)
    spec entry = voyage.account.entries[earlier.size]
    prove voyage.account.entries == earlier + [entry]
    prove is_as_expected(entry, earlier, voyage.orders, book) by { cases entry.deed }

    if voyage.account.entries.last()?.deed is some(:traded(_, deal, _)) and deal.lots > 0 {
      edit trend = outlook[(here, deal.good)]
      trend = Trend { ..trend, latest: deal.price_after, day }
    }

    prove voyage.account.entries[..voyage.account.entries.size - 1] == earlier
    proof atlas.no_detour_is_shorter(home, here, voyage.bound_for)
    day += sailing_days(here, voyage.bound_for)
  }

  Estimate { voyage, days: day - book.today }
}

fn opening_outlook(book: PriceBook) -> Outlook {
  claim is_outlook_after(result, [], book)

  var outlook: Outlook = Map()
  for done, place in Port.all {
    invariant every it: Port, good: Good {
      Int(it) >= done or has_trend(outlook, it, good, [], book)
    }

    for at, good in Good.all {
      invariant every other: Port, it: Good {
        if Int(other) < done or (other == place and Int(it) < at) {
          has_trend(outlook, other, it, [], book)
        }
      }

      outlook[(place, good)] = Trend(book, place, good)
    }
  }

  outlook
}

fn expected_prices(outlook: Outlook, place: Port, day: Day) -> Prices {
  claim every good: Good {
    result[Int(good)] == outlook[(place, good)].outline().price_on(day)
  }

  var prices: Prices = [1; 6]
  for good in Good.all { prices[Int(good)] = outlook[(place, good)].expected(day) }
  prices
}

// Each has the price that he expects on that day, and the date of the report that he went by. So
// these mustn't be shown as a captain's quotes are.
fn weigh(choice: Choice, book: PriceBook, outlook: Outlook, day: Day) -> List<Quote> {
  claim result.size == choice.ports.size
  claim every at, quote in result {
    quote.place == choice.ports[at]
      and quote.price == outlook[(quote.place, choice.good)].outline().price_on(day)
      and has_arrived(quote, home, book.today)
  }

  choice.ports.map(place => Quote {
    good: choice.good,
    price: outlook[(place, choice.good)].expected(day),
    place,
    day: book.latest(place).day,
  })
}

// The rest of this file says, for the claims above, what the clerk should expect at each step.

spec fn fair_days(entries: [Entry]) -> Int { entries.sum(it => sailing_days(it.place, it.next)) }

// The book's latest price gives way to the one that the voyage's last trade of any lots left there.
spec fn outline_after(entries: [Entry], place: Port, good: Good, book: PriceBook) -> Outline {
  last = entries.last() else return clerk.outline_in(book, place, good)
  before = outline_after(entries[..entries.size - 1], place, good, book)
  :traded(_, deal, _) = last.deed else return before
  if last.place != place or deal.good != good or deal.lots == 0 { return before }
  Outline { usual: before.usual, latest: deal.price_after, day: last.day }
}

spec fn has_trend(
  outlook: Outlook,
  place: Port,
  good: Good,
  entries: [Entry],
  book: PriceBook,
) -> Bool {
  outlook.get((place, good)) is some(trend)
    and trend.outline() == outline_after(entries, place, good, book)
}

spec fn is_outlook_after(outlook: Outlook, entries: [Entry], book: PriceBook) -> Bool {
  every place: Port, good: Good { has_trend(outlook, place, good, entries, book) }
}

spec fn are_as_expected(entries: [Entry], orders: [Instruction], book: PriceBook) -> Bool {
  last = entries.last() else return true
  earlier = entries[..entries.size - 1]
  are_as_expected(earlier, orders, book) and is_as_expected(last, earlier, orders, book)
}

// It has the day that fair winds would bring. A trade begins at the price that he expects that day,
// and each lot moves it. A choice weighs that day's expected price in every port that it names.
spec fn is_as_expected(
  entry: Entry,
  earlier: [Entry],
  orders: [Instruction],
  book: PriceBook,
) -> Bool {
  if entry.day != book.today + 1 + fair_days(earlier) { return false }
  match entry.deed {
    :sailed => true
    :traded(side, deal, _) => {
      price = outline_after(earlier, entry.place, deal.good, book).price_on(entry.day)
      deal.price_before == price and match side {
        :buy => deal.price_after == market.risen(price, deal.lots)
          and deal.crowns == market.cost(price, deal.lots)
        :sell => deal.price_after == market.fallen(price, deal.lots)
          and deal.crowns == market.proceeds(price, deal.lots)
      }
    }
    :chose(weighed) => {
      orders.get(entry.step.line) is some(:choose(choice))
        and weighed.size == choice.ports.size
        and every at, quote in weighed {
          quote.place == choice.ports[at]
            and quote.price
              == outline_after(earlier, quote.place, choice.good, book).price_on(entry.day)
        }
    }
  }
}
