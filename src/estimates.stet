// The clerk's estimate of a voyage. He takes the same steps as a captain would, in markets that he
// makes up from the price book.
import ./account { Account }
import ./atlas { Good, Port, sailing_days }
import ./calendar { Day }
import ./clerk { Trend }
import ./market { Market, Prices }
import ./news { Quote }
import ./orders { Choice }
import ./price_book { PriceBook }
import ./voyage { Voyage }

// Every price in the voyage's account is one that he expects, and none was seen.
pub data Estimate { voyage: Voyage, days: Int } where days >= 1

pub fn Estimate.wages(self) -> Int { @days * @voyage.account.ship.wages }
pub fn Estimate.profit(self) -> Int { @voyage.account.cash - @voyage.account.cash_out - @wages() }

// The book's trends, except where the voyage has moved a price.
type Outlook = Map<(Port, Good), Trend>

// The ship is sent today, and has fair winds.
pub fn work_through(book: PriceBook, take voyage: Voyage) -> Estimate {
  var outlook = opening_outlook(book), day: Day = book.today + 1
  while not voyage.is_over() {
    here = voyage.bound_for
    var market = Market.with_prices(here, expected_prices(outlook, here, day))
    weighed = if voyage.next_choice() is some(choice) {
      weigh(choice, book, outlook, day)
    } else {
      []
    }

    voyage.take_step(edit market, day, weighed)

    if voyage.account.entries.last()?.deed is some(:traded(_, deal, _)) and deal.lots > 0 {
      edit trend = outlook[(here, deal.good)]
      trend = Trend { ..trend, latest: deal.price_after, day }
    }

    day += sailing_days(here, voyage.bound_for)
  }

  Estimate { voyage, days: day - book.today }
}

fn opening_outlook(book: PriceBook) -> Outlook {
  var outlook: Outlook = Map()
  for place in Port.all {
    for good in Good.all { outlook[(place, good)] = Trend(book, place, good) }
  }

  outlook
}

fn expected_prices(outlook: Outlook, place: Port, day: Day) -> Prices {
  var prices: Prices = [1; 6]
  for good in Good.all { prices[Int(good)] = outlook[(place, good)].expected(day) }
  prices
}

// Each has the price that he expects on that day, and the date of the report that he went by. So
// these mustn't be shown as a captain's quotes are.
fn weigh(choice: Choice, book: PriceBook, outlook: Outlook, day: Day) -> List<Quote> {
  choice.ports.map(place => Quote {
    good: choice.good,
    price: outlook[(place, choice.good)].expected(day),
    place,
    day: book.latest(place).day,
  })
}
