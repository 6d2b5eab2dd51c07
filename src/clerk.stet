// What the clerk expects of prices. He has only the price book to go by.
import ./atlas { Good, Port }
import ./calendar { Day }
import ./market { Price }
import ./price_book { PriceBook }

pub const days_to_fade = 30

// One good's price in one port, which was `latest` on that day, and has been fading since.
pub data Trend { usual: Price, latest: Price, day: Day }

pub fn Trend.new(book: PriceBook, place: Port, good: Good) -> Trend {
  claim result.outline() == outline_in(book, place, good)

  report = book.latest(place)
  Trend { usual: book.usual(place, good), latest: report.price(good), day: report.day }
}

pub fn Trend.expected(self, day: Day) -> Price {
  require day >= @day

  claim result == @outline().price_on(day)

  // He never expects more of a swing than was last seen, and none once that's 30 days old.
  claim min(@usual, @latest) <= result <= max(@usual, @latest)
  claim if day == @day { result == @latest }
  claim if day >= @day + 30 { result == @usual }

  days_left = max(days_to_fade - (day - @day), 0)
  @usual + (@latest - @usual) * days_left / days_to_fade
}

// A Trend, as the claims work it out from the book.
pub spec data Outline { usual: Int, latest: Int, day: Int }

pub spec fn Trend.outline(self) -> Outline { Outline { usual: @usual, latest: @latest, day: @day } }

pub spec fn outline_in(book: PriceBook, place: Port, good: Good) -> Outline {
  report = book.reports(place).last() else return Outline { usual: 0, latest: 0, day: 0 }
  Outline {
    usual: book.middle_price(place, good),
    latest: report.prices[Int(good)],
    day: report.day,
  }
}

pub spec fn Outline.price_on(self, day: Int) -> Int {
  opaque
  age = day - @day
  if age >= 30 { return @usual }
  if @latest >= @usual {
    @usual + (@latest - @usual) * (30 - age) / 30
  } else {
    @usual - (@usual - @latest) * (30 - age) / 30
  }
}

test Trend.expected {
  Trend { usual: 100, latest: 200, day: 5 }, 5   => 200
  Trend { usual: 100, latest: 200, day: 5 }, 6   => 196
  Trend { usual: 200, latest: 100, day: 5 }, 6   => 104
  Trend { usual: 100, latest: 200, day: 5 }, 34  => 103
  Trend { usual: 100, latest: 200, day: 5 }, 35  => 100
  Trend { usual: 100, latest: 200, day: 5 }, 999 => 100
  Trend { usual: 113, latest: 94, day: 40 }, 63  => 109
}
