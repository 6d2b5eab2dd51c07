// What the clerk expects of prices. He has only the price book to go by.
import ./atlas { Good, Port }
import ./calendar { Day }
import ./market { Price }
import ./price_book { PriceBook }

pub const days_to_fade = 30

// One good's price in one port, which was `latest` on that day, and has been fading since.
pub data Trend { usual: Price, latest: Price, day: Day }

pub fn Trend.new(book: PriceBook, place: Port, good: Good) -> Trend {
  report = book.latest(place)
  Trend { usual: book.usual(place, good), latest: report.price(good), day: report.day }
}

pub fn Trend.expected(self, day: Day) -> Price {
  require day >= @day

  days_left = max(days_to_fade - (day - @day), 0)
  @usual + (@latest - @usual) * days_left / days_to_fade
}

test Trend.expected {
  Trend { usual: 100, latest: 200, day: 5 }, 5   => 200
  Trend { usual: 100, latest: 200, day: 5 }, 6   => 196
  Trend { usual: 200, latest: 100, day: 5 }, 6   => 104
  Trend { usual: 100, latest: 200, day: 5 }, 34  => 103
  Trend { usual: 100, latest: 200, day: 5 }, 35  => 100
  Trend { usual: 100, latest: 200, day: 5 }, 999 => 100
  Trend { usual: 113, latest: 94, day: 40 }, 63  => 109
}
