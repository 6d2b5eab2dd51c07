// The prices that the counting house has had from each port since New Year. No ship carries them
// away as news.
import ./atlas { Good, Port, home }
import ./calendar { Day }
import ./market { Price }
import ./news { News, Report }

// A page has one port's reports, oldest first. Their shipping lists aren't copied in.
pub type PriceBook { pub readonly today: Day, pages: Map<Port, List<Report>> }

pub fn PriceBook.new() -> PriceBook {
  PriceBook { today: 0, pages: Map.of(Port.all, place => (place, List<Report>())) }
}

// Takes in the house's news at the end of a day.
pub fn PriceBook.update(edit self, news: News) {
  require news.place == home and news.day >= @today

  @today = news.day
  for place, report in news.reports {
    edit page = @pages[place]
    if page.last() is some(latest) and latest.day >= report.day { continue }
    page.push(Report { ..report, cleared: [] })
  }
}

pub fn PriceBook.page(self, place: Port) -> [Report] {
  page = @pages[place]
  if page.is_empty() {
    panic("the packets bring word of every port before the game opens")
  }

  page
}

pub fn PriceBook.latest(self, place: Port) -> read Report {
  page = @page(place)
  page[page.size - 1]
}

// The middle one of all the port's reports, or the lower of the middle two.
pub fn PriceBook.usual(self, place: Port, good: Good) -> Price {
  prices = @page(place).map(report => report.price(good)).sorted()
  prices[(prices.size - 1) / 2]
}
