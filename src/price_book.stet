// The prices that the counting house has had from each port since New Year. No ship carries them
// away as news.
import ./atlas { Good, Port, home, sailing_days }
import ./calendar { Day }
import ./market { Price }
import ./news { News, Report }

// A page has one port's reports, oldest first. Their shipping lists aren't copied in.
pub type PriceBook { pub readonly today: Day, pages: Map<Port, List<Report>> }
  claim every place: Port { @pages.has(place) }

  // No report is in the book sooner than a ship could have brought it, or more than once.
  claim every place, page in @pages {
    every report in page {
      report.place == place and report.day + sailing_days(place, home) <= @today
    }
  }

  claim every _, page in @pages {
    every at in 1..page.size { page[at - 1].day < page[at].day }
  }

pub fn PriceBook.new() -> PriceBook {
  PriceBook { today: 0, pages: Map.of(Port.all, place => (place, List<Report>())) }
}

// Takes in the house's news at the end of a day.
pub fn PriceBook.update(edit self, news: News) {
  require news.place == home and news.day >= @today

  // Each page keeps what it had, and gains just the house's report, if that's a later one.
  claim @today == news.day
  claim every place: Port {
    @pages[place] == brought_up_to_date((old @pages)[place], news, place)
  }

  @today = news.day
  for place, report in news.reports {
    invariant every it: Port {
      was = (old @pages)[it]
      @pages.has(it)
        and @pages[it] == if _rest.has(it) { was } else { brought_up_to_date(was, news, it) }
    }

    edit page = @pages[place]
    if page.last() is some(latest) and latest.day >= report.day { continue }
    page.push(Report { ..report, cleared: [] })
  }
}

pub fn PriceBook.page(self, place: Port) -> [Report] {
  page = @pages[place]
  if page.is_empty() {
    panic("the packets bring word of every port before the game opens")
  }

  page
}

pub fn PriceBook.latest(self, place: Port) -> read Report {
  claim @reports(place).last() == result and result.place == place
  claim result.day + sailing_days(place, home) <= @today

  page = @page(place)
  page[page.size - 1]
}

// The middle one of all the port's reports, or the lower of the middle two.
pub fn PriceBook.usual(self, place: Port, good: Good) -> Price {
  claim result == @middle_price(place, good)

  // It was really reported. Fewer than half of the reports are below it, and at most half above.
  spec reported = @reports(place).map(report => report.prices[Int(good)])
  claim reported.has(result)
  claim 2 * reported.count(it => it < result) < reported.size
  claim 2 * reported.count(it => it > result) <= reported.size

  prices = @page(place).map(report => report.price(good)).sorted()
  proof splits_at(prices, (prices.size - 1) / 2)
  prices[(prices.size - 1) / 2]
}

// In a sorted list, only earlier prices can be lower, and only later ones higher.
proof fn splits_at(prices: [Price], at: Int) {
  require 0 <= at < prices.size and prices.is_sorted()

  claim prices.count(it => it < prices[at]) <= at
  claim prices.count(it => it > prices[at]) <= prices.size - 1 - at
}

pub spec fn PriceBook.reports(self, place: Port) -> [Report] { @pages[place] }

pub spec fn PriceBook.middle_price(self, place: Port, good: Good) -> Int {
  prices = @reports(place).map(report => report.prices[Int(good)]).sorted()
  prices.get((prices.size - 1) / 2) else 0
}

spec fn brought_up_to_date(page: [Report], news: News, place: Port) -> [Report] {
  report = news.reports.get(place) else return page
  if page.last() is some(latest) and latest.day >= report.day { return page }
  page + [Report { ..report, cleared: [] }]
}
