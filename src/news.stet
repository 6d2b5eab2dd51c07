// What's known in a port, and the only way for it to get to another: a ship's passage.
import ./atlas { Good, Port, sailing_days }
import ./calendar { Day }
import ./market { Market, Price, Prices }

// A port's market as it closed on one day.
pub data Report { place: Port, day: Day, prices: Prices }

pub fn Report.price(self, good: Good) -> Price { @prices[Int(good)] }

// The latest word from each port that has reached `place` by `day`.
pub type News {
  pub readonly place: Port,
  pub readonly day: Day,
  pub readonly reports: Map<Port, Report> = Map(),
}
  // No news has traveled faster than a ship can sail.
  claim every source, report in @reports {
    report.place == source and report.day + sailing_days(source, @place) <= @day
  }

// A ship's crossing. Its mail is all that was known where it sailed from, and is sealed until it
// lands.
pub type Passage { mail: News, pub readonly to: Port, pub readonly due: Day }
  claim @due >= @mail.day + sailing_days(@mail.place, @to)

pub fn Passage.from(self) -> Port { @mail.place }

pub fn News.new(place: Port) -> News { News { place, day: 0 } }

pub fn News.pass_day(edit self) {
  claim @place == old @place and @day == old @day + 1 and identical(@reports, old @reports)

  @day += 1
}

pub fn News.post_report(edit self, market: Market) {
  require market.place == @place

  claim @place == old @place and @day == old @day
  claim @reports.get(@place) is some(own) and own.day == @day and own.prices == market.prices
  claim every other: Port {
    other == @place or @reports.get(other) == (old @reports).get(other)
  }

  @reports[@place] = Report { place: @place, day: @day, prices: market.prices }
}

pub fn News.send(self, to: Port, delay: Size) -> Passage {
  claim identical(result.mail, self) and result.to == to
  claim result.due == @day + sailing_days(@place, to) + delay

  Passage { mail: self, to, due: @day + sailing_days(@place, to) + delay }
}

pub fn News.receive(edit self, passage: Passage) {
  require passage.to == @place and passage.due <= @day

  claim @place == old @place and @day == old @day

  // Nothing is learned but what the ship brought, and the later of two reports is the one kept.
  claim every source: Port {
    @reports.get(source) == later((old @reports).get(source), passage.mail.reports.get(source))
  }

  for source, report in passage.mail.reports {
    proof atlas.no_detour_is_shorter(source, passage.mail.place, @place)
    if @reports.get(source) is some(known) and known.day >= report.day { continue }
    @reports[source] = report
  }
}

spec fn later(known: Report?, brought: Report?) -> Report? {
  held = known else return brought
  if brought is some(fresh) and fresh.day > held.day { brought } else { known }
}
