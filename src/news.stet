// What's known in a port, and the only way for it to get to another: a ship's passage.
import ./account { Entry }
import ./atlas { Good, Port, Ship, sailing_days }
import ./calendar { Day, date }
import ./market { Market, Price, Prices }

// A merchant's cargo, as the custom house saw it leave.
pub data Clearance { day: Day, ship: Text, good: Good, lots: Size, to: Port }

// A port's market as it closed on one day, and the cargoes that had lately left it.
pub data Report { place: Port, day: Day, prices: Prices, shortage: Good?, cleared: List<Clearance> }

pub fn Report.is_glutted(self, good: Good) -> Bool {
  @price(good) <= market.base_price(@place, good) * 2 / 3
}

pub fn Report.price(self, good: Good) -> Price { @prices[Int(good)] }

// A price that's shown away from its report takes its place and date with it.
pub data Quote { good: Good, price: Price, place: Port, day: Day }

pub fn Report.quote(self, good: Good) -> Quote {
  Quote { good, price: @price(good), place: @place, day: @day }
}

pub fn Quote.text(self) -> Text { "{@good} {@sighting()}" }
pub fn Quote.sighting(self) -> Text { "{@price} at {@place.title} on {date(@day)}" }

// A captain's word of what he did in one port. One from home also tells all since he last left it.
pub data Letter { place: Port, day: Day, entries: List<Entry> }

// The latest word from each port, and from each of the player's ships, that has reached `place` by
// `day`.
pub type News {
  pub readonly place: Port,
  pub readonly day: Day,
  pub readonly reports: Map<Port, Report> = Map(),
  pub readonly letters: Map<Ship, Letter> = Map(),
}
  // No news has traveled faster than a ship can sail.
  claim every source, report in @reports {
    report.place == source and report.day + sailing_days(source, @place) <= @day
  }

  claim every _, letter in @letters { letter.day + sailing_days(letter.place, @place) <= @day }

// A ship's crossing. Its mail is all that was known where it sailed from, and is sealed until it
// lands.
pub type Passage { mail: News, pub readonly to: Port, pub readonly due: Day }
  claim @due >= @mail.day + sailing_days(@mail.place, @to)

pub fn Passage.from(self) -> Port { @mail.place }
pub fn Passage.sailed_on(self) -> Day { @mail.day }

pub fn News.new(place: Port) -> News { News { place, day: 0 } }

// Her captain's latest letter, if he wrote it after that day. One from before she was sent says
// nothing of this voyage.
pub fn News.letter_after(self, ship: Ship, day: Day) -> read Letter? {
  letter = try @letters.get(ship)
  if letter.day > day { letter } else { none }
}

pub fn News.pass_day(edit self) {
  claim identical(self, News { ..old self, day: old @day + 1 })

  @day += 1
}

pub fn News.post_report(edit self, market: Market, cleared: [Clearance]) {
  require market.place == @place

  claim @place == old @place and @day == old @day
  claim @reports.get(@place) is some(own) and own.day == @day and own.prices == market.prices
  claim every other: Port {
    other == @place or @reports.get(other) == (old @reports).get(other)
  }

  @reports[@place] = Report {
    place: @place,
    day: @day,
    prices: market.prices,
    shortage: market.short_of(),
    cleared: copy cleared,
  }
}

pub fn News.post_letter(edit self, ship: Ship, entries: [Entry]) {
  claim identical(self, News { ..old self, letters: @letters })
  claim @letters.get(ship) is some(letter)
    and letter.place == @place
    and letter.day == @day
    and letter.entries == entries
  claim every other: Ship {
    other == ship or @letters.get(other) == (old @letters).get(other)
  }

  @letters[ship] = Letter { place: @place, day: @day, entries: copy entries }
}

pub fn News.send(self, to: Port, delay: Size) -> Passage {
  claim identical(result.mail, self) and result.to == to
  claim result.due == @day + sailing_days(@place, to) + delay

  Passage { mail: self, to, due: @day + sailing_days(@place, to) + delay }
}

pub fn News.receive(edit self, passage: Passage) {
  require passage.to == @place and passage.due <= @day

  claim @place == old @place and @day == old @day

  // Nothing is learned but what the ship brought, and the later of two reports is the one kept.
  claim every source: Port {
    @reports.get(source) == later((old @reports).get(source), passage.mail.reports.get(source))
  }

  claim every ship, letter in @letters {
    (old @letters).get(ship) == letter or passage.mail.letters.get(ship) == letter
  }

  // No letter is lost, except to one from the same captain that's at least as late.
  claim every ship, letter in old @letters { @has_letter_since(ship, letter.day) }
  claim every ship, letter in passage.mail.letters { @has_letter_since(ship, letter.day) }

  for ship, letter in passage.mail.letters {
    proof atlas.no_detour_is_shorter(letter.place, passage.mail.place, @place)
    if @letters.get(ship) is some(known) and known.day >= letter.day { continue }
    @letters[ship] = letter
  }

  for source, report in passage.mail.reports {
    proof atlas.no_detour_is_shorter(source, passage.mail.place, @place)
    if @reports.get(source) is some(known) and known.day >= report.day { continue }
    @reports[source] = report
  }
}

spec fn later(known: Report?, brought: Report?) -> Report? {
  held = known else return brought
  if brought is some(fresh) and fresh.day > held.day { brought } else { known }
}

spec fn News.has_letter_since(self, ship: Ship, day: Day) -> Bool {
  @letters.get(ship) is some(letter) and letter.day >= day
}
