// Shows the prices, shortages and shipping lists that have reached the counting house. A captain's
// letters are shown by logbook.stet.
import unicode
import ./atlas { Good, Port, sailing_days }
import ./calendar { date }
import ./news { News, Report }
import ./price_book { PriceBook }
import ./tally { Tally }

const reports_shown = 10

pub fn price_table(news: News) -> Text {
  var heading: List<Text> = ["Port", "Sail", "Dated", "Age"]
  heading.extend(Good.all.map(good => "{good} "))

  var rows: List<List<Text>> = [heading]
  for place in Port.all {
    var row: List<Text> = [place.title, "{sailing_days(news.place, place)}"]
    if news.reports.get(place) is some(report) {
      row.extend([date(report.day), "{news.day - report.day}"])
      row.extend(marked_prices(report))
    } else {
      row.push("no word")
    }

    rows.push(row)
  }

  var alignments = List.filled(heading.size, unicode.Align.right)
  alignments[0] = :left
  key = "Crowns a lot. Sail and age are in days. ! is a shortage, and ~ a glut."
  unicode.format_table(rows, alignments) + key
}

pub fn price_history(book: PriceBook, place: Port) -> Text {
  page = book.page(place)
  var rows: List<List<Text>> = [["Dated"] + Good.all.map(good => "{good} ")]
  for report in reverse page.last_items(reports_shown) {
    rows.push([date(report.day)] + marked_prices(report))
  }

  rows.push(["Usual"] + Good.all.map(good => "{book.usual(place, good)} "))

  alignments = List.filled(rows[0].size, unicode.Align.right)
  "Prices at {place.title}, from {page.size.with_noun("report")} since {date(page[0].day)}:\n"
    + unicode.format_table(rows, alignments).trim_suffix("\n")
}

fn marked_prices(report: Report) -> List<Text> {
  Good.all.map(good => "{report.price(good)}{mark(report, good)}")
}

fn mark(report: Report, good: Good) -> Text {
  if report.shortage == good { "!" } else if report.is_glutted(good) { "~" } else { " " }
}

// Every shortage and glut that the latest reports tell of.
pub fn rumors(news: News, tally: Tally) -> Text {
  var lines = List<Text>()
  reports = news.reports.values().sorted_by(report => -report.day)
  for report in reports {
    if report.shortage is some(good) { lines.extend(shortage_lines(news, tally, report, good)) }
  }

  for report in reports {
    for good in Good.all.filter(it => report.is_glutted(it)) {
      lines.push("Glut: {report.quote(good).text()}.")
    }
  }

  if lines.is_empty() { "There's no word of any shortage or glut." } else { lines.join("\n") }
}

fn shortage_lines(news: News, tally: Tally, report: Report, good: Good) -> List<Text> {
  title = if good == :grain { "FAMINE" } else { "SHORTAGE" }
  days = news.day - report.day
  age = if days == 0 { "" } else { " The news is {days.with_noun("day")} old." }
  var lines: List<Text> = ["{title}: {report.quote(good).text()}.{age}"]

  rush = tally.bound_for(report.place, good)
  if not rush.is_empty() {
    lots = rush.sum(clearance => clearance.lots).with_noun("lot")
    lines.push("  Known to have sailed for it: {rush.size.with_noun("ship")} with {lots}.")
  }

  lines
}

pub fn shipping_list(news: News, place: Port) -> Text {
  report = news.reports.get(place) else return "There's no word from {place.title}."
  var lines: List<Text> = ["Cargoes lately cleared from {place.title}, as of {date(report.day)}:"]
  for it in report.cleared {
    lines.push("  {date(it.day)}: {it.ship} for {it.to.title}, with {it.lots} {it.good}")
  }

  if report.cleared.is_empty() { lines.push("  None.") }
  lines.join("\n")
}

// What a day's mail has changed about the shortages.
pub data Headlines { lines: List<Text> = [], has_new_shortage: Bool = false }

pub fn headlines(before: News, after: News, tally: Tally) -> Headlines {
  var found = Headlines {}
  for place, report in after.reports {
    was_short_of = before.reports.get(place)?.shortage
    if was_short_of == report.shortage { continue }

    if was_short_of is some(good) { found.lines.push(relief(report, good)) }
    if report.shortage is some(good) {
      found.lines.extend(shortage_lines(after, tally, report, good))
      found.has_new_shortage = true
    }
  }

  found
}

fn relief(report: Report, good: Good) -> Text {
  outcome = if report.is_glutted(good) { "has turned to a glut" } else { "is over" }
  "The shortage {outcome}: {report.quote(good).text()}."
}

// Names the other ports of which there's later word than there was.
pub fn fresh_prices(before: News, after: News) -> Text {
  fresh = Port.all.filter(place => {
    place != after.place and after.reports.get(place) != before.reports.get(place)
  })

  if fresh.is_empty() { return "No fresh prices have come in." }
  if fresh.size > 5 { return "Fresh prices from {fresh.size} ports." }
  "Fresh prices from {fresh.map(place => place.title).join(", ")}."
}
