// Shows the news that has reached the counting house.
import unicode
import ./atlas { Good, Port }
import ./calendar { date }
import ./news { News }

pub fn price_table(news: News) -> Text {
  var heading: List<Text> = ["Port", "Dated", "Days old"]
  heading.extend(Good.all.map(good => "{good}"))

  var rows: List<List<Text>> = [heading]
  for place in Port.all {
    report = news.reports.get(place) else {
      rows.push([place.title, "no word"])
      continue
    }

    var row: List<Text> = [place.title, date(report.day), "{news.day - report.day}"]
    row.extend(Good.all.map(good => "{report.price(good)}"))
    rows.push(row)
  }

  var alignments = List.filled(heading.size, unicode.Align.right)
  alignments[0] = :left
  unicode.format_table(rows, alignments).trim_end()
}

// Names the other ports of which there's later word than there was.
pub fn fresh_prices(before: News, after: News) -> Text {
  fresh = Port.all.filter(place => {
    place != after.place and after.reports.get(place) != before.reports.get(place)
  })

  if fresh.is_empty() { return "No fresh prices have come in." }
  "Fresh prices from {fresh.map(place => place.title).join(", ")}."
}
