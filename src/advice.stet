// Shows what the clerk has worked out. Each figure comes with the real reports that he went by.
import ./atlas { Good, Port, Ship }
import ./calendar { date }
import ./price_book { PriceBook }
import ./ventures

pub fn best_cargoes(book: PriceBook, ship: Ship, from: Port) -> Text {
  loading = date(ventures.loading_day(book, from))
  var lines: List<Text> = [
    "The clerk's best cargoes for the {ship.title} from {from.title}, loading on {loading}:",
  ]
  best = ventures.best(book, ship, from)
  for it in best {
    lines.push(
      "  {it.lots} {it.good} for {it.to.title}: cost {it.cost.with_commas()}, "
        + "gain {it.gain.with_commas()} in {it.days.with_noun("day")} "
        + "({it.daily_gain().with_commas()} a day)."
    )
    lines.push("    Going by {seen(book, from, it.good)}, and {seen(book, it.to, it.good)}.")
  }

  if best.is_empty() { lines.push("  None.") }
  lines.join("\n")
}

fn seen(book: PriceBook, place: Port, good: Good) -> Text {
  book.latest(place).quote(good).sighting()
}
