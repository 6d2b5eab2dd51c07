// Shows what the clerk has worked out. Each figure comes with the real reports that he went by.
import ./account { Account, lots_in }
import ./atlas { Good, Port, Ship }
import ./bank
import ./calendar { Day, date }
import ./estimates { Estimate }
import ./house { Berth }
import ./logbook
import ./price_book { PriceBook }
import ./ventures

pub fn estimate(book: PriceBook, reckoned: Estimate) -> Text {
  account = reckoned.voyage.account
  var lines: List<Text> = [
    "The clerk's estimate of the {account.ship.title}'s voyage, in fair winds:",
  ]
  for entry in account.entries {
    heading = logbook.dateline(entry)
    if entry.deed is :traded(side, deal, stop) {
      lines.push("{heading}Going by {book.latest(entry.place).quote(deal.good).text()}.")
      lines.push("{heading}Would {side} {logbook.terms(side, deal, stop)}")
    }

    if entry.next != entry.place { lines.push("{heading}Would sail for {entry.next.title}.") }
  }

  lines.extend(logbook.ending(account, summary(account, reckoned.days, book.today)))
  lines.join("\n")
}

fn summary(account: Account, days: Int, today: Day) -> List<Text> {
  profit = account.profit(days)
  daily = profit.abs() / days
  var sentences: List<Text> = [
    "After {account.wages(days).with_commas()} in wages for {days.with_noun("day")}, "
      + "it would {outcome(profit)} ({daily.with_commas()} a day)",
  ]

  home_on = today + days
  if bank.days_late(home_on) > 0 {
    fees = bank.late_fees(home_on)
    sentences.push(
      "After {fees.with_commas()} in fees for {bank.days_late(home_on).with_noun("day")} late, "
        + "it would {outcome(profit - fees)}"
    )
  }

  sentences
}

fn outcome(profit: Int) -> Text {
  "{if profit >= 0 { "gain" } else { "lose" }} {profit.abs().with_commas()}"
}

pub fn best_cargoes(book: PriceBook, ship: Ship, berth: Berth, from: Port) -> Text {
  loading = date(ventures.loading_day(book, from))
  var lines: List<Text> = [
    "The clerk's best cargoes for the {ship.title} from {from.title}, loading on {loading}:",
  ]
  best = ventures.best(book, ship, from)
  for it in best {
    lines.push(
      "  {it.lots} {it.good} for {it.to.title}: cost {it.cost.with_commas()}, "
        + "gain {it.gain.with_commas()} in {it.days.with_noun("day")} "
        + "({it.daily_gain().with_commas()} a day)."
    )
    lines.push("    Going by {seen(book, from, it.good)}, and {seen(book, it.to, it.good)}.")
  }

  if best.is_empty() { lines.push("  None.") }

  // Once she's away, the house no longer knows what she has aboard.
  aboard = lots_in(berth.cargo)
  if berth.away is none and aboard > 0 {
    lines.push("She has {aboard.with_noun("lot")} aboard, but the clerk takes her to be empty.")
  }

  lines.join("\n")
}

fn seen(book: PriceBook, place: Port, good: Good) -> Text {
  book.latest(place).quote(good).sighting()
}
