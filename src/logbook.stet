// Shows a captain's account. Each line that has a price begins with its date and its port.
import unicode
import ./account { Account, Entry, Stop }
import ./atlas { Good, Ship }
import ./calendar { date }
import ./house { Settlement }
import ./market { Deal }
import ./news { Letter }
import ./orders { Side }

pub fn settlement(voyage: Settlement) -> Text {
  account = voyage.account
  days = voyage.days.with_noun("day")
  wages = account.wages(voyage.days).with_commas()
  profit = account.profit(voyage.days)
  outcome = if profit >= 0 { "gained" } else { "lost" }
  crowns = profit.abs().with_noun("crown")

  var lines: List<Text> = ["{account.ship.captain}'s account of the {account.ship.title}'s voyage:"]
  lines.extend(entries(account.entries))
  lines.extend(ending(account, [
    "After {wages} in wages for {days}, the voyage {outcome} {crowns}",
  ]))
  lines.join("\n")
}

// The totals of an account, and then the sentences that sum it up.
pub fn ending(account: Account, summary: [Text]) -> List<Text> {
  aside = if account.cargo == account.cargo_out { "" } else { ", cargo aside" }
  totals = reconciliation(account).lines().map(line => "  {line}")
  [""] + totals + [""] + summary.map(sentence => "  {sentence}{aside}.")
}

pub fn letter(ship: Ship, letter: Letter) -> Text {
  "{ship.captain} of the {ship.title} writes:\n{entries(letter.entries).join("\n")}"
}

fn entries(log: [Entry]) -> List<Text> {
  var lines = List<Text>()
  for entry in log {
    heading = dateline(entry)
    for sentence in sentences(entry) { lines.push(heading + sentence) }
  }

  lines
}

pub fn dateline(entry: Entry) -> Text {
  "  {date(entry.day).pad_start(6)}  {entry.place.title.pad_end(10)}  "
}

fn sentences(entry: Entry) -> List<Text> {
  is_staying = entry.next == entry.place
  match entry.deed {
    :sailed => if is_staying { [] } else { ["Sailed for {entry.next.title}."] }
    :traded(side, deal, stop) => {
      var said: List<Text> = [trade(side, deal, stop)]
      if not is_staying { said.push("Fell back on {entry.next.title}.") }
      said
    }
    :chose(weighed) => {
      var said = weighed.map(quote => "Had word of {quote.text()}.")
      if weighed.is_empty() { said.push("Had no word of any of those ports.") }
      said.push(if is_staying { "Chose to stay." } else { "Chose {entry.next.title}, and sailed." })
      said
    }
  }
}

fn trade(side: Side, deal: Deal, stop: Stop) -> Text {
  "{if side == :buy { "Bought" } else { "Sold" }} {terms(side, deal, stop)}"
}

// What's said of a trade, after its verb.
pub fn terms(side: Side, deal: Deal, stop: Stop) -> Text {
  what = if deal.lots == 0 {
    "no {deal.good} (price {deal.price_before})."
  } else {
    "{deal.lots} {deal.good} for {deal.crowns.with_commas()} "
      + "(price {deal.price_before} to {deal.price_after})."
  }

  what + match stop {
    :finished if deal.lots > 0 => ""
    :finished => if side == :buy { " Hold full." } else { " None aboard." }
    :price => if side == :buy { " Too dear." } else { " Too cheap." }
    :purse => " Purse spent."
    :hold => " Hold full."
  }
}

fn reconciliation(account: Account) -> Text {
  var rows: List<List<Text>> = [["", "Sailed with", "Got", "Gave", "Came home with"]]
  rows.push(
    row("crowns", account.cash_out, account.crowns(:sell), account.crowns(:buy), account.cash)
  )
  for good in Good.all {
    went_out = account.cargo_out[Int(good)]
    bought = account.lots(:buy, good)
    if went_out + bought > 0 {
      rows.push(row(good.name, went_out, bought, account.lots(:sell, good), account.aboard(good)))
    }
  }

  unicode.format_table(rows, [:left, :right, :right, :right, :right])
}

fn row(title: Str, went_out: Int, gained: Int, given: Int, came_home: Int) -> List<Text> {
  [
    title,
    went_out.with_commas(),
    "+{gained.with_commas()}",
    "-{given.with_commas()}",
    came_home.with_commas(),
  ]
}
