import ./advice
import ./calendar { date }
import ./game { Game, world_of }
import ./helpers { game_after, one_line, play }
import ./house { Berth }
import ./news { Report }

test "the five best cargoes come with the reports that they rest on, even while she's away" {
  var played = Game(15)
  listed = """
    The clerk's best cargoes for the Wren from Aldermouth, loading on 2 Mar:
      16 wool for Ilvane: cost 2,656, gain 456 in 4 days (114 a day).
        Going by 148 at Aldermouth on 1 Mar, and 216 at Ilvane on 11 Feb.
      21 wool for Hespera: cost 3,591, gain 717 in 8 days (89 a day).
        Going by 148 at Aldermouth on 1 Mar, and 227 at Hespera on 15 Feb.
      14 wool for Brinewick: cost 2,296, gain 348 in 4 days (87 a day).
        Going by 148 at Aldermouth on 1 Mar, and 209 at Brinewick on 15 Feb.
      9 wine for Ilvane: cost 2,242, gain 197 in 4 days (49 a day).
        Going by 234 at Aldermouth on 1 Mar, and 242 at Ilvane on 11 Feb.
      14 wool for Eskholm: cost 2,296, gain 294 in 7 days (42 a day).
        Going by 148 at Aldermouth on 1 Mar, and 209 at Eskholm on 14 Feb.
    """

  expect played.respond("ventures wren") == listed
  _ = play(edit played, ["order wren buy 16 wool; sail ilvane", "send wren 3000"])
  expect played.respond("ventures wren") == listed
}

test "a cargo that's loaded abroad is priced for the day that she'd get there" {
  var played = Game(15)
  expect played.respond("ventures petrel lantry") == """
    The clerk's best cargoes for the Petrel from Lantry, loading on 10 Mar:
      35 wine for Eskholm: cost 6,160, gain 2,371 in 9 days (263 a day).
        Going by 147 at Lantry on 29 Jan, and 245 at Eskholm on 14 Feb.
      36 wine for Ilvane: cost 6,372, gain 2,533 in 12 days (211 a day).
        Going by 147 at Lantry on 29 Jan, and 242 at Ilvane on 11 Feb.
      27 wine for Aldermouth: cost 4,536, gain 1,292 in 8 days (161 a day).
        Going by 147 at Lantry on 29 Jan, and 234 at Aldermouth on 1 Mar.
      18 spice for Gullhallow: cost 5,049, gain 806 in 5 days (161 a day).
        Going by 255 at Lantry on 29 Jan, and 354 at Gullhallow on 3 Feb.
      16 wine for Fennick: cost 2,512, gain 382 in 5 days (76 a day).
        Going by 147 at Lantry on 29 Jan, and 208 at Fennick on 10 Feb.
    """
  expect played.respond("ventures marigold fennick").lines()[..2] == [
    "The clerk's best cargoes for the Marigold from Fennick, loading on 5 Mar:",
    "  15 spice for Aldermouth: cost 4,095, gain 567 in 3 days (189 a day).",
  ]
}

test "she takes no more than her hold" {
  var played = Game(2)
  _ = played.respond("wait 5")
  expect played.respond("ventures wren fennick").lines()[3..5] == [
    "  30 grain for Aldermouth: cost 3,228, gain 1,758 in 3 days (586 a day).",
    "    Going by 90 at Fennick on 25 Feb, and 224 at Aldermouth on 6 Mar.",
  ]
}

test "the clerk says that he takes her to be empty, if she's at the quay with cargo" {
  var played = game_after(15, [
    "order wren sail fen; buy grain",
    "send wren 3000",
    "order petrel buy 1 wool",
    "send petrel 500",
    "wait 1",
  ])

  expect played.respond("ventures petrel fennick")
    .ends_with(" on 14 Feb.\nShe has 1 lot aboard, but the clerk takes her to be empty.")

  _ = played.respond("wait 99")
  at_the_quay = played.respond("ventures wren")
  expect at_the_quay.lines()[1].starts_with("  23 wool for Brinewick")

  _ = play(edit played, ["order wren sail cor", "send wren 0"])
  expect at_the_quay
    == played.respond("ventures wren")
      + "\nShe has 30 lots aboard, but the clerk takes her to be empty."
}

test paying_load {
  50, 52, 30 => Load { lots: 0, cost: 0, proceeds: 0 }
  50, 53, 30 => Load { lots: 1, cost: 51, proceeds: 52 }
  50, 99, 2  => Load { lots: 2, cost: 103, proceeds: 195 }
  1, 1, 30   => Load { lots: 0, cost: 0, proceeds: 0 }
}

// In each port, every good costs what's given for that port, or else 50.
fn book_with(prices: [(Port, Price)]) -> PriceBook {
  price_book.book_of(
    Port.all.map(place => (place, prices.first_where(it => it.0 == place)?.1 else 50))
  )
}

// Corvessa, Dunmarrow and Fennick are all three days from home, which costs the Wren 54 in wages.
test "a cargo that doesn't pay more than its wages isn't listed" {
  expect paying_load(50, 65, 30) == Load { lots: 7, cost: 378, proceeds: 427 }
  expect advice.best_cargoes(book_with([(:corvessa, 65)]), :wren, Berth {}, home).lines()[1..]
    == ["  None."]

  // Ilvane is four days away, so 72 crowns would just pay them.
  expect paying_load(50, 68, 30) == Load { lots: 8, cost: 436, proceeds: 508 }
  expect best(book_with([(:ilvane, 68)]), :wren, home).is_empty()
  expect best(book_with([(:corvessa, 66)]), :wren, home).map(it => (it.gain, it.daily_gain()))
    == List.filled(5, (2, 0))
}

test "her cargo is remarked on even when there's nothing to list" {
  laden = Berth { cargo: [2, 0, 0, 0, 0, 3] }
  expect advice.best_cargoes(book_with([]), :wren, laden, home).lines()[1..]
    == ["  None.", "She has 5 lots aboard, but the clerk takes her to be empty."]
}

test "a tie goes to the port that's first in the alphabet, and then to the first good" {
  listed = best(book_with([(:fennick, 90), (:dunmarrow, 90)]), :wren, home)
  expect listed.all(it => it.to == :dunmarrow) and listed.map(it => it.good) == Good.all[..5]
  expect Port.all.map(it => it.title).is_sorted()
}

// The list as it would be worked out by hand, trying every size of cargo.
fn by_hand(heard: [Report], today: Day, ship: Ship, from: Port) -> Text {
  loading = today + 1 + sailing_days(home, from)
  var found = List<(Int, Text, Int, Text)>()
  for to in Port.all.filter(it => it != from) {
    days = sailing_days(from, to)
    for at, good in Good.all {
      var here = clerk.guess(heard, from, good, loading)
      var there = clerk.guess(heard, to, good, loading + days)
      var cargoes: List<(Int, Int, Int)> = [(0, 0, 0)]
      for lots in 1..=ship.hold {
        here += 1 + here / 120
        there -= 1 + there / 121
        (_, cost, margin) = cargoes[lots - 1]
        cargoes.push((lots, cost + here, margin + there - here))
      }

      (lots, cost, margin) = cargoes.sorted_by(it => (-it.2, it.0))[0]
      gain = margin - days * [36, 26, 18][Int(ship)]
      if gain <= 0 { continue }

      sources = [from, to].map(place => {
        report = clerk.latest_of(heard, place)
        "{report.price(good)} at {place.title} on {date(report.day)}"
      })

      text = "  {lots} {good} for {to.title}: cost {cost.with_commas()}, gain {gain.with_commas()} "
        + "in {days} days ({(gain / days).with_commas()} a day).\n"
        + "    Going by {sources.join(", and ")}."
      found.push((-(gain / days), to.title, at, text))
    }
  }

  listed = found.sorted().first_items(5).map(it => it.3).join("\n")
  "The clerk's best cargoes for the {ship.title} from {from.title}, loading on {date(loading)}:\n"
    + if found.is_empty() { "  None." } else { listed }
}

type Days = Int where 1 <= it <= 60

test "the best cargoes are those that would be found by hand" (seed: u16, days: Days, ship: Ship) {
  set_time_limit(120s)
  var played = Game(seed)
  _ = played.respond("wait {days}")
  today = world_of(played).today
  heard = price_book.reports_heard(seed, today)
  for from in Port.all {
    expect played.respond("ventures {ship} {from}") == by_hand(heard, today, ship, from)
  }
}

type Purchase = Int where 1 <= it <= 20
type Purchases = List<(Good, Purchase)> where it.size <= 4

test "whatever the fleet shows aboard a ship at the quay, the clerk owns to leaving it out" (
  ship: Ship,
  from: Port,
  purchases: Purchases,
) {
  written = one_line(purchases.map(((good, lots)) => "buy {lots} {good}"))
  var played = game_after(1, ["order {ship} sail home; {written}", "send {ship} 9000", "wait 1"])

  lading = played.respond("fleet").cut_text("at the quay, with ").1?.cut('.').0 else ""
  aboard = lading.words().filter_map(word => word.to_int()).sum()
  remarks = Ship.all.map(it => played.respond("ventures {it} {from}").contains("aboard"))
  expect remarks == Ship.all.map(it => it == ship and not purchases.is_empty())
  at_the_quay = played.respond("ventures {ship} {from}")

  // Once she's sent, the house can't know what she has. His figures are the same.
  _ = play(edit played, ["again {ship}", "send {ship} 0"])
  away = played.respond("ventures {ship} {from}")
  expect not away.contains("aboard")
  expect at_the_quay
    == away
      + if aboard == 0 {
        ""
      } else {
        "\nShe has {aboard.with_noun("lot")} aboard, but the clerk takes her to be empty."
      }
}

test "the clerk still lists cargoes once no ship may leave" {
  var played = game_after(15, ["wait 243", "order wren sail jor", "send wren 0", "wait 1"])

  expect played.respond("ventures petrel")
    == by_hand(price_book.reports_heard(15, 303), 303, :petrel, home)
}
