// Shows the counting house's books.
import ./atlas { Good, Ship, home, sailing_days }
import ./bank
import ./calendar { Day, date }
import ./house { Berth, Departure, House }
import ./logbook
import ./news { Letter, News }
import ./orders { Instruction, fair_days_to_go }

pub fn draft(house: House, ship: Ship) -> Text {
  instructions = house.berth(ship).draft
  if instructions.is_empty() {
    return "Nothing is written for the {ship.title}'s next voyage. Instructions look like this:\n"
      + orders.forms
  }

  "To {ship.captain} of the {ship.title}, for the next voyage:\n{orders.listing(instructions)}"
    + remarks_on_fallbacks(instructions)
}

fn remarks_on_fallbacks(instructions: [Instruction]) -> Text {
  var lines = ""
  for index, instruction in instructions {
    if instruction is :trade(trade) and trade.lacks_limit_before_fallback() {
      lines.add(
        "\nLine {index + 1} has no limit before an \"else\", "
          + "so he'll take any price there rather than fall back."
      )
    }
  }

  lines
}

// A ship that's away is known only by her captain's letters.
pub fn fleet(house: House, news: News) -> Text {
  Ship.all
    .map(ship => {
      berth = house.berth(ship)
      heading = "The {ship.title} (holds {ship.hold} lots, wages {ship.wages} a day)"
      if berth.away is some(departure) {
        "{heading} {whereabouts(ship, departure, news)}"
      } else {
        "{heading} is at the quay, {lading(berth)}."
      }
    })
    .join("\n\n")
}

fn whereabouts(ship: Ship, departure: Departure, news: News) -> Text {
  sent = "was sent on {date(departure.day)} with {departure.purse.with_noun("crown")}, to:"
  word = if latest_letter(ship, departure, news) is some(letter) {
    logbook.letter(ship, letter)
  } else {
    "{ship.captain} begins in the morning."
  }

  "{sent}\n{orders.listing(departure.instructions)}\n{word}"
}

// The house may still hold a letter from an earlier voyage, which says nothing of this one.
fn latest_letter(ship: Ship, departure: Departure, news: News) -> read Letter? {
  letter = try news.letters.get(ship)
  if letter.day > departure.day { letter } else { none }
}

fn lading(berth: Berth) -> Text {
  aboard = Good.all.filter(good => berth.cargo[Int(good)] > 0)
  if aboard.is_empty() { return "empty" }
  "with {aboard.map(good => "{berth.cargo[Int(good)]} {good}").join(", ")}"
}

pub fn due(house: House, news: News) -> Text {
  Ship.all
    .map(ship => {
      if house.berth(ship).away is some(departure) {
        "The {ship.title} {homecoming(day_due(ship, departure, news), news.day)}"
      } else {
        "The {ship.title} is at the quay."
      }
    })
    .join("\n")
}

// This counts from the last sailing that the house has had word of. She may have sailed on since,
// but to count from there would tell of another port before a ship had brought the news.
pub fn day_due(ship: Ship, departure: Departure, news: News) -> Day {
  spec word = news.letters.get(ship)
  claim if word is some(letter) and letter.day > departure.day {
    letter.entries.last() is some(sailing)
      and result
        == sailing.day
          + sailing_days(sailing.place, sailing.next)
          + fair_days_to_go(departure.instructions, sailing.step.line + 1, sailing.next)
  } else {
    result == departure.day + 1 + fair_days_to_go(departure.instructions, 0, home)
  }

  // She's never expected sooner than she could come straight home from where she last wrote.
  claim if word is some(letter)
      and letter.day > departure.day
      and letter.entries.last() is some(sailing) {
    result >= sailing.day + sailing_days(sailing.place, home)
  }

  written = departure.instructions
  letter = latest_letter(ship, departure, news)
    else return departure.day + 1 + orders.planned_days(written)
  sailing = letter.entries.last() else panic("a captain's letter ends with his sailing")

  // The last crossing home comes after all the lines that were written.
  rest = if sailing.step.line == written.size { [] } else { written[sailing.step.line + 1..] }
  proof atlas.no_detour_is_shorter(sailing.place, sailing.next, home)
  proof orders.lines_behind_her_do_not_count(
    written,
    min(sailing.step.line + 1, written.size),
    0,
    sailing.next,
  )
  sailing.day + sailing_days(sailing.place, sailing.next) + orders.planned_days(rest, sailing.next)
}

fn homecoming(day: Day, today: Day) -> Text {
  sentence = if day > today {
    "should be home on {date(day)}, in {(day - today).with_noun("day")}."
  } else {
    "should have been home on {date(day)}."
  }

  sentence + remark_if_late(day)
}

pub fn remark_if_late(day: Day) -> Str {
  if day > bank.due_day { " That's after the note falls due." } else { "" }
}
