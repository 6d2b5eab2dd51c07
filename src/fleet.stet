// Shows what the house knows of its ships: their instructions, where they are and when they're due.
import ./atlas { Good, Ship }
import ./calendar { Day, date }
import ./house { Berth, Departure, House }
import ./lateness
import ./logbook
import ./news { News }
import ./orders { Instruction }
import ./schedule

pub fn draft(house: House, ship: Ship) -> Text {
  instructions = house.berth(ship).draft
  if instructions.is_empty() {
    return "Nothing is written for the {ship.title}'s next voyage. Instructions look like this:\n"
      + orders.forms
  }

  "To {ship.captain} of the {ship.title}, for the next voyage:\n{orders.listing(instructions)}"
    + remarks_on_fallbacks(instructions)
}

fn remarks_on_fallbacks(instructions: [Instruction]) -> Text {
  var lines = ""
  for index, instruction in instructions {
    if instruction is :trade(trade) and trade.lacks_limit_before_fallback() {
      lines.add(
        "\nLine {index + 1} has no limit before an \"else\", "
          + "so he'll take any price there rather than fall back."
      )
    }
  }

  lines
}

// A ship that's away is known only by her captain's letters.
pub fn overview(house: House, news: News) -> Text {
  Ship.all
    .map(ship => {
      berth = house.berth(ship)
      heading = "The {ship.title} (holds {ship.hold} lots, wages {ship.wages} a day)"
      if berth.away is some(departure) {
        "{heading} {whereabouts(ship, departure, news)}"
      } else {
        "{heading} is at the quay, {lading(berth)}."
      }
    })
    .join("\n\n")
}

fn whereabouts(ship: Ship, departure: Departure, news: News) -> Text {
  sent = "was sent on {date(departure.day)} with {departure.purse.with_noun("crown")}, to:"
  word = if news.letter_after(ship, departure.day) is some(letter) {
    logbook.letter(ship, letter)
  } else {
    "{ship.captain} begins in the morning."
  }

  "{sent}\n{orders.listing(departure.instructions)}\n{word}"
}

fn lading(berth: Berth) -> Text {
  aboard = Good.all.filter(good => berth.cargo[Int(good)] > 0)
  if aboard.is_empty() { return "empty" }
  "with {aboard.map(good => "{berth.cargo[Int(good)]} {good}").join(", ")}"
}

pub fn due(house: House, news: News) -> Text {
  Ship.all
    .map(ship => {
      if house.berth(ship).away is some(departure) {
        "The {ship.title} {homecoming(schedule.day_due(ship, departure, news), news.day)}"
      } else {
        "The {ship.title} is at the quay."
      }
    })
    .join("\n")
}

fn homecoming(day: Day, today: Day) -> Text {
  sentence = if day > today {
    "should be home on {date(day)}, in {(day - today).with_noun("day")}."
  } else {
    "should have been home on {date(day)}."
  }

  sentence + lateness.remark(day)
}
