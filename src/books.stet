// Shows the counting house's books.
import ./atlas { Good, Ship }
import ./calendar { date }
import ./house { Berth, Departure, House }
import ./logbook
import ./news { News }
import ./orders

pub fn draft(house: House, ship: Ship) -> Text {
  instructions = house.berth(ship).draft
  if instructions.is_empty() {
    return "Nothing is written for the {ship.title}'s next voyage. Instructions look like this:\n"
      + orders.forms
  }

  "To {ship.captain} of the {ship.title}, for the next voyage:\n{orders.listing(instructions)}"
}

// A ship that's away is known only by her captain's letters.
pub fn fleet(house: House, news: News) -> Text {
  Ship.all
    .map(ship => {
      berth = house.berth(ship)
      heading = "The {ship.title} (holds {ship.hold} lots, wages {ship.wages} a day)"
      if berth.away is some(departure) {
        "{heading} {whereabouts(ship, departure, news)}"
      } else {
        "{heading} is at the quay, {lading(berth)}."
      }
    })
    .join("\n\n")
}

fn whereabouts(ship: Ship, departure: Departure, news: News) -> Text {
  sent = "was sent on {date(departure.day)} with {departure.purse.with_noun("crown")}, to:"
  word = if news.letters.get(ship) is some(letter) and letter.day > departure.day {
    logbook.letter(ship, letter)
  } else {
    "{ship.captain} begins in the morning."
  }

  "{sent}\n{orders.listing(departure.instructions)}\n{word}"
}

fn lading(berth: Berth) -> Text {
  aboard = Good.all.filter(good => berth.cargo[Int(good)] > 0)
  if aboard.is_empty() { return "empty" }
  "with {aboard.map(good => "{berth.cargo[Int(good)]} {good}").join(", ")}"
}
