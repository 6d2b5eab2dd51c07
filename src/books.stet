// Shows the counting house's books.
import ./atlas { Ship }
import ./house { House }
import ./orders

pub fn draft(house: House, ship: Ship) -> Text {
  instructions = house.berth(ship).draft
  if instructions.is_empty() {
    return "Nothing is written for the {ship.title}'s next voyage. Instructions look like this:\n"
      + orders.forms
  }

  "To {ship.captain} of the {ship.title}, for the next voyage:\n{orders.listing(instructions)}"
}
