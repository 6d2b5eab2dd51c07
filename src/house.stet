// The counting house's own books. They hold nothing about a ship but what it left with.
import ./atlas { Ship }
import ./orders { Instruction }
import ./words { Mistake }

pub data Berth {
  draft: List<Instruction> = [],  // For the next voyage.
}

pub type House { berths: Map<Ship, Berth> }

pub fn House.new() -> House { House { berths: Map.of(Ship.all, ship => (ship, Berth {})) } }

pub fn House.berth(self, ship: Ship) -> read Berth { @berths[ship] }

pub fn House.write(edit self, ship: Ship, instructions: [Instruction]) {
  @berths[ship].draft.extend(instructions)
}

// Lines count from 1. With no line, this strikes them all out.
pub fn House.strike(edit self, ship: Ship, line: Int?) {
  edit draft = @berths[ship].draft
  number = line else return draft.clear()
  if not (1 <= number <= draft.size) {
    fail Mistake { message: "The {ship.title}'s instructions have no line {number}." }
  }

  _ = draft.remove(number - 1)
}
