// The counting house's own books. They hold nothing about a ship but what it left with, until it's
// home again.
import ./account { Account, Cargo }
import ./atlas { Good, Ship }
import ./calendar { Day }
import ./orders { Instruction }
import ./voyage { Voyage }
import ./words { Mistake }

pub const opening_cash = 9000

pub data Departure { day: Day, instructions: List<Instruction>, purse: Size }

// A voyage that's over and paid off.
pub data Settlement { departure: Departure, account: Account, days: Size }

pub data Berth {
  draft: List<Instruction> = [],  // For the next voyage.
  cargo: Cargo = [0; 6],          // As it was when the ship was last at home.
  away: Departure? = none,
}

// Wages are always paid, so they can overdraw `cash`.
pub type House {
  pub readonly cash: Int = opening_cash,
  pub readonly settled: List<Settlement> = [],
  berths: Map<Ship, Berth>,
}
  claim every ship: Ship { @berths.has(ship) }

  // The strongbox holds what it began with, plus what each voyage gained, less the purses at sea.
  claim @cash == 9000 + @settled.sum(gain) - @berths.values().sum(purse_at_sea)

  // Between voyages, a ship holds just what her last account says that she came home with.
  claim every ship: Ship {
    @berths[ship].cargo
      == (@settled.last_where(it => it.account.ship == ship)?.account.cargo else [0; 6])
  }

pub fn House.new() -> House { House { berths: Map.of(Ship.all, ship => (ship, Berth {})) } }

pub fn House.berth(self, ship: Ship) -> read Berth { @berths[ship] }

pub fn House.is_fleet_home(self) -> Bool {
  claim result == every ship: Ship { @berths[ship].away is none }

  @berths.all((_, berth) => berth.away is none)
}

pub fn House.unsold(self, good: Good) -> Size {
  claim result == Ship.all.sum(ship => Int(@berths[ship].cargo[Int(good)]))

  @berths.values().sum(berth => berth.cargo[Int(good)])
}

pub fn House.last_voyage(self, ship: Ship) -> read Settlement {
  claim succeeds == @settled.any(it => it.account.ship == ship)
  claim if succeeds {
    result == @settled.filter(it => it.account.ship == ship).last()
  }

  @settled.last_where(it => it.account.ship == ship)
    else fail Mistake { message: "The {ship.title} hasn't finished a voyage yet." }
}

pub fn House.write(edit self, ship: Ship, instructions: [Instruction]) {
  claim @berths[ship].draft == (old @berths)[ship].draft + instructions

  @berths[ship].draft.extend(instructions)
}

// Replaces the draft with the instructions that the ship was last sent with.
pub fn House.write_again(edit self, ship: Ship) {
  last = if @berths[ship].away is some(departure) {
    departure
  } else {
    @last_voyage(ship).departure
  }

  @berths[ship].draft = last.instructions
}

// Lines count from 1. With no line, this strikes them all out.
pub fn House.strike(edit self, ship: Ship, line: Int?) {
  edit draft = @berths[ship].draft
  number = line else return draft.clear()
  if not (1 <= number <= draft.size) {
    fail Mistake { message: "The {ship.title}'s instructions have no line {number}." }
  }

  _ = draft.remove(number - 1)
}

// Hands the captain his instructions and a purse from the strongbox.
pub fn House.send(edit self, ship: Ship, purse: Int, today: Day) -> Voyage {
  require purse >= 0

  spec before = (old @berths)[ship]
  claim fails == (before.away is not none or before.draft.is_empty() or purse > max(old @cash, 0))
  claim if fails { identical(self, old self) }
  claim if succeeds {
    @berths[ship].away == Departure { day: today, instructions: before.draft, purse }
  }

  claim if succeeds {
    @cash == old @cash - purse
      and purse <= max(old @cash, 0)
      and result.account.ship == ship
      and result.account.cash_out == purse
      and result.account.cargo_out == (old @berths)[ship].cargo
      and result.orders == (old @berths)[ship].draft + [:sail(atlas.home)]
  }

  voyage = @plan_voyage(ship, purse)
  edit berth = @berths[ship]
  berth.away = Departure { day: today, instructions: replace(edit berth.draft, []), purse }
  @cash -= purse
  voyage
}

// The voyage that she'd set out on, if she were sent with that purse.
pub fn House.plan_voyage(self, ship: Ship, purse: Int) -> Voyage {
  require purse >= 0

  spec waiting = @berths[ship]
  claim fails == (waiting.away is not none or waiting.draft.is_empty() or purse > max(@cash, 0))
  claim if succeeds {
    result.account.ship == ship
      and result.account.cash_out == purse
      and result.account.cargo_out == waiting.cargo
      and result.account.entries.is_empty()
      and result.orders == waiting.draft + [:sail(atlas.home)]
  }

  berth = @berths[ship]
  if berth.away is not none {
    fail Mistake { message: "The {ship.title} is already away." }
  }

  if berth.draft.is_empty() {
    fail Mistake { message: "{ship.captain} won't sail without instructions. Type: order {ship}" }
  }

  if purse > max(@cash, 0) {
    fail Mistake { message: "The strongbox stands at only {@cash.with_noun("crown")}." }
  }

  Voyage(ship, berth.draft, purse, berth.cargo)
}

// Takes in the captain's purse and pays off the crew. Unsold cargo stays aboard.
pub fn House.settle(edit self, account: Account, today: Day) -> Settlement {
  claim result.account == account and @cash == old @cash + account.cash - account.wages(result.days)
  claim @berths[account.ship].cargo == account.cargo and @berths[account.ship].away is none
  claim (old @berths)[account.ship].away == result.departure
  claim result.days == today - result.departure.day and @settled == old @settled + [result]

  edit berth = @berths[account.ship]
  departure = berth.away.take() else panic("only a ship that was sent can come home")
  berth.cargo = account.cargo

  settlement = Settlement { departure, account, days: today - departure.day }
  @cash += account.cash - account.wages(settlement.days)
  @settled.push(settlement)
  settlement
}

// She can't be sent on that day with that purse.
pub spec fn House.would_refuse(self, ship: Ship, purse: Int, today: Day) -> Bool {
  berth = @berth(ship)
  today >= 303 or berth.away is not none or berth.draft.is_empty() or purse > max(@cash, 0)
}

spec fn gain(voyage: Settlement) -> Int {
  voyage.account.cash - voyage.departure.purse - voyage.days * voyage.account.ship.wages
}

spec fn purse_at_sea(berth: Berth) -> Int { berth.away?.purse else 0 }
