// A captain's account of one voyage. Its cash and cargo change only by an entry.
import ./atlas { Good, Port, Ship }
import ./calendar { Day }
import ./market { Deal }
import ./news { Quote }
import ./orders { Side }

pub type Cargo = [Size; 6]  // Lots of each Good.

// A point in the instructions. `fallback` counts the fallback ports that its line has come to.
pub data Step { line: Size, fallback: Size }

// Why a trade went no further.
pub type Stop = finished | price | purse | hold

pub type Deed = traded(side: Side, deal: Deal, stop: Stop) | sailed | chose(weighed: List<Quote>)

// `next` is where the ship was bound afterward, which is `place` if it stayed.
pub data Entry { step: Step, day: Day, place: Port, deed: Deed, next: Port }

pub fn Entry.crowns(self, side: Side) -> Int {
  if @deed is :traded(done, deal, _) and done == side { deal.crowns } else { 0 }
}

pub fn Entry.lots(self, side: Side, good: Good) -> Int {
  if @deed is :traded(done, deal, _) and done == side and deal.good == good { deal.lots } else { 0 }
}

pub type Account {
  pub readonly ship: Ship,
  pub readonly cash_out: Int,
  pub readonly cargo_out: Cargo,
  pub readonly entries: List<Entry>,
  pub readonly cash: Int,
  pub readonly cargo: Cargo,
}
  // Cash and cargo reconcile exactly.
  claim @cash
    == @cash_out + @entries.sum(it => it.crowns(:sell)) - @entries.sum(it => it.crowns(:buy))
  claim every good: Good {
    @cargo[Int(good)]
      == @cargo_out[Int(good)]
        + @entries.sum(it => it.lots(:buy, good))
        - @entries.sum(it => it.lots(:sell, good))
  }

  // A captain never spends money that he hasn't got, or loads more than the ship can hold.
  claim @cash >= 0 and lots_in(@cargo) <= @ship.hold

pub fn lots_in(cargo: Cargo) -> Int {
  cargo[0] + cargo[1] + cargo[2] + cargo[3] + cargo[4] + cargo[5]
}

pub fn Account.new(ship: Ship, cash: Size, cargo: Cargo) -> Account {
  require lots_in(cargo) <= ship.hold

  Account { ship, cash_out: cash, cargo_out: cargo, entries: [], cash, cargo }
}

pub fn Account.aboard(self, good: Good) -> Size { @cargo[Int(good)] }
pub fn Account.room(self) -> Size { @ship.hold - lots_in(@cargo) }
pub fn Account.crowns(self, side: Side) -> Int { @entries.sum(it => it.crowns(side)) }
pub fn Account.lots(self, side: Side, good: Good) -> Int { @entries.sum(it => it.lots(side, good)) }

// What the crew are owed if the voyage takes that many days, and what it gains after that.
pub fn Account.wages(self, days: Int) -> Int { days * @ship.wages }
pub fn Account.profit(self, days: Int) -> Int { @cash - @cash_out - @wages(days) }

// It's the same voyage, and nothing that had been written has been changed.
pub spec fn Account.is_sequel_to(self, earlier: Account) -> Bool {
  @ship == earlier.ship
    and @cash_out == earlier.cash_out
    and @cargo_out == earlier.cargo_out
    and earlier.entries.is_prefix_of(@entries)
}

pub fn Account.enter(edit self, take entry: Entry) {
  proved require match entry.deed {
    :traded(:buy, deal, _) => deal.crowns <= @cash and deal.lots <= @room()
    :traded(:sell, deal, _) => deal.crowns >= 0 and deal.lots <= @aboard(deal.good)
    :sailed | :chose(_) => true
  }

  claim @entries == old @entries + [old entry]
  claim @cash == @opening().cash_after(@entries) and @room() == @opening().room_after(@entries)
  claim every good: Good { @aboard(good) == @opening().aboard_after(@entries, good) }
  claim @ship == old @ship and @cash_out == old @cash_out and @cargo_out == old @cargo_out

  match entry.deed {
    :traded(:buy, deal, _) => {
      @cash -= deal.crowns
      @cargo[Int(deal.good)] += deal.lots
    }
    :traded(:sell, deal, _) => {
      @cash += deal.crowns
      @cargo[Int(deal.good)] -= deal.lots
    }
    :sailed | :chose(_) => {}
  }

  @entries.push(entry)
}

// What a ship sailed with, from which a claim can work out what it had at any point in its voyage.
pub spec data Opening { hold: Int, cash: Int, cargo: Cargo }

pub spec fn Account.opening(self) -> Opening {
  Opening { hold: @ship.hold, cash: @cash_out, cargo: @cargo_out }
}

pub spec fn Opening.cash_after(self, entries: [Entry]) -> Int {
  opaque
  @cash + entries.sum(it => it.crowns(:sell)) - entries.sum(it => it.crowns(:buy))
}

pub spec fn Opening.aboard_after(self, entries: [Entry], good: Good) -> Int {
  opaque
  @cargo[Int(good)]
    + entries.sum(it => it.lots(:buy, good))
    - entries.sum(it => it.lots(:sell, good))
}

pub spec fn Opening.room_after(self, entries: [Entry]) -> Int {
  opaque
  @hold - Good.all.sum(good => @aboard_after(entries, good))
}
