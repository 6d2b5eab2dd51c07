// Writing a captain's instructions, and sending him off with them.
import ./atlas { Ship }
import ./game { Game, house_of, world_of }
import ./helpers { game_after, play, typed }
import ./orders { Instruction }
import ./world

test "instructions are added a line or several at a time, and can be struck out" {
  var played = Game(1)
  expect play(edit played, [
    "order wren buy wool",
    "ORDER W sail jor;sail bri ; sell wool",
    "strike wren 2",
  ]) == """
    To Captain Sable of the Wren, for the next voyage:
      1. buy all wool
      2. sail Brinewick
      3. sell all wool
      Then come home.
    """

  expect played.respond("strike wren 4") == "The Wren's instructions have no line 4."
  expect played.respond("order petrel").starts_with("Nothing is written")
  expect played.respond("strike wren").starts_with("Nothing is written")
}

test "a line with one bad instruction adds none" {
  var played = Game(1)
  expect play(edit played, ["order wren buy wool; sail atlantis", "order wren"])
    .starts_with("Nothing is")
}

test "the last instructions can be copied out again" {
  var played = Game(1)
  expect played.respond("again wren") == "The Wren hasn't finished a voyage yet."

  written = played.respond("order wren buy 1 salt; sail fen")
  expect play(edit played, ["send wren 500", "order wren sail jor", "again wren"]) == written
  expect play(edit played, ["strike wren", "wait 99", "again wren"]) == written
}

type Edit = add(Ship, List<Instruction>) | strike(Ship, line: u8) | strike_all(Ship)

test "each captain sails with just what was typed for him, in order" (edits: List<Edit>) {
  var played = Game(1), drafts = Map.of(Ship.all, ship => (ship, List<Instruction>()))
  for change in edits {
    match change {
      :add(ship, instructions) => {
        _ = played.respond("order {ship} {typed(instructions)}")
        drafts[ship].extend(instructions)
      }
      :strike(ship, line) => {
        _ = played.respond("strike {ship} {line}")
        if 1 <= line <= drafts[ship].size { _ = drafts[ship].remove(line - 1) }
      }
      :strike_all(ship) => {
        _ = played.respond("strike {ship}")
        drafts[ship].clear()
      }
    }
  }

  for ship, draft in drafts {
    _ = played.respond("send {ship} 100")
    expect world.voyage_of(world_of(played), ship)?.orders
      == if draft.is_empty() { none } else { draft + [:sail(atlas.home)] }
  }
}

test "a ship can't be sent without instructions, with more than there is, or twice" {
  var played = Game(1)
  expect played.respond("send wren 10").contains("won't sail without instructions")
  expect play(edit played, ["order wren sail fen", "send wren 9001"]).contains("only 9,000 crowns")
  expect played.respond("send wren 9000").contains("begins in the morning")
  expect play(edit played, ["order wren sail fen", "send wren 0"]) == "The Wren is already away."
  expect house_of(played).cash == 0
}

test "exactly 1 is 1 crown, in the prompt and in a refusal" {
  (purse, left) = each((8998, "2 crowns"), (8999, "1 crown"), (9000, "0 crowns"))
  var played = game_after(1, ["order wren sail fen", "send wren {purse}", "order petrel sail fen"])
  expect played.prompt() == "-- Aldermouth, 1 Mar. Strongbox: {left}. --"
  expect played.respond("{each("send", "estimate")} petrel 3")
    == "The strongbox stands at only {left}."
}

test "unsold cargo stays aboard for the next voyage" {
  var played =
    game_after(1, ["order wren buy 7 salt", "send wren 2000", "wait", "order wren sell salt"])
  expect play(edit played, ["send wren 0", "wait"]).contains("Sold 7 salt")
  expect house_of(played).berth(:wren).cargo == [0; 6]
}

test "ships that trade on the same day get the prices that the last one left" {
  var played = Game(1)
  for ship in Ship.all {
    _ = play(edit played, ["order {ship} buy 10 salt", "send {ship} 2000"])
  }

  _ = played.respond("wait")

  deals = house_of(played).settled.filter_map(voyage => {
    if voyage.account.entries[0].deed is :traded(_, deal, _) { deal } else { none }
  })

  expect deals.size == 3 and deals.all(deal => deal.lots == 10)
  expect deals[1].price_before == deals[0].price_after
  expect deals[2].price_before == deals[1].price_after
}
