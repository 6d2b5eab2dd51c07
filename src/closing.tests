// How the game ends: retiring, the closing auction, late fees and the verdict.
import ./account { Account, Cargo }
import ./atlas { Good, Ship }
import ./bank
import ./calendar { date }
import ./game { Game, house_of, world_of }
import ./helpers { game_after, number, play, trade_steadily, unpadded }

test "wages can overdraw the strongbox, and the debt counts at the close" {
  var played = game_after(1, [
    "order marigold sail kes; buy spice; sail jor; sail lan",
    "send marigold 9000",
    "wait 99",
  ])
  debt = house_of(played).cash
  expect debt < 0
  expect play(edit played, ["again marigold", "send marigold 1"])
    .contains("stands at only {debt.with_commas()}")
  expect played.respond("wait 999")
    .lines()
    .any(line => line.contains("In the strongbox") and line.ends_with(" {debt.with_commas()}"))
}

test "a house that does nothing is bankrupt on the day that the note falls due" {
  var played = Game(1)
  expect played.respond("retire").contains("41,000 crowns short") and not played.is_over

  ending = played.respond("wait 9223372036854775807")
  expect played.is_over
    and ending.contains("closed on 31 Oct")
    and ending.contains("You are bankrupt")
}

test "the books stay open, at a price, until the last ship is home" {
  var played =
    game_after(1, ["wait 240", "order wren buy 5 salt; sail jor", "send wren 900", "wait 1"])
  expect played.respond("retire").contains("until every ship is home")
  expect played.respond("wait 99").contains("The note is due.")
    and world_of(played).today == bank.due_day
  expect play(edit played, ["order petrel sail fen", "send petrel 0"])
    .contains("will let no ship leave")

  ending = played.respond("wait 99")
  late = world_of(played).today - bank.due_day
  expect played.is_over and late >= 15 and ending.contains("5 salt, sold at Aldermouth on")
  expect ending.contains("closed on {date(world_of(played).today)}.")
    and ending.contains("sold at Aldermouth on {date(world_of(played).today)} ")
  expect ending.contains("Fees for {late} days late")
    and ending.contains("-{(late * 600).with_commas()}")
}

test "a careful trader can retire solvent" {
  var played = Game(each(1, 2)), ending = ""
  while not played.is_over { ending = trade_steadily(edit played) }
  expect ending.contains("You retire solvent")
}

test "a house that can pay may retire early, and its unsold cargo counts" {
  var played = Game(1)
  while house_of(played).cash < bank.note and not played.is_over { _ = trade_steadily(edit played) }
  while not house_of(played).is_fleet_home() { _ = played.respond("wait") }
  _ = play(edit played, ["order wren sell timber; sell grain; buy 3 salt", "send wren 500", "wait"])

  ending = played.respond("retire")
  expect played.is_over
    and world_of(played).today < bank.due_day
    and ending.contains("You retire solvent")

  amounts = ending.lines()
    .filter(line => line.starts_with("  "))
    .map(line => { number(line.words().last() else "") })

  expect amounts[0] == house_of(played).cash and ending.contains("salt, sold at Aldermouth")
  expect amounts[..amounts.size - 1].sum() == amounts.last()
}

// Books a voyage that took no time, and brought home just this.
fn receive_windfall(edit played: Game, ship: Ship, crowns: Size, cargo: Cargo = [0; 6]) {
  today = world_of(played).today
  edit house = house_of(edit played)
  house.write(ship, [:sail(atlas.home)])
  _ = house.send(ship, 0, today)
  _ = house.settle(Account(ship, crowns, cargo), today)
}

test "retiring early takes the whole note in the strongbox, and not a crown more" {
  var played = Game(1)
  receive_windfall(edit played, :wren, 40_999, [30, 0, 0, 0, 0, 0])
  expect played.respond("retire").starts_with("The strongbox is 1 crown short")
    and not played.is_over

  played = Game(1)
  receive_windfall(edit played, :wren, 41_000)
  expect played.respond("retire") == """
    The books are closed on 1 Mar.
      In the strongbox                              50,000
      The bank's note                              -50,000
      Balance                                            0
    You retire solvent, to two rooms over a chandler's, where nobody duns you.
    """
  expect played.is_over
}

// Sells lot by lot, and returns how many were sold and what they fetched.
fn hawk(lots: Int, opening_price: Int) -> (Int, Int) {
  var price = opening_price, crowns = 0
  for sold in 0..lots {
    if price == 1 { return (sold, crowns) }
    price -= 1 + price / 121
    crowns += price
  }

  (lots, crowns)
}

test "every ship's unsold cargo counts toward the note, to the last crown" {
  var played = Game(1)
  _ = played.respond("wait 243")
  var last_day = copy played
  _ = last_day.respond("wait 1")
  report = copy world_of(last_day).home_news().reports[atlas.home]

  // There's more salt than the market will take.
  (salt, for_salt) = hawk(110, report.price(:salt))
  (spice, for_spice) = hawk(10, report.price(:spice))
  expect salt < 110 and spice == 10

  lacking = each(0, 1)
  cash = 50_000 - for_salt - for_spice - lacking
  receive_windfall(edit played, :marigold, Size(cash - 9000), [0, 50, 0, 0, 0, 0])
  receive_windfall(edit played, :petrel, 0, [0, 37, 0, 0, 0, 3])
  receive_windfall(edit played, :wren, 0, [0, 23, 0, 0, 0, 7])

  lines = played.respond("wait").lines().map(unpadded).last_items(8).map(it => copy it)
  expect lines[..7] == [
    "The books are closed on 31 Oct.",
    "In the strongbox {cash.with_commas()}",
    "{salt} salt, sold at Aldermouth on 31 Oct {for_salt.with_commas()}",
    "{110 - salt} salt, which found no buyer 0",
    "10 spice, sold at Aldermouth on 31 Oct {for_spice.with_commas()}",
    "The bank's note -50,000",
    "Balance {-lacking}",
  ]

  expect lines[7].starts_with(if lacking == 0 { "You retire solvent" } else { "You are bankrupt" })
}

type Load = Int where 0 <= it <= 50

test "the closing figures list every lot that was aboard" (
  loads: [(Good, Load); 3],
  glut: (Good, u8),
) {
  var played = Game(1), aboard = Map<Text, Int>(), listed = Map<Text, Int>()
  for ship in Ship.all {
    (good, load) = loads[Int(ship)]
    lots = Size(min(load, ship.hold))
    var cargo: Cargo = [0; 6]
    cargo[Int(good)] = lots
    receive_windfall(edit played, ship, 20_000, cargo)
    if lots > 0 { aboard.get_or_insert(good.name, 0) += lots }
  }

  // Someone else has sold here first, perhaps all that the market will take.
  _ = world_of(edit played).auction(glut.0, glut.1)

  for line in played.respond("retire").lines() {
    if line.words().list() is [lots, good, ..] and good.ends_with(",") {
      listed.get_or_insert(good.trim_suffix(","), 0) += number(lots)
    }
  }

  expect listed == aboard
}
