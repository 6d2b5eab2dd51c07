// How the game ends: retiring, the closing auction, late fees and the verdict.
import ./account { Account }
import ./atlas { Ship }
import ./calendar { date }
import ./game { Game, house_of, world_of }
import ./helpers { game_after, number, play, steady_rounds, trade_steadily, unpadded }

test "wages can overdraw the strongbox, and the debt counts at the close" {
  var played = game_after(1, [
    "order marigold sail kes; buy spice; sail jor; sail lan",
    "send marigold 9000",
    "wait 99",
  ])
  debt = house_of(played).cash
  expect debt < 0
  expect play(edit played, ["again marigold", "send marigold 1"])
    .contains("stands at only {debt.with_commas()}")
  expect played.respond("wait 999")
    .lines()
    .any(line => line.contains("In the strongbox") and line.ends_with(" {debt.with_commas()}"))
}

test "a house that does nothing is bankrupt on the day that the note falls due" {
  var played = Game(1)
  expect played.respond("retire").contains("41,000 crowns short") and not played.is_over

  ending = played.respond("wait 9223372036854775807")
  expect played.is_over
    and ending.contains("closed on 31 Oct")
    and ending.contains("You are bankrupt")
}

test "the books stay open, at a price, until the last ship is home" {
  var played =
    game_after(1, ["wait 240", "order wren buy 5 salt; sail jor", "send wren 900", "wait 1"])
  expect played.respond("retire").contains("until every ship is home")
  expect played.respond("wait 99").contains("The note is due.")
    and world_of(played).today == bank.due_day
  expect play(edit played, ["order petrel sail fen", "send petrel 0"])
    .contains("will let no ship leave")

  ending = played.respond("wait 99")
  late = world_of(played).today - bank.due_day
  expect played.is_over and late >= 15 and ending.contains("5 salt, sold at Aldermouth on")
  expect ending.contains("closed on {date(world_of(played).today)}.")
    and ending.contains("sold at Aldermouth on {date(world_of(played).today)} ")
  expect ending.contains("Fees for {late} days late")
    and ending.contains("-{(late * 600).with_commas()}")
}

test "a careful trader can retire solvent" {
  var played = Game(each(1, 2)), ending = ""
  while not played.is_over { ending = trade_steadily(edit played) }
  expect ending.contains("You retire solvent")
}

test "a house that can pay may retire early, and its unsold cargo counts" {
  var played = Game(1)
  while house_of(played).cash < bank.note and not played.is_over { _ = trade_steadily(edit played) }
  while not house_of(played).is_fleet_home() { _ = played.respond("wait") }
  _ = play(edit played, ["order wren sell timber; sell grain; buy 3 salt", "send wren 500", "wait"])

  ending = played.respond("retire")
  expect played.is_over
    and world_of(played).today < bank.due_day
    and ending.contains("You retire solvent")

  amounts = ending.lines()
    .filter(line => line.starts_with("  "))
    .map(line => { number(line.words().last() else "") })

  expect amounts[0] == house_of(played).cash and ending.contains("salt, sold at Aldermouth")
  expect amounts[..amounts.size - 1].sum() == amounts.last()
}

test "retiring is refused while a ship is away, or the strongbox is short" {
  var played = Game(3)
  expect played.respond("account wren") == "The Wren hasn't finished a voyage yet."
  expect played.respond("again wren") == "The Wren hasn't finished a voyage yet."
  expect played.respond("retire")
    == "The strongbox is 41,000 crowns short of the note. To give up, type quit."

  _ = play(edit played, [
    "order wren sail home or fen to sell wine; buy 4 wool; sail ilv; sell wool",
    "send wren 1000",
  ])
  expect played.respond("retire") == "You can't close the books until every ship is home."

  expect played.respond("wait 30").contains("the voyage gained 28 crowns.")
  expect played.respond("retire")
    == "The strongbox is 40,972 crowns short of the note. To give up, type quit."
}

test "the closing figures have the auction, the lots that found no buyer, and the late fees" {
  var played = game_after(4, [
    "wait 222",
    "order marigold sail bri; buy salt",
    "send marigold 4000",
    "order petrel sail bri; buy salt; sail jor; buy salt",
    "send petrel 2000",
    "order wren sail jor; buy salt; sail hes; buy spice",
    "send wren 3000",
    "wait 99",
  ])
  expect played.respond("wait 99").ends_with("""
    The note is due. The bank charges 600 crowns a day until your ships are home.
    Fresh prices from 9 ports.
    """)
  expect play(edit played, ["wait 99", "wait 99"]).ends_with("""
    The books are closed on 6 Nov.
      In the strongbox                              -1,305
      85 salt, sold at Aldermouth on 6 Nov           3,655
      4 salt, which found no buyer                       0
      The bank's note                              -50,000
      Fees for 6 days late                          -3,600
      Balance                                      -51,250
    You are bankrupt. The bank takes the ships, and in Jorrow they won't hear of it for weeks.
    """)
}

test "an overdrawn house can only send an empty purse, and its cargo is set against the debt" {
  var played = game_after(1, [
    "order marigold sail kes; buy spice; sail jor; sail lan",
    "send marigold 9000",
    "wait 99",
    "order marigold sell spice",
  ])
  expect played.prompt() == "-- Aldermouth, 15 Apr. Strongbox: -1,441 crowns. --"
  expect played.respond("send marigold 1") == "The strongbox stands at only -1,441 crowns."
  expect played.respond("estimate marigold 0")
    .ends_with("After 36 in wages for 1 day, it would gain 17,113 (17,113 a day), cargo aside.")
  expect played.respond("retire")
    == "The strongbox is 51,441 crowns short of the note. To give up, type quit."
  expect played.respond("wait 999").ends_with("""
    The books are closed on 31 Oct.
      In the strongbox                              -1,441
      43 spice, sold at Aldermouth on 31 Oct        10,401
      The bank's note                              -50,000
      Balance                                      -41,040
    You are bankrupt. The bank takes the ships, and in Jorrow they won't hear of it for weeks.
    """)
}

test "three ships on steady rounds can pay the note by July" {
  var played = Game(15)
  for (ship, round) in steady_rounds { _ = played.respond("order {ship} {round}") }
  _ = play(edit played, ["send marigold 4500", "send petrel 2250", "send wren 1125", "wait 99"])

  // The ships that are sent again before each later wait, and their purses.
  sailings: List<List<(Ship, Int)>> = [
    [(:petrel, 2382)],
    [(:marigold, 4640)],
    [(:wren, 3617)],
    [(:marigold, 7666), (:petrel, 3833)],
    [(:petrel, 5099)],
    [(:marigold, 6994)],
    [(:wren, 6450)],
    [(:petrel, 7289)],
    [(:marigold, 7866)],
    [(:petrel, 8988)],
    [(:wren, 8396)],
    [(:marigold, 9000)],
    [(:petrel, 9000)],
    [(:marigold, 9000)],
    [(:wren, 9000)],
    [(:marigold, 9000), (:petrel, 9000)],
    [(:petrel, 9000)],
    [],
    [],
  ]
  for sent in sailings {
    for (ship, purse) in sent {
      _ = play(edit played, ["again {ship}", "send {ship} {purse}"])
    }

    _ = played.respond("wait 99")
  }

  expect played.respond("retire") == """
    The books are closed on 2 Jul.
      In the strongbox                              53,733
      10 wool, sold at Aldermouth on 2 Jul             935
      8 spice, sold at Aldermouth on 2 Jul           1,918
      The bank's note                              -50,000
      Balance                                        6,586
    You retire solvent, to two rooms over a chandler's, where nobody duns you.
    """
}

// Books a voyage that took no time, and brought home just this.
fn receive_windfall(edit played: Game, ship: Ship, crowns: Size, cargo: Cargo = [0; 6]) {
  today = world_of(played).today
  edit house = house_of(edit played)
  house.write(ship, [:sail(atlas.home)])
  _ = house.send(ship, 0, today)
  _ = house.settle(Account(ship, crowns, cargo), today)
}

test "retiring early takes the whole note in the strongbox, and not a crown more" {
  var played = Game(1)
  receive_windfall(edit played, :wren, 40_999, [30, 0, 0, 0, 0, 0])
  expect played.respond("retire").starts_with("The strongbox is 1 crown short")
    and not played.is_over

  played = Game(1)
  receive_windfall(edit played, :wren, 41_000)
  expect played.respond("retire") == """
    The books are closed on 1 Mar.
      In the strongbox                              50,000
      The bank's note                              -50,000
      Balance                                            0
    You retire solvent, to two rooms over a chandler's, where nobody duns you.
    """
  expect played.is_over
}

// Sells lot by lot, and returns how many were sold and what they fetched.
fn hawk(lots: Int, opening_price: Int) -> (Int, Int) {
  var price = opening_price, crowns = 0
  for sold in 0..lots {
    if price == 1 { return (sold, crowns) }
    price -= 1 + price / 121
    crowns += price
  }

  (lots, crowns)
}

test "every ship's unsold cargo counts toward the note, to the last crown" {
  var played = Game(1)
  _ = played.respond("wait 243")
  var last_day = copy played
  _ = last_day.respond("wait 1")
  report = copy world_of(last_day).home_news().reports[atlas.home]

  // There's more salt than the market will take.
  (salt, for_salt) = hawk(110, report.price(:salt))
  (spice, for_spice) = hawk(10, report.price(:spice))
  expect salt < 110 and spice == 10

  lacking = each(0, 1)
  cash = 50_000 - for_salt - for_spice - lacking
  receive_windfall(edit played, :marigold, Size(cash - 9000), [0, 50, 0, 0, 0, 0])
  receive_windfall(edit played, :petrel, 0, [0, 37, 0, 0, 0, 3])
  receive_windfall(edit played, :wren, 0, [0, 23, 0, 0, 0, 7])

  lines = played.respond("wait").lines().map(unpadded).last_items(8).map(it => copy it)
  expect lines[..7] == [
    "The books are closed on 31 Oct.",
    "In the strongbox {cash.with_commas()}",
    "{salt} salt, sold at Aldermouth on 31 Oct {for_salt.with_commas()}",
    "{110 - salt} salt, which found no buyer 0",
    "10 spice, sold at Aldermouth on 31 Oct {for_spice.with_commas()}",
    "The bank's note -50,000",
    "Balance {-lacking}",
  ]

  expect lines[7].starts_with(if lacking == 0 { "You retire solvent" } else { "You are bankrupt" })
}

type Load = Int where 0 <= it <= 50

test "the closing figures list every lot that was aboard" (
  loads: [(Good, Load); 3],
  glut: (Good, u8),
) {
  var played = Game(1), aboard = Map<Text, Int>(), listed = Map<Text, Int>()
  for ship in Ship.all {
    (good, load) = loads[Int(ship)]
    lots = Size(min(load, ship.hold))
    var cargo: Cargo = [0; 6]
    cargo[Int(good)] = lots
    receive_windfall(edit played, ship, 20_000, cargo)
    if lots > 0 { aboard.get_or_insert(good.name, 0) += lots }
  }

  // Someone else has sold here first, perhaps all that the market will take.
  _ = world_of(edit played).auction(glut.0, glut.1)

  for line in played.respond("retire").lines() {
    if line.words().list() is [lots, good, ..] and good.ends_with(",") {
      listed.get_or_insert(good.trim_suffix(","), 0) += number(lots)
    }
  }

  expect listed == aboard
}
