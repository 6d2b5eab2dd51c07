import ./account { Account, Cargo }
import ./helpers { number, one_line, play, steady_rounds, trade_steadily, typed, unpadded }
import ./world

// These let other modules' tests look behind the screen.
pub fn world_of(game: Game) -> read World { game.world }
pub fn house_of(game: Game) -> read House { game.house }

test "the voyage in the README is told just as it's shown there" {
  var game = Game(15)
  expect play(edit game, [
    "order wren sail fennick; buy grain max 110",
    "order wren sail corvessa; sell grain min 120 else dunmarrow min 100",
    "send wren 3000",
    "wait 30",
    "account wren",
  ]) == """
    Captain Sable's account of the Wren's voyage:
       2 Mar  Aldermouth  Sailed for Fennick.
       5 Mar  Fennick     Bought 30 grain for 2,565 (price 70 to 100).
       5 Mar  Fennick     Sailed for Corvessa.
      10 Mar  Corvessa    Sold 17 grain for 2,329 (price 155 to 121). Too cheap.
      10 Mar  Corvessa    Fell back on Dunmarrow.
      16 Mar  Dunmarrow   Sold 13 grain for 4,303 (price 352 to 313).
      16 Mar  Dunmarrow   Sailed for Aldermouth.

              Sailed with     Got    Gave  Came home with
      crowns        3,000  +6,632  -2,565           7,067
      grain             0     +30     -30               0

      After 324 in wages for 18 days, the voyage gained 3,743 crowns.
    """
}

test "only a wait with no number stops at word of a new shortage" {
  var daily = Game(each(1, 2, 3))
  var open_ended = copy daily, counted = copy daily
  loop {
    told = daily.respond("wait 1")
    if told.contains("FAMINE:") or told.contains("SHORTAGE:") { break }
  }

  _ = open_ended.respond("wait")
  _ = counted.respond("wait 100")
  expect open_ended.world.today == daily.world.today
  expect daily.world.today < counted.world.today and counted.prompt().contains("9 Jun")
}

test "a ship may be sent on 30 October, and is only warned of if she'll be late" {
  var game = Game(1)
  expect play(edit game, ["wait 243", "order wren buy 1 salt", "send wren 0"])
    .ends_with("on 31 Oct.")
  expect play(edit game, ["order petrel sail fen", "send petrel 0"]).ends_with("""
    on 6 Nov. That's after the note falls due.
    At worst he could be home as late as 12 Nov, after the note falls due.
    """)
}

test "wages can overdraw the strongbox, and the debt counts at the close" {
  var game = Game(1)
  _ = play(edit game, [
    "order marigold sail kes; buy spice; sail jor; sail lan",
    "send marigold 9000",
    "wait 99",
  ])
  debt = game.house.cash
  expect debt < 0
  expect play(edit game, ["again marigold", "send marigold 1"])
    .contains("stands at only {debt.with_commas()}")
  expect game.respond("wait 999")
    .lines()
    .any(line => line.contains("In the strongbox") and line.ends_with(" {debt.with_commas()}"))
}

test "a house that does nothing is bankrupt on the day that the note falls due" {
  var game = Game(1)
  expect game.respond("retire").contains("41,000 crowns short") and not game.is_over

  ending = game.respond("wait 9223372036854775807")
  expect game.is_over
    and ending.contains("closed on 31 Oct")
    and ending.contains("You are bankrupt")
}

test "the books stay open, at a price, until the last ship is home" {
  var game = Game(1)
  _ = play(edit game, ["wait 240", "order wren buy 5 salt; sail jor", "send wren 900", "wait 1"])
  expect game.respond("retire").contains("until every ship is home")
  expect game.respond("wait 99").contains("The note is due.") and game.world.today == bank.due_day
  expect play(edit game, ["order petrel sail fen", "send petrel 0"])
    .contains("will let no ship leave")

  ending = game.respond("wait 99")
  late = game.world.today - bank.due_day
  expect game.is_over and late >= 15 and ending.contains("5 salt, sold at Aldermouth on")
  expect ending.contains("closed on {date(game.world.today)}.")
    and ending.contains("sold at Aldermouth on {date(game.world.today)} ")
  expect ending.contains("Fees for {late} days late")
    and ending.contains("-{(late * 600).with_commas()}")
}

test "a careful trader can retire solvent" {
  var game = Game(each(1, 2)), ending = ""
  while not game.is_over { ending = trade_steadily(edit game) }
  expect ending.contains("You retire solvent")
}

test "a house that can pay may retire early, and its unsold cargo counts" {
  var game = Game(1)
  while game.house.cash < bank.note and not game.is_over { _ = trade_steadily(edit game) }
  while not game.house.is_fleet_home() { _ = game.respond("wait") }
  _ = play(edit game, ["order wren sell timber; sell grain; buy 3 salt", "send wren 500", "wait"])

  ending = game.respond("retire")
  expect game.is_over and game.world.today < bank.due_day and ending.contains("You retire solvent")

  amounts = ending.lines()
    .filter(line => line.starts_with("  "))
    .map(line => { number(line.words().last() else "") })

  expect amounts[0] == game.house.cash and ending.contains("salt, sold at Aldermouth")
  expect amounts[..amounts.size - 1].sum() == amounts.last()
}

// Books a voyage that took no time, and brought home just this.
fn Game.receive_windfall(edit self, ship: Ship, crowns: Size, cargo: Cargo = [0; 6]) {
  @house.write(ship, [:sail(atlas.home)])
  _ = @house.send(ship, 0, @world.today)
  _ = @house.settle(Account(ship, crowns, cargo), @world.today)
}

test "retiring early takes the whole note in the strongbox, and not a crown more" {
  var game = Game(1)
  game.receive_windfall(:wren, 40_999, [30, 0, 0, 0, 0, 0])
  expect game.respond("retire").starts_with("The strongbox is 1 crown short") and not game.is_over

  game = Game(1)
  game.receive_windfall(:wren, 41_000)
  expect game.respond("retire") == """
    The books are closed on 1 Mar.
      In the strongbox                              50,000
      The bank's note                              -50,000
      Balance                                            0
    You retire solvent, to two rooms over a chandler's, where nobody duns you.
    """
  expect game.is_over
}

// Sells lot by lot, and returns how many were sold and what they fetched.
fn hawk(lots: Int, opening_price: Int) -> (Int, Int) {
  var price = opening_price, crowns = 0
  for sold in 0..lots {
    if price == 1 { return (sold, crowns) }
    price -= 1 + price / 121
    crowns += price
  }

  (lots, crowns)
}

test "every ship's unsold cargo counts toward the note, to the last crown" {
  var game = Game(1)
  _ = game.respond("wait 243")
  var last_day = copy game
  _ = last_day.respond("wait 1")
  report = copy last_day.world.home_news().reports[atlas.home]

  // There's more salt than the market will take.
  (salt, for_salt) = hawk(110, report.price(:salt))
  (spice, for_spice) = hawk(10, report.price(:spice))
  expect salt < 110 and spice == 10

  lacking = each(0, 1)
  cash = 50_000 - for_salt - for_spice - lacking
  game.receive_windfall(:marigold, Size(cash - 9000), [0, 50, 0, 0, 0, 0])
  game.receive_windfall(:petrel, 0, [0, 37, 0, 0, 0, 3])
  game.receive_windfall(:wren, 0, [0, 23, 0, 0, 0, 7])

  lines = game.respond("wait").lines().map(unpadded).last_items(8).map(it => copy it)
  expect lines[..7] == [
    "The books are closed on 31 Oct.",
    "In the strongbox {cash.with_commas()}",
    "{salt} salt, sold at Aldermouth on 31 Oct {for_salt.with_commas()}",
    "{110 - salt} salt, which found no buyer 0",
    "10 spice, sold at Aldermouth on 31 Oct {for_spice.with_commas()}",
    "The bank's note -50,000",
    "Balance {-lacking}",
  ]

  expect lines[7].starts_with(if lacking == 0 { "You retire solvent" } else { "You are bankrupt" })
}

type Load = Int where 0 <= it <= 50

test "the closing figures list every lot that was aboard" (
  loads: [(Good, Load); 3],
  glut: (Good, u8),
) {
  var game = Game(1), aboard = Map<Text, Int>(), listed = Map<Text, Int>()
  for ship in Ship.all {
    (good, load) = loads[Int(ship)]
    lots = Size(min(load, ship.hold))
    var cargo: Cargo = [0; 6]
    cargo[Int(good)] = lots
    game.receive_windfall(ship, 20_000, cargo)
    if lots > 0 { aboard.get_or_insert(good.name, 0) += lots }
  }

  // Someone else has sold here first, perhaps all that the market will take.
  _ = game.world.auction(glut.0, glut.1)

  for line in game.respond("retire").lines() {
    if line.words().list() is [lots, good, ..] and good.ends_with(",") {
      listed.get_or_insert(good.trim_suffix(","), 0) += number(lots)
    }
  }

  expect listed == aboard
}

// The only lines that may have a number without a port and a date. None of them gives a price that
// was seen in a market.
const priceless = [
  "Known to have sailed for it",
  "Fresh prices from",
  "in wages for",
  "(holds ",
  "takes your instructions",
  "expect him on",
  "== ",
]

const season = List.filled_by(200, day => date(day))

fn has_place_and_date(line: Str) -> Bool {
  atlas.Port.all.any(place => line.contains(place.title)) and season.any(day => line.contains(day))
}

test "every price that's shown has its place and its date" (seed: u16) {
  var game = Game(seed), shown = ""
  _ = play(edit game, ["order petrel sail kes or hes to buy spice; buy spice", "send petrel 2000"])
  while game.world.today < 120 {
    shown.add("{trade_steadily(edit game)}\n")
    for command in ["prices", "news", "news fennick", "fleet"] {
      shown.add("{game.respond(command)}\n")
    }
  }

  expect shown.contains("(price ") and shown.contains("Had word of")
  for line in shown.lines().filter(line => line.bytes.any(it => it.is_digit())) {
    words = line.words().list()
    is_own_instruction = words[0].ends_with(".")
    is_reconciliation = words.any(word => word.starts_with("+"))
    expect has_place_and_date(line)
      or is_own_instruction
      or is_reconciliation
      or priceless.any(phrase => line.contains(phrase))
  }
}

test "looking at things, or a mistake, changes nothing" {
  var game = Game(1), untouched = Game(1)
  for line in [
    "help", "prices", "news", "news jorrow", "chart jor", "fleet", "account wren", "", "send",
    "due",
  ] {
    expect not game.respond(line).is_empty()
  }

  expect play(edit game, ["wait 30", "prices"]) == play(edit untouched, ["wait 30", "prices"])
}

test "the help tells of the price book and the clerk, and how he guesses" {
  var game = Game(1)
  help = game.respond("help")
  for phrase in [
    "prices [PORT]",
    "estimate SHIP CROWNS",
    "ventures SHIP [PORT]",
    "30 days old",
    "takes her to be empty",
  ] {
    expect help.contains(phrase)
  }
}

test "asking the clerk changes nothing" {
  var game = Game(15)
  _ = game.respond("order wren buy wool; sail ilv or bri to sell wool; sell wool")
  var untouched = copy game
  for line in ["prices ilvane", "ventures wren", "ventures petrel jor", "estimate wren 9000"] {
    expect game.respond(line).lines().size > 2
  }

  for line in ["estimate wren 9000", "send wren 9000", "wait 30", "prices", "ventures wren ilv"] {
    expect game.respond(line) == untouched.respond(line) and game.prompt() == untouched.prompt()
  }
}

test "an estimate is refused just when a sailing would be, and in the same words" {
  var game = Game(1)
  _ = game.respond(each("wait 1", "wait 243"))
  _ = play(edit game, ["order petrel sail jor", "send petrel {each(0, 9000)}", "wait 1"])
  ship = each("wren", "petrel")
  _ = game.respond("order {ship} {each("", "sail fen")}")

  purse = each("0", "9000", "9001", "-1")
  estimated = game.respond("estimate {ship} {purse}")
  sent = game.respond("send {ship} {purse}")
  if sent.contains("takes your instructions") {
    expect estimated.starts_with("The clerk's estimate")
  } else {
    expect estimated == sent
  }
}

const looks = [
  "prices", "news", "fleet", "account marigold", "account petrel", "account wren", "retire",
  "chart", "due", "ventures marigold", "ventures petrel", "ventures wren",
]

// All that the player can see without letting a day go by.
fn Game.look_around(edit self, place: atlas.Port) -> List<Text> {
  var shown: List<Text> = [@prompt(), @respond("news {place}")]
  for line in looks { shown.push(@respond(line)) }
  shown
}

// What the price book and the clerk have to say of a port. He only estimates for a ship that's at
// the quay, so he's given a new house.
fn Game.ask_clerk(self, place: atlas.Port) -> List<Text> {
  var game = Game { ..self, house: House() }
  questions: List<Text> = [
    "prices {place}",
    "ventures wren",
    "ventures wren {place}",
    "order wren buy 9 wool; sail {place} or fen to sell wool; sell wool; sail {place}; buy salt",
    "estimate wren 3000",
  ]

  questions.map(line => game.respond(line))
}

type Abroad = atlas.Port where it != atlas.home

// Two games, in which one port has just been made to differ. The Wren is on her way to trade there,
// the Petrel will choose by news of it, and the Marigold is making short trips. The Wren's next
// instructions would make her late, so a wait that took her to be home would warn of them.
fn two_games(seed: Int, source: Abroad, via: atlas.Port) -> (Game, Game) {
  var first = Game(seed)
  _ = play(edit first, [
    "order wren buy 9 wool; sail {source}; sell wool min 160 else {via} any; buy 5 salt; sail lan",
    "order petrel sail {via}; sail {source} or fen to buy grain; buy 9 grain max 120 else dun",
    "order marigold buy 5 salt; sail dun; sell salt",
    "send wren 3000",
    "send petrel 2000",
    "send marigold 900",
    "wait 1",
  ])

  _ = first.respond("order wren {"sail jor; sail lan; ".repeat(7)}")

  var second = copy first
  world.alter(edit second.world, source, seed + 1)
  (first, second)
}

test "the player is shown nothing of what happens in a port until a ship brings word" (
  seed: u16,
  source: Abroad,
  via: atlas.Port,
) {
  set_time_limit(120s)
  var (first, second) = two_games(seed, source, via)
  var word = world.Word(source, first.world.today)
  loop {
    expect first.look_around(source) == second.look_around(source)
    expect first.ask_clerk(source) == second.ask_clerk(source)
    resend = ["again marigold", "send marigold 900"]
    expect play(edit first, resend[..]) == play(edit second, resend[..])

    word.spread(first.world, second.world)
    if word.has_reached(atlas.home) { break }

    expect first.respond("wait 1") == second.respond("wait 1")
    word.expect_no_leak(first.world, second.world)
  }

  // There was something to hide.
  while first.house.berth(:wren).away is not none { _ = first.respond("wait") }
  while second.house.berth(:wren).away is not none { _ = second.respond("wait") }
  expect first.look_around(source) != second.look_around(source)
  expect first.ask_clerk(source) != second.ask_clerk(source)
}

// The day on which word reaches home, if no more ships are sent.
fn day_of_word(take first: World, take second: World, source: Abroad) -> Day {
  var word = world.Word(source, first.today)
  while not word.has_reached(atlas.home) {
    word.spread(first, second)
    _ = first.pass_day()
    _ = second.pass_day()
  }

  first.today
}

test "a wait isn't cut short by what no ship has told of" (
  seed: u16,
  source: Abroad,
  via: atlas.Port,
) {
  var (first, second) = two_games(seed, source, via)
  word_comes = day_of_word(first.world, second.world, source)
  loop {
    told = (first.respond("wait"), second.respond("wait"))
    if min(first.world.today, second.world.today) >= word_comes { break }
    expect told.0 == told.1 and first.prompt() == second.prompt()
  }
}
