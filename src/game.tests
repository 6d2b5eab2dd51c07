import ./helpers { number, one_line, play, steady_rounds, trade_steadily, typed, unpadded }
import ./world

// These let other modules' tests look behind the screen.
pub fn world_of(game: Game) -> edit World { game.world }
pub fn house_of(game: Game) -> edit House { game.house }

test "the voyage in the README is told just as it's shown there" {
  var game = Game(15)
  expect play(edit game, [
    "order wren sail fennick; buy grain max 110",
    "order wren sail corvessa; sell grain min 120 else dunmarrow min 100",
    "send wren 3000",
    "wait 30",
    "account wren",
  ]) == """
    Captain Sable's account of the Wren's voyage:
       2 Mar  Aldermouth  Sailed for Fennick.
       5 Mar  Fennick     Bought 30 grain for 2,565 (price 70 to 100).
       5 Mar  Fennick     Sailed for Corvessa.
      10 Mar  Corvessa    Sold 17 grain for 2,329 (price 155 to 121). Too cheap.
      10 Mar  Corvessa    Fell back on Dunmarrow.
      16 Mar  Dunmarrow   Sold 13 grain for 4,303 (price 352 to 313).
      16 Mar  Dunmarrow   Sailed for Aldermouth.

              Sailed with     Got    Gave  Came home with
      crowns        3,000  +6,632  -2,565           7,067
      grain             0     +30     -30               0

      After 324 in wages for 18 days, the voyage gained 3,743 crowns.
    """
}

test "only a wait with no number stops at word of a new shortage" {
  var daily = Game(each(1, 2, 3))
  var open_ended = copy daily, counted = copy daily
  loop {
    told = daily.respond("wait 1")
    if told.contains("FAMINE:") or told.contains("SHORTAGE:") { break }
  }

  _ = open_ended.respond("wait")
  _ = counted.respond("wait 100")
  expect open_ended.world.today == daily.world.today
  expect daily.world.today < counted.world.today and counted.prompt().contains("9 Jun")
}

test "a ship may be sent on 30 October, and is only warned of if she'll be late" {
  var game = Game(1)
  expect play(edit game, ["wait 243", "order wren buy 1 salt", "send wren 0"])
    .ends_with("on 31 Oct.")
  expect play(edit game, ["order petrel sail fen", "send petrel 0"]).ends_with("""
    on 6 Nov. That's after the note falls due.
    At worst he could be home as late as 12 Nov, after the note falls due.
    """)
}

// The only lines that may have a number without a port and a date. None of them gives a price that
// was seen in a market.
const priceless = [
  "Known to have sailed for it",
  "Fresh prices from",
  "in wages for",
  "(holds ",
  "takes your instructions",
  "expect him on",
  "== ",
]

const season = List.filled_by(200, day => date(day))

fn has_place_and_date(line: Str) -> Bool {
  atlas.Port.all.any(place => line.contains(place.title)) and season.any(day => line.contains(day))
}

test "every price that's shown has its place and its date" (seed: u16) {
  var game = Game(seed), shown = ""
  _ = play(edit game, ["order petrel sail kes or hes to buy spice; buy spice", "send petrel 2000"])
  while game.world.today < 120 {
    shown.add("{trade_steadily(edit game)}\n")
    for command in ["prices", "news", "news fennick", "fleet"] {
      shown.add("{game.respond(command)}\n")
    }
  }

  expect shown.contains("(price ") and shown.contains("Had word of")
  for line in shown.lines().filter(line => line.bytes.any(it => it.is_digit())) {
    words = line.words().list()
    is_own_instruction = words[0].ends_with(".")
    is_reconciliation = words.any(word => word.starts_with("+"))
    expect has_place_and_date(line)
      or is_own_instruction
      or is_reconciliation
      or priceless.any(phrase => line.contains(phrase))
  }
}

test "looking at things, or a mistake, changes nothing" {
  var game = Game(1), untouched = Game(1)
  for line in [
    "help", "prices", "news", "news jorrow", "chart jor", "fleet", "account wren", "", "send",
    "due",
  ] {
    expect not game.respond(line).is_empty()
  }

  expect play(edit game, ["wait 30", "prices"]) == play(edit untouched, ["wait 30", "prices"])
}

test "the help tells of the price book and the clerk, and how he guesses" {
  var game = Game(1)
  help = game.respond("help")
  for phrase in [
    "prices [PORT]",
    "estimate SHIP CROWNS",
    "ventures SHIP [PORT]",
    "30 days old",
    "takes her to be empty",
  ] {
    expect help.contains(phrase)
  }
}

test "asking the clerk changes nothing" {
  var game = Game(15)
  _ = game.respond("order wren buy wool; sail ilv or bri to sell wool; sell wool")
  var untouched = copy game
  for line in ["prices ilvane", "ventures wren", "ventures petrel jor", "estimate wren 9000"] {
    expect game.respond(line).lines().size > 2
  }

  for line in ["estimate wren 9000", "send wren 9000", "wait 30", "prices", "ventures wren ilv"] {
    expect game.respond(line) == untouched.respond(line) and game.prompt() == untouched.prompt()
  }
}

test "an estimate is refused just when a sailing would be, and in the same words" {
  var game = Game(1)
  _ = game.respond(each("wait 1", "wait 243"))
  _ = play(edit game, ["order petrel sail jor", "send petrel {each(0, 9000)}", "wait 1"])
  ship = each("wren", "petrel")
  _ = game.respond("order {ship} {each("", "sail fen")}")

  purse = each("0", "9000", "9001", "-1")
  estimated = game.respond("estimate {ship} {purse}")
  sent = game.respond("send {ship} {purse}")
  if sent.contains("takes your instructions") {
    expect estimated.starts_with("The clerk's estimate")
  } else {
    expect estimated == sent
  }
}
