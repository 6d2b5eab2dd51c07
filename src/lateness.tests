// The warning that a ship could be home after the note falls due.
import ./atlas { Port, sailing_days }
import ./game { Game, house_of, world_of }
import ./helpers { game_after, play, typed }
import ./limits
import ./orders { Instruction }

fn warning(day: Str) -> Text {
  "At worst he could be home as late as {day}, after the note falls due."
}

fn wait_warning(ship: Str, day: Str) -> Text {
  "If you send the {ship} now, she could be home as late as {day}, after the note falls due."
}

test "a fallback or a choice that could make a ship late is warned of, before she's sent" {
  var played = Game(15)
  _ = played.respond("wait 228")
  listed = """
    To Captain Sable of the Wren, for the next voyage:
      1. buy 10 wool
      2. sail Brinewick
      3. sell all wool min 900 else Hespera any
      Then come home.
    """

  expect played.respond("order wren buy 10 wool; sail bri; sell wool min 900 else hespera any")
    == "{listed}\n{warning("17 Nov")}"
  expect played.respond("send wren 2000") == """
    Captain Sable takes your instructions and 2,000 crowns, and begins in the morning.
    With fair winds and no change of plan, expect him on 24 Oct.
    At worst he could be home as late as 17 Nov, after the note falls due.
    """

  expect played.respond("order petrel sail jorrow or gullhallow to sell wool; sail hespera")
    .ends_with("Then come home.\n{warning("24 Nov")}")
  expect played.respond("strike petrel 1").ends_with("Then come home.\n{warning("7 Nov")}")

  // The Wren is away, so she can't be sent today.
  expect played.respond("again wren") == listed
}

test "a worst day of 31 October needs no warning, and staying in port is no crossing" {
  var played = Game(15)
  expect played.respond("order wren {"sail jorrow; sail lantry; ".repeat(6)} sail lantry")
    .ends_with("Then come home.")

  expect played.respond("wait 1")
    == "No fresh prices have come in.\n{wait_warning("Wren", "1 Nov")}"
  expect played.respond("order wren").ends_with("Then come home.\n{warning("1 Nov")}")
  expect played.respond("send wren 0").ends_with("expect him on 23 Sep.\n{warning("1 Nov")}")
}

test "a ship may be sent on 30 October, and is only warned of if she'll be late" {
  var played = Game(1)
  expect play(edit played, ["wait 243", "order wren buy 1 salt", "send wren 0"])
    .ends_with("on 31 Oct.")
  expect play(edit played, ["order petrel sail fen", "send petrel 0"]).ends_with("""
    on 6 Nov. That's after the note falls due.
    At worst he could be home as late as 12 Nov, after the note falls due.
    """)
}

test "forty choices in a row are answered, though their routes are too many to try" {
  var played = Game(15)
  choices = "sail fennick or corvessa or dunmarrow to buy salt;".repeat(40)
  expect played.respond("order marigold {choices}").ends_with(warning("28 Feb 1722"))
}

type Lines = List<Instruction> where 1 <= it.size <= 4

// Every list of ports that the lines could take a captain through, from home and back.
fn routes(lines: [Instruction]) -> List<List<Port>> {
  var found: List<List<Port>> = [[home]]
  for line in lines + [:sail(home)] {
    ways: List<List<Port>> = match line {
      :sail(to) => [[to]]
      :choose(choice) => Port.all.filter(it => choice.ports.has(it)).map(it => List.filled(1, it))
      :trade(trade) => List.filled_by(trade.fallbacks.size + 1, count => {
        trade.fallbacks[..count].map(it => it.to)
      })
    }

    found = found.flat_map(route => ways.map(way => route + way))
  }

  found
}

fn days_in_foul_weather(route: [Port]) -> Int {
  var days = 0
  for at in 1..route.size {
    if route[at] != route[at - 1] { days += sailing_days(route[at - 1], route[at]) + 3 }
  }

  days
}

fn worst_day(played: Game, lines: [Instruction]) -> Day {
  longest = routes(lines).map(days_in_foul_weather).max() else panic("there's always a route")
  world_of(played).today + 1 + longest
}

// What comes between a list of instructions and its warning.
fn remarks(lines: [Instruction]) -> List<Text> {
  var found = List<Text>()
  for at, line in lines {
    :trade(trade) = line else continue
    in_force = [trade.limit] + trade.fallbacks.map(it => it.limit)
    if in_force[..trade.fallbacks.size].any(it => it is none) { found.push(limits.remark(at + 1)) }
  }

  found
}

type DaysLeft = Int where 1 <= it <= 100

test "each reply warns of the last day of the longest route, just if that's too late" (
  ship: Ship,
  lines: Lines,
  days_left: DaysLeft,
) {
  set_time_limit(120s)
  var played = Game(1)
  _ = played.respond("wait {244 - days_left}")
  worst = worst_day(played, lines)
  warnings: List<Text> = if worst > 303 { [warning(date(worst))] } else { [] }

  _ = played.respond("order {ship} sail jorrow")
  _ = played.respond("order {ship} {typed(lines)}")
  for command in ["strike {ship} 1", "order {ship}"] {
    expect played.respond(command).lines()[lines.size + 2..].map(it => copy it)
      == remarks(lines) + warnings
  }

  expect played.respond("send {ship} 0").lines()[2..].map(it => copy it) == warnings
}

test "a ship that's sent on the last day with no warning is home by 31 October" (
  seed: u16,
  ship: Ship,
  lines: Lines,
) {
  set_time_limit(120s)
  var idle = Game(seed), unwarned: Game? = none
  _ = idle.respond("wait 120")
  _ = idle.respond("order {ship} buy 10 wool; {typed(lines)}")
  while not idle.is_over {
    var sent = copy idle
    if sent.respond("send {ship} 3000").contains("after the note falls due") { break }
    unwarned = sent
    _ = idle.respond("wait 1")
  }

  var played = unwarned else return
  _ = played.respond("wait 999")
  expect house_of(played).is_fleet_home() and world_of(played).today <= 303
}

test "instructions that are copied out again are warned of too" {
  var played = game_after(15, ["order wren sail dun", "send wren 0", "wait 99"])
  expect played.respond("again wren").ends_with("Then come home.")

  _ = played.respond("wait {302 - world_of(played).today}")
  expect played.respond("again wren").ends_with("Then come home.\n{warning("12 Nov")}")
}

test "there's no warning with nothing written, or once no ship may be sent" {
  var played = game_after(15, ["wait 243", "order wren sail jor", "send wren 0"])
  expect played.respond("order petrel sail dun").ends_with(warning("12 Nov"))
  expect played.respond("strike petrel").ends_with(orders.forms)

  _ = played.respond("wait 1")
  expect played.respond("order petrel sail dun").ends_with("Then come home.")
}

test "instructions that were written while she was away are warned of as she comes home" {
  var played = game_after(1, ["wait 230", "order wren sail fen", "send wren 0"])
  expect played.respond("order wren sail jorrow").ends_with("Then come home.")
  expect played.respond("wait 99")
    .ends_with("\nFresh prices from 8 ports.\n{wait_warning("Wren", "19 Nov")}")
  expect played.respond("send wren 0").ends_with(warning("19 Nov"))
}

test "each wait before 31 October warns of the ships at the quay that could now be late" {
  var played = game_after(15, ["wait 229", "order wren sail fen", "order petrel sail cor"])

  expect played.respond("wait 2").ends_with("Fresh prices from Jorrow, Kestrand.")
  expect played.respond("wait 1")
    == "No fresh prices have come in.\n{wait_warning("Petrel", "1 Nov")}\n{wait_warning("Wren", "1 Nov")}"

  _ = play(edit played, ["send petrel 0", "order petrel sail jorrow"])
  expect played.respond("wait 1").ends_with("Ilvane, Jorrow.\n{wait_warning("Wren", "2 Nov")}")
  expect played.respond("wait 99")
    .ends_with("8 ports.\n{wait_warning("Petrel", "20 Nov")}\n{wait_warning("Wren", "8 Nov")}")
  expect not played.respond("wait 99").contains("If you send") and played.is_over
}

// What a wait should end with, after its fresh prices.
fn wait_warnings(played: Game) -> List<Text> {
  Ship.all.filter_map(ship => {
    berth = house_of(played).berth(ship)
    may_leave = world_of(played).today < 303 and berth.away is none and not berth.draft.is_empty()
    worst = worst_day(played, berth.draft)
    if may_leave and worst > 303 { wait_warning(ship.title, date(worst)) } else { none }
  })
}

type Days = Int where 1 <= it <= 12

type Move =
  | sail(Ship, Port)
  | choose(Ship, Port, Port)
  | strike(Ship)
  | again(Ship)
  | send(Ship)
  | wait(Days?)

fn Move.line(self) -> Text {
  match self {
    :sail(ship, to) => "order {ship} sail {to}"
    :choose(ship, first, second) => "order {ship} sail {first} or {second} to buy salt"
    :strike(ship) => "strike {ship} 1"
    :again(ship) => "again {ship}"
    :send(ship) => "send {ship} 0"
    :wait(days) => "wait {days.map(it => "{it}") else ""}"
  }
}

// The day that a line of a reply gives as a ship's worst, if it's a warning.
fn day_warned_of(line: Str) -> Text? { copy (try line.cut_text(" as late as ").1).cut(',').0 }

type Autumn = Int where 210 <= it <= 243

test "whatever the player does, send only gives a warning that he has already had that day" (
  seed: u16,
  days: Autumn,
  moves: [Move; 12],
) {
  set_time_limit(120s)
  var played = Game(seed), shown = List<(Day, Ship, List<Instruction>, Text)>()
  opening: List<Move> = [:sail(:wren, :fennick), :send(:wren), :sail(:petrel, :corvessa)]
  _ = played.respond("wait {days}")
  for move in opening + moves {
    reply = played.respond(move.line())
    if played.is_over { break }

    today = world_of(played).today
    for ship in Ship.all {
      draft = copy house_of(played).berth(ship).draft
      for line in reply.lines() {
        is_hers = line.contains("the {ship.title} ") or move.line().contains(" {ship}")
        if is_hers and day_warned_of(line) is some(day) { shown.push((today, ship, draft, day)) }
      }

      var sent = copy played
      if day_warned_of(sent.respond("send {ship} 0")) is some(day) {
        expect shown.has((today, ship, draft, day))
      }
    }

    if move is :wait(_) {
      lines = reply.lines()
      prices_at = lines.find_last_where(it => it.contains("resh prices")) else panic("no prices")
      expect lines[prices_at + 1..].map(it => copy it) == wait_warnings(played)
    }
  }
}
