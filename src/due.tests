// When each ship is due, as the player reads it.
import ./account { Entry }
import ./atlas { Port, Ship, home, sailing_days }
import ./calendar { Day, date }
import ./game { Game, house_of, world_of }
import ./helpers { game_after, one_line, typed }
import ./orders { Instruction }
import ./world

fn due_line(edit played: Game, ship: Ship) -> Text { played.respond("due").lines()[Int(ship)] }

const all_at_the_quay = """
  The Marigold is at the quay.
  The Petrel is at the quay.
  The Wren is at the quay.
  """

const grain_voyage =
  "sail fennick; buy grain max 110; sail corvessa; sell grain min 120 else dunmarrow min 100"

test "each ship is at the quay, or is due on the day that she was expected when she was sent" {
  var played = Game(15)
  expect played.respond("due") == all_at_the_quay

  played = game_after(15, [
    "order wren {grain_voyage}",
    "send wren 3000",
    "order petrel buy 5 wool",
    "send petrel 1000",
  ])
  expect played.respond("due") == """
    The Marigold is at the quay.
    The Petrel should be home on 2 Mar, in 1 day.
    The Wren should be home on 12 Mar, in 11 days.
    """

  _ = played.respond("wait 1")
  expect played.respond("due") == """
    The Marigold is at the quay.
    The Petrel is at the quay.
    The Wren should be home on 12 Mar, in 10 days.
    """
}

test "a call at home is a port like any other, and the next voyage's instructions don't count" {
  var played = game_after(15, [
    "order wren sail fen; buy grain max 110; sail home; sail dun; sell grain; sail home; sail cor",
    "send wren 3000",
    "order wren sail jorrow",
  ])
  expect due_line(edit played, :wren) == "The Wren should be home on 20 Mar, in 19 days."

  _ = played.respond("wait 8")
  expect due_line(edit played, :wren) == "The Wren should be home on 21 Mar, in 12 days."
}

test "a fallback or a choice that's made at home moves the date that day, later or earlier" {
  var played = game_after(15, [
    "order marigold buy wool max 100 else gullhallow max 150 else lantry; sail ilvane; sell wool",
    "send marigold 4000",
    "order petrel sail hes or cor to buy wine; buy 10 wine; sail fen or jor to sell wine; sell wine",
    "send petrel 3000",
  ])
  expect played.respond("due") == """
    The Marigold should be home on 10 Mar, in 9 days.
    The Petrel should be home on 22 Mar, in 21 days.
    The Wren is at the quay.
    """

  _ = played.respond("wait 1")
  expect played.respond("due") == """
    The Marigold should be home on 24 Mar, in 22 days.
    The Petrel should be home on 12 Mar, in 10 days.
    The Wren is at the quay.
    """
}

test "a fallback in another port moves the date when his letter comes, and not before" {
  var played = game_after(7, [
    "order wren sail corvessa; buy 10 wine max 50 else lantry any; sail home; sell wine",
    "send wren 4000",
  ])
  expect due_line(edit played, :wren) == "The Wren should be home on 8 Mar, in 7 days."

  // She fell back on 5 March, but no ship has told of it.
  _ = played.respond("wait 6")
  expect due_line(edit played, :wren) == "The Wren should be home on 8 Mar, in 1 day."

  expect played.respond("wait 1").contains("5 Mar  Corvessa    Fell back on Lantry.")
  expect due_line(edit played, :wren) == "The Wren should be home on 22 Mar, in 14 days."

  _ = played.respond("wait 3")
  expect due_line(edit played, :wren) == "The Wren should be home on 22 Mar, in 11 days."
}

test "from the day that she's due until she comes, she should have been home" {
  var played =
    game_after(34, ["order petrel sail fennick; buy 10 grain", "send petrel 2000", "wait 6"])
  expect due_line(edit played, :petrel) == "The Petrel should be home on 8 Mar, in 1 day."
  for _ in 0..2 {
    _ = played.respond("wait 1")
    expect due_line(edit played, :petrel) == "The Petrel should have been home on 8 Mar."
  }

  _ = played.respond("wait 5")
  expect played.respond("due") == all_at_the_quay
}

test "a date after 31 October is remarked on" {
  var played = game_after(15, [
    "wait 237",
    "order wren sail fennick",
    "send wren 0",
    "order petrel sail ilvane",
    "send petrel 0",
  ])
  expect played.respond("due") == """
    The Marigold is at the quay.
    The Petrel should be home on 2 Nov, in 9 days. That's after the note falls due.
    The Wren should be home on 31 Oct, in 7 days.
    """
}

test "due takes nothing after it, and can be cut short" {
  var played = Game(15)
  expect played.respond("due wren") == "Write it as: due"
  expect played.respond(each("d", "du", "DUE")) == all_at_the_quay
}

test "the help tells of due, and what it goes by" {
  var played = Game(15)
  help = played.respond("help")
  expect help.lines().any(line => line.starts_with("due "))
  expect help.contains("sailing that you've had word of")
}

test "a ship that's overdue and late is remarked on too" {
  // She leaves Jorrow on 10 November, with crossings of 17 days and 8 to go.
  var played = game_after(1, ["wait 243", "order wren sail jorrow; sail lantry", "send wren 0"])
  while not played.is_over and due_line(edit played, :wren).contains("should be") {
    _ = played.respond("wait 1")
  }

  expect due_line(edit played, :wren)
    == "The Wren should have been home on 5 Dec. That's after the note falls due."
}

test "slow crossings and a fallback that no ship has told of leave the date alone" {
  // She's a day late at Corvessa on 10 March, falls back, and leaves Dunmarrow on the 16th.
  var played = game_after(15, ["order wren {grain_voyage}", "send wren 3000", "wait 9"])
  expect world.voyage_of(world_of(played), :wren)?.bound_for == :dunmarrow
  expect due_line(edit played, :wren) == "The Wren should be home on 12 Mar, in 2 days."
}

// The day that a ship gets home, if she leaves the first port on `day` and calls at all the others.
fn day_after(route: [Port], day: Day) -> Day {
  var reached = day
  for at in 1..route.size { reached += sailing_days(route[at - 1], route[at]) }
  reached
}

// This goes by her captain's own account at sea, as far as the day of his latest word.
fn due_by_hand(written: [Instruction], sent_on: Day, heard_of: [Entry]) -> Day {
  sailing = heard_of.last_where(entry => entry.next != entry.place)
  var route: List<Port> = if sailing is some(it) { [it.place, it.next] } else { [home] }
  for line, instruction in written {
    if sailing is some(it) and line <= it.step.line { continue }
    if instruction is :sail(to) { route.push(to) }
    if instruction is :choose(choice) { route.push(choice.ports[0]) }
  }

  day_after(route + [home], sailing?.day else (sent_on + 1))
}

fn line_by_hand(played: Game, ship: Ship) -> Text {
  today = world_of(played).today
  voyage = world.voyage_of(world_of(played), ship) else return "The {ship.title} is at the quay."
  departure = house_of(played).berth(ship).away else panic("a ship that's at sea was sent")
  last_word = world_of(played).home_news().letters.get(ship)?.day else 0
  heard_of = voyage.account.entries.filter(entry => entry.day <= last_word)

  day = due_by_hand(departure.instructions, departure.day, heard_of)
  late = if day >= 304 { " That's after the note falls due." } else { "" }
  match day - today {
    1 => "The {ship.title} should be home on {date(day)}, in 1 day.{late}"
    days if days > 1 => "The {ship.title} should be home on {date(day)}, in {days} days.{late}"
    else => "The {ship.title} should have been home on {date(day)}.{late}"
  }
}

type Lines = List<Instruction> where it.size <= 3
type Voyages = List<Lines> where it.size <= 2

test "every day, with three ships out and sent again, each date is the one worked out by hand" (
  seed: u16,
  voyages: [Voyages; 3],
) {
  set_time_limit(120s)
  var played = Game(seed), left = copy voyages
  while not played.is_over {
    for ship in Ship.all.filter(it => house_of(played).berth(it).away is none) {
      lines = left[Int(ship)].pop() else continue
      _ = played.respond("order {ship} buy 2 salt; {typed(lines)}")
      sent = played.respond("send {ship} {house_of(played).cash.clamp(0, 1000)}")
      (_, some(expected)) = sent.cut_text("expect him on ") else continue
      expect due_line(edit played, ship).contains("should be home on {expected.cut('.').0}, in ")
    }

    expect played.respond("due") == Ship.all.map(ship => line_by_hand(played, ship)).join("\n")
    if house_of(played).is_fleet_home() { break }
    _ = played.respond("wait 1")
  }
}

type Calls = List<Port> where 1 <= it.size <= 5

test "with only the weather to change her plans, a date only slips, and she's never home sooner" (
  seed: u16,
  calls: Calls,
) {
  set_time_limit(120s)
  route = one_line(calls.map(port => "sail {port}"))
  var played = game_after(seed, ["order wren {route}", "send wren 0"]), latest = 0
  while house_of(played).berth(:wren).away is not none {
    line = due_line(edit played, :wren)
    day = dates.find_where(it => line.contains(" on {it}")) else panic("{line} has no date")
    expect day >= latest
    latest = day
    _ = played.respond("wait 1")
  }

  expect world_of(played).today >= latest
}

const dates = List.filled_by(200, day => date(day))
