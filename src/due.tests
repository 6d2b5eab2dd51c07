// When each ship is due, as the player reads it.
import ./atlas { Ship }
import ./game { Game }

fn after(seed: Int, lines: [Str]) -> Game {
  var played = Game(seed)
  for line in lines { _ = played.respond(line) }
  played
}

fn due_line(edit played: Game, ship: Ship) -> Text { played.respond("due").lines()[Int(ship)] }

const all_at_the_quay = """
  The Marigold is at the quay.
  The Petrel is at the quay.
  The Wren is at the quay.
  """

const grain_voyage =
  "sail fennick; buy grain max 110; sail corvessa; sell grain min 120 else dunmarrow min 100"

test "each ship is at the quay, or is due on the day that she was expected when she was sent" {
  var played = Game(15)
  expect played.respond("due") == all_at_the_quay

  played = after(15, [
    "order wren {grain_voyage}",
    "send wren 3000",
    "order petrel buy 5 wool",
    "send petrel 1000",
  ])
  expect played.respond("due") == """
    The Marigold is at the quay.
    The Petrel should be home on 2 Mar, in 1 day.
    The Wren should be home on 12 Mar, in 11 days.
    """

  _ = played.respond("wait 1")
  expect played.respond("due") == """
    The Marigold is at the quay.
    The Petrel is at the quay.
    The Wren should be home on 12 Mar, in 10 days.
    """
}

test "a call at home is a port like any other, and the next voyage's instructions don't count" {
  var played = after(15, [
    "order wren sail fen; buy grain max 110; sail home; sail dun; sell grain; sail home; sail cor",
    "send wren 3000",
    "order wren sail jorrow",
  ])
  expect due_line(edit played, :wren) == "The Wren should be home on 20 Mar, in 19 days."

  _ = played.respond("wait 8")
  expect due_line(edit played, :wren) == "The Wren should be home on 21 Mar, in 12 days."
}

test "a fallback or a choice that's made at home moves the date that day, later or earlier" {
  var played = after(15, [
    "order marigold buy wool max 100 else gullhallow max 150 else lantry; sail ilvane; sell wool",
    "send marigold 4000",
    "order petrel sail hes or cor to buy wine; buy 10 wine; sail fen or jor to sell wine; sell wine",
    "send petrel 3000",
  ])
  expect played.respond("due") == """
    The Marigold should be home on 10 Mar, in 9 days.
    The Petrel should be home on 22 Mar, in 21 days.
    The Wren is at the quay.
    """

  _ = played.respond("wait 1")
  expect played.respond("due") == """
    The Marigold should be home on 24 Mar, in 22 days.
    The Petrel should be home on 12 Mar, in 10 days.
    The Wren is at the quay.
    """
}

test "a fallback in another port moves the date when his letter comes, and not before" {
  var played = after(7, [
    "order wren sail corvessa; buy 10 wine max 50 else lantry any; sail home; sell wine",
    "send wren 4000",
  ])
  expect due_line(edit played, :wren) == "The Wren should be home on 8 Mar, in 7 days."

  // She fell back on 5 March, but no ship has told of it.
  _ = played.respond("wait 6")
  expect due_line(edit played, :wren) == "The Wren should be home on 8 Mar, in 1 day."

  expect played.respond("wait 1").contains("5 Mar  Corvessa    Fell back on Lantry.")
  expect due_line(edit played, :wren) == "The Wren should be home on 22 Mar, in 14 days."

  _ = played.respond("wait 3")
  expect due_line(edit played, :wren) == "The Wren should be home on 22 Mar, in 11 days."
}

test "from the day that she's due until she comes, she should have been home" {
  var played = after(34, ["order petrel sail fennick; buy 10 grain", "send petrel 2000", "wait 6"])
  expect due_line(edit played, :petrel) == "The Petrel should be home on 8 Mar, in 1 day."
  for _ in 0..2 {
    _ = played.respond("wait 1")
    expect due_line(edit played, :petrel) == "The Petrel should have been home on 8 Mar."
  }

  _ = played.respond("wait 5")
  expect played.respond("due") == all_at_the_quay
}

test "a date after 31 October is remarked on" {
  var played = after(15, [
    "wait 237",
    "order wren sail fennick",
    "send wren 0",
    "order petrel sail ilvane",
    "send petrel 0",
  ])
  expect played.respond("due") == """
    The Marigold is at the quay.
    The Petrel should be home on 2 Nov, in 9 days. That's after the note falls due.
    The Wren should be home on 31 Oct, in 7 days.
    """
}

test "due takes nothing after it, and can be cut short" {
  var played = Game(15)
  expect played.respond("due wren") == "Write it as: due"
  expect played.respond(each("d", "du", "DUE")) == all_at_the_quay
}
