// Commands that only look at things, and mistakes in typing.
import ./game { Game }
import ./helpers { play }

test "looking at things, or a mistake, changes nothing" {
  var played = Game(1), untouched = Game(1)
  for line in [
    "help", "prices", "news", "news jorrow", "chart jor", "fleet", "account wren", "", "send",
    "due",
  ] {
    expect not played.respond(line).is_empty()
  }

  expect play(edit played, ["wait 30", "prices"]) == play(edit untouched, ["wait 30", "prices"])
}
