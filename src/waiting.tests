// When a wait stops. One that stops for the note is in closing.tests.
import ./game { Game, world_of }

test "only a wait with no number stops at word of a new shortage" {
  var daily = Game(each(1, 2, 3))
  var open_ended = copy daily, counted = copy daily
  loop {
    told = daily.respond("wait 1")
    if told.contains("FAMINE:") or told.contains("SHORTAGE:") { break }
  }

  _ = open_ended.respond("wait")
  _ = counted.respond("wait 100")
  expect world_of(open_ended).today == world_of(daily).today
  expect world_of(daily).today < world_of(counted).today and counted.prompt().contains("9 Jun")
}
