// That the screen gives nothing away. Two games that differ in one port are played side by side.
import ./atlas { Port }
import ./calendar { Day }
import ./game { Game, house_of, world_of }
import ./helpers { game_after, play }
import ./house { House }
import ./world { World }

const looks = [
  "prices", "news", "fleet", "account marigold", "account petrel", "account wren", "retire",
  "chart", "due", "ventures marigold", "ventures petrel", "ventures wren",
]

// All that the player can see without letting a day go by.
fn look_around(edit played: Game, place: Port) -> List<Text> {
  var shown: List<Text> = [played.prompt(), played.respond("news {place}")]
  for line in looks { shown.push(played.respond(line)) }
  shown
}

// What the price book and the clerk have to say of a port. He only estimates for a ship that's at
// the quay, so he's given a new house.
fn ask_clerk(take played: Game, place: Port) -> List<Text> {
  house_of(edit played) = House()
  questions: List<Text> = [
    "prices {place}",
    "ventures wren",
    "ventures wren {place}",
    "order wren buy 9 wool; sail {place} or fen to sell wool; sell wool; sail {place}; buy salt",
    "estimate wren 3000",
  ]

  questions.map(line => played.respond(line))
}

type Abroad = Port where it != atlas.home

// Two games, in which one port has just been made to differ. The Wren is on her way to trade there,
// the Petrel will choose by news of it, and the Marigold is making short trips. The Wren's next
// instructions would make her late, so a wait that took her to be home would warn of them.
fn two_games(seed: Int, source: Abroad, via: Port) -> (Game, Game) {
  var first = game_after(seed, [
    "order wren buy 9 wool; sail {source}; sell wool min 160 else {via} any; buy 5 salt; sail lan",
    "order petrel sail {via}; sail {source} or fen to buy grain; buy 9 grain max 120 else dun",
    "order marigold buy 5 salt; sail dun; sell salt",
    "send wren 3000",
    "send petrel 2000",
    "send marigold 900",
    "wait 1",
  ])

  _ = first.respond("order wren {"sail jor; sail lan; ".repeat(7)}")

  var second = copy first
  world.alter(edit world_of(edit second), source, seed + 1)
  (first, second)
}

test "the player is shown nothing of what happens in a port until a ship brings word" (
  seed: u16,
  source: Abroad,
  via: Port,
) {
  set_time_limit(120s)
  var (first, second) = two_games(seed, source, via)
  var word = world.Word(source, world_of(first).today)
  loop {
    expect look_around(edit first, source) == look_around(edit second, source)
    expect ask_clerk(first, source) == ask_clerk(second, source)
    resend = ["again marigold", "send marigold 900"]
    expect play(edit first, resend[..]) == play(edit second, resend[..])

    word.spread(world_of(first), world_of(second))
    if word.has_reached(atlas.home) { break }

    expect first.respond("wait 1") == second.respond("wait 1")
    word.expect_no_leak(world_of(first), world_of(second))
  }

  // There was something to hide.
  while house_of(first).berth(:wren).away is not none { _ = first.respond("wait") }
  while house_of(second).berth(:wren).away is not none { _ = second.respond("wait") }
  expect look_around(edit first, source) != look_around(edit second, source)
  expect ask_clerk(first, source) != ask_clerk(second, source)
}

// The day on which word reaches home, if no more ships are sent.
fn day_of_word(take first: World, take second: World, source: Abroad) -> Day {
  var word = world.Word(source, first.today)
  while not word.has_reached(atlas.home) {
    word.spread(first, second)
    _ = first.pass_day()
    _ = second.pass_day()
  }

  first.today
}

test "a wait isn't cut short by what no ship has told of" (seed: u16, source: Abroad, via: Port) {
  var (first, second) = two_games(seed, source, via)
  word_comes = day_of_word(world_of(first), world_of(second), source)
  loop {
    told = (first.respond("wait"), second.respond("wait"))
    if min(world_of(first).today, world_of(second).today) >= word_comes { break }
    expect told.0 == told.1 and first.prompt() == second.prompt()
  }
}
