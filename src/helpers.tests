// What the tests of several topics share. A slow model stays with its own topic.
import ./atlas { Good, Port, Ship }
import ./calendar { Day }
import ./game { Game, house_of, world_of }
import ./market { Market }
import ./news { Clearance, News }
import ./orders { Instruction }

// Types each line, and returns the answer to the last.
pub fn play(edit played: Game, lines: [Str]) -> Text {
  var answer = ""
  for line in lines { answer = played.respond(line) }
  answer
}

// The game with that seed, once those lines have been typed.
pub fn game_after(seed: Int, lines: [Str]) -> Game {
  var played = Game(seed)
  _ = play(edit played, lines)
  played
}

// Puts several instructions on one line, as they're typed after `order SHIP`.
pub fn one_line(instructions: [Text]) -> Text { instructions.join("; ") }

pub fn typed(instructions: [Instruction]) -> Text { one_line(instructions.map(it => it.text())) }

// A round for each ship that pays in most seasons.
pub const steady_rounds: List<(Ship, Text)> = [
  (
    :marigold,
    "buy wool max 150; sail ilv; sell wool min 150; buy grain max 100; sail cor; "
      + "sell grain min 100; buy wine max 190; sail home; sell wine min 190",
  ),
  (:petrel, "sail kes; buy spice max 240; sail home; sell spice min 250"),
  (
    :wren,
    "sail dun; buy timber max 120; sail bri; sell timber min 120; buy salt max 80; sail fen; "
      + "sell salt min 80; buy grain max 100; sail dun; sell grain min 100",
  ),
]

// Sends each idle ship on its round, and waits.
pub fn trade_steadily(edit played: Game) -> Text {
  for (ship, round) in steady_rounds {
    if house_of(played).berth(ship).away is none and world_of(played).today < 280 {
      purse = (house_of(played).cash / 2).clamp(0, 9000)
      _ = play(edit played, ["order {ship} {round}", "send {ship} {purse}"])
    }
  }

  played.respond("wait")
}

// Brings a market's report, as of that day, straight to the port whose news this is. The days pass
// there until it lands.
pub fn deliver(edit news: News, market: Market, day: Day = 0, cleared: [Clearance] = []) {
  var source = News(market.place)
  while source.day < day { source.pass_day() }
  source.post_report(market, cleared)

  passage = source.send(news.place, 0)
  while news.day < passage.due { news.pass_day() }
  news.receive(passage)
}

// These read the screen back. They share no code with what prints it, or with what reads commands.

pub fn unpadded(line: Str) -> Text { line.words().list().join(" ") }

pub fn number(word: Str) -> Int {
  word.replace(",", "").to_int() else panic("{word} isn't a number")
}

pub fn read_port(title: Str) -> Port {
  Port.from_name(title.lower_ascii()) else panic("{title} isn't a port")
}

pub fn read_good(name: Str) -> Good { Good.from_name(name) else panic("{name} isn't a good") }

// The first and last days of each month, as far as the note.
const months: Map<Text, (Int, Int)> = Map.of_pairs([
  ("Jan", (0, 30)),
  ("Feb", (31, 58)),
  ("Mar", (59, 89)),
  ("Apr", (90, 119)),
  ("May", (120, 150)),
  ("Jun", (151, 180)),
  ("Jul", (181, 211)),
  ("Aug", (212, 242)),
  ("Sep", (243, 272)),
  ("Oct", (273, 303)),
])

pub fn is_month(word: Str) -> Bool { months.has(word) }

// The date may end a sentence.
pub fn read_day(day_of_month: Str, month: Str) -> Day {
  (first, last) = months[month.trim_suffix(".")]
  day = first + number(day_of_month) - 1
  expect first <= day <= last and day_of_month == "{day - first + 1}"
  Day(day)
}
