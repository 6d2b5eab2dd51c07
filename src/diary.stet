// Writes up each day of a wait, as it was seen from the counting house.
import unicode/wrapping
import ./calendar { Day, date }
import ./house { House, Settlement }
import ./logbook
import ./market_news
import ./news { News }
import ./tally { Tally }
import ./world { Arrival }

// A day with nothing worth telling has no lines.
pub data WriteUp { lines: List<Text>, has_homecoming: Bool, has_new_shortage: Bool }

// `tally` and `house` are as they stand at the end of the day, with its homecomings paid off.
pub fn write_up(
  yesterday: News,
  today: News,
  tally: Tally,
  house: House,
  arrivals: [Arrival],
  homecomings: [Settlement],
) -> WriteUp {
  headlines = market_news.headlines(yesterday, today, tally)
  var lines = copy headlines.lines
  for voyage in homecomings { lines.push(logbook.settlement(voyage)) }

  // A captain who has just come home has told it all in his account.
  for ship, letter in today.letters {
    if yesterday.letters.get(ship) != letter and house.berth(ship).away is not none {
      lines.push(logbook.letter(ship, letter))
    }
  }

  if not lines.is_empty() {
    lines.insert(0, day_heading(today.day, arrivals))
    lines.push("")
  }

  WriteUp {
    lines,
    has_homecoming: not homecomings.is_empty(),
    has_new_shortage: headlines.has_new_shortage,
  }
}

fn day_heading(day: Day, arrivals: [Arrival]) -> Text {
  if arrivals.is_empty() { return "== {date(day)}." }

  ships = arrivals.map(ship => "{ship.name} from {ship.from.title}").join(", ")
  wrapping
    .at_spaces("== {date(day)}. Arrived: {ships}.", 76.0, text => F64(text.size))
    .join("\n   ")
}
