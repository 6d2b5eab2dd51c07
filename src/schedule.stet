// Counts a voyage's days: those that are planned, those that are left, and the most there could be.
import ./account { Entry }
import ./atlas { Port, Ship, home, sailing_days }
import ./calendar { Day }
import ./house { Departure }
import ./news { News }
import ./orders { Instruction }
import ./voyage { Voyage, position_after }

// How long a ship in `from` would take to get home in fair weather, with no fallback, and taking
// the first port of each choice.
pub fn planned_days(instructions: [Instruction], from: Port = home) -> Size {
  claim result == fair_days_to_go(instructions, 0, from)

  // No plan brings her home sooner than sailing straight there.
  claim result >= sailing_days(from, home)

  var here = from, days = 0
  for line, instruction in instructions {
    invariant days + fair_days_to_go(instructions, line, here)
      == fair_days_to_go(instructions, 0, from)

    // Each port that she calls at is a detour, so turning for home there is never quicker.
    invariant days + sailing_days(here, home) >= sailing_days(from, home)

    next = match instruction {
      :trade(_) => here
      :sail(to) => to
      :choose(choice) => choice.ports[0]
    }

    days += sailing_days(here, next)
    here = next
  }

  days + sailing_days(here, home)
}

// This counts from the last sailing that the house has had word of. She may have sailed on since,
// but to count from there would tell of another port before a ship had brought the news.
pub fn day_due(ship: Ship, departure: Departure, news: News) -> Day {
  spec word = news.letters.get(ship)
  claim if word is some(letter) and letter.day > departure.day {
    letter.entries.last() is some(sailing)
      and result
        == sailing.day
          + sailing_days(sailing.place, sailing.next)
          + fair_days_to_go(departure.instructions, sailing.step.line + 1, sailing.next)
  } else {
    result == departure.day + 1 + fair_days_to_go(departure.instructions, 0, home)
  }

  // She's never expected sooner than she could come straight home from where she last wrote.
  claim if word is some(letter)
      and letter.day > departure.day
      and letter.entries.last() is some(sailing) {
    result >= sailing.day + sailing_days(sailing.place, home)
  }

  written = departure.instructions
  letter =
    news.letter_after(ship, departure.day) else return departure.day + 1 + planned_days(written)
  sailing = letter.entries.last() else panic("a captain's letter ends with his sailing")

  // The last crossing home comes after all the lines that were written.
  rest = if sailing.step.line == written.size { [] } else { written[sailing.step.line + 1..] }
  proof atlas.no_detour_is_shorter(sailing.place, sailing.next, home)
  proof lines_behind_her_do_not_count(
    written,
    min(sailing.step.line + 1, written.size),
    0,
    sailing.next,
  )
  sailing.day + sailing_days(sailing.place, sailing.next) + planned_days(rest, sailing.next)
}

// The days that a ship in `from` has to go, from that line on, if all goes as planned.
pub spec fn fair_days_to_go(instructions: [Instruction], line: Int, from: Port) -> Int {
  decreases max(instructions.size - line, 0)

  match instructions.get(line) {
    none => sailing_days(from, home)
    some(:trade(_)) => fair_days_to_go(instructions, line + 1, from)
    some(:sail(to)) => sailing_days(from, to) + fair_days_to_go(instructions, line + 1, to)
    some(:choose(choice)) => {
      first = choice.ports[0]
      sailing_days(from, first) + fair_days_to_go(instructions, line + 1, first)
    }
  }
}

pub proof fn lines_behind_her_do_not_count(
  instructions: [Instruction],
  done: Size,
  line: Size,
  from: Port,
) {
  require done <= instructions.size
  decreases max(instructions.size - line, 0)

  claim fair_days_to_go(instructions[done..], line, from)
    == fair_days_to_go(instructions, done + line, from)

  match instructions.get(done + line) {
    none => {}
    some(:trade(_)) => lines_behind_her_do_not_count(instructions, done, line + 1, from)
    some(:sail(to)) => lines_behind_her_do_not_count(instructions, done, line + 1, to)
    some(:choose(choice)) =>
      lines_behind_her_do_not_count(instructions, done, line + 1, choice.ports[0])
  }
}

// The longest that the ship could be at sea, whichever ports and fallbacks its captain takes, and
// whatever the weather. There can be far too many routes to try, so this works back from the end.
pub fn longest_days(instructions: [Instruction]) -> Size {
  claim result == days_to_go(instructions, 0, 0, home)

  var to_go = by_way_of(home, [0; 12])
  for line, instruction in reverse instructions {
    invariant are_days_to_go(to_go, instructions, line, 0)

    after = to_go
    match instruction {
      :sail(to) => to_go = by_way_of(to, after)
      :choose(choice) => {
        to_go = [0; 12]
        for passed, to in reverse choice.ports {
          invariant are_days_to_go(to_go, instructions, line, passed)

          to_go = longer_of(to_go, by_way_of(to, after))
        }
      }
      :trade(trade) => {
        for passed, fallback in reverse trade.fallbacks {
          invariant are_days_to_go(to_go, instructions, line, passed)

          to_go = longer_of(after, by_way_of(fallback.to, to_go))
        }
      }
    }
  }

  to_go[Int(home)]
}

type DaysToGo = [Size; 12]  // From each Port, the most that the rest of a voyage could take.

// The days to go, if the ship first sails for `to`.
fn by_way_of(to: Port, after: DaysToGo) -> DaysToGo {
  claim every from: Port {
    result[Int(from)] == foul_crossing(from, to) + after[Int(to)]
  }

  var to_go = [after[Int(to)]; 12]
  for from in Port.all {
    if from != to {
      to_go[Int(from)] += sailing_days(from, to) + atlas.longest_delay
    }
  }

  to_go
}

fn longer_of(first: DaysToGo, second: DaysToGo) -> DaysToGo {
  var longer = first
  for at, days in second { longer[at] = max(longer[at], days) }
  longer
}

// The most days that a ship in `from` could take to get home, found by trying every route. Its
// captain has come to that line of the instructions, and `passed` counts the line's fallbacks that
// he has taken, or the ports of its choice that he has ruled out.
pub spec fn days_to_go(instructions: [Instruction], line: Int, passed: Int, from: Port) -> Int {
  claim result >= 0
  decreases (max(instructions.size - line, 0), max(ports_named(instructions, line) - passed, 0))

  instruction = instructions.get(line) else return foul_crossing(from, home)
  match instruction {
    :sail(to) => foul_crossing(from, to) + days_to_go(instructions, line + 1, 0, to)
    :choose(choice) => {
      to = choice.ports.get(passed) else return 0
      choosing = foul_crossing(from, to) + days_to_go(instructions, line + 1, 0, to)
      max(choosing, days_to_go(instructions, line, passed + 1, from))
    }
    :trade(trade) => {
      going_on = days_to_go(instructions, line + 1, 0, from)
      to = trade.fallbacks.get(passed)?.to else return going_on
      max(going_on, foul_crossing(from, to) + days_to_go(instructions, line, passed + 1, to))
    }
  }
}

pub proof fn no_choice_is_longer(
  instructions: [Instruction],
  line: Int,
  passed: Size,
  from: Port,
  to: Port,
) {
  require instructions.get(line) is some(:choose(choice))
    and passed <= choice.ports.size
    and choice.ports[passed..].has(to)
  decreases ports_named(instructions, line) - passed

  claim foul_crossing(from, to) + days_to_go(instructions, line + 1, 0, to)
    <= days_to_go(instructions, line, passed, from)

  if instructions[line] is :choose(named) and named.ports[passed] != to {
    no_choice_is_longer(instructions, line, passed + 1, from, to)
  }
}

spec fn ports_named(instructions: [Instruction], line: Int) -> Int {
  match instructions.get(line) {
    some(:choose(choice)) => choice.ports.size
    some(:trade(trade)) => trade.fallbacks.size
    else => 0
  }
}

pub spec fn foul_crossing(from: Port, to: Port) -> Int {
  if from == to { 0 } else { sailing_days(from, to) + 3 }
}

spec fn are_days_to_go(
  to_go: DaysToGo,
  instructions: [Instruction],
  line: Int,
  passed: Int,
) -> Bool {
  every from: Port {
    to_go[Int(from)] == days_to_go(instructions, line, passed, from)
  }
}

// With three days' weather on every crossing in its account, no voyage outlasts its worst day. The
// last of its orders is left out, since the player didn't write it.
pub proof fn no_voyage_outlasts_its_worst_day(voyage: Voyage) {
  spec instructions = voyage.orders[..voyage.orders.size - 1]
  claim foul_days(voyage.account.entries) <= days_to_go(instructions, 0, 0, home)

  keeps_to_worst_day(voyage, voyage.account.entries.size)
}

// After `count` entries, the days that are gone and the most that are left still fit.
proof fn keeps_to_worst_day(voyage: Voyage, count: Size) {
  require count <= voyage.account.entries.size

  spec instructions = voyage.orders[..voyage.orders.size - 1]
  spec next = position_after(voyage.orders, voyage.account.entries, count)
  claim foul_days(voyage.account.entries[..count])
      + days_to_go(instructions, next.0.line, next.0.fallback, next.1)
    <= days_to_go(instructions, 0, 0, home)

  if count == 0 { return }
  keeps_to_worst_day(voyage, count - 1)
  entry = voyage.account.entries[count - 1]
  if entry.deed is :chose(_) {
    no_choice_is_longer(instructions, entry.step.line, 0, entry.place, entry.next)
  }
}

spec fn foul_days(entries: [Entry]) -> Int { entries.sum(it => foul_crossing(it.place, it.next)) }
