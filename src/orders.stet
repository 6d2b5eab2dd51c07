// A captain's written instructions, and how they're read and written.
import ./atlas { Good, Port, home, sailing_days }
import ./market { Price }
import ./words { Mistake, read_good, read_number, read_port }

pub table Side | limit_word: Str {
  buy          | "max"
  sell         | "min"
}

pub type Lots = Int where it >= 1

// Where to try next if a trade is stopped by its price limit. With no limit, any price will do.
pub data Fallback { to: Port, limit: Price? }

// With no number of lots, a trade is for all that's aboard, or all that will fit.
pub data Trade { side: Side, good: Good, lots: Lots?, limit: Price?, fallbacks: List<Fallback> }

// A choice of ports, which the captain makes by the news that has reached him.
pub data Choice { ports: List<Port>, side: Side, good: Good } where ports.size >= 2

pub type Instruction = trade(Trade) | sail(Port) | choose(Choice)

pub const forms = """
    sail PORT
    sail PORT or PORT... to buy|sell GOOD
    buy [LOTS] GOOD [max PRICE] [else PORT [max PRICE|any]]...
    sell [LOTS] GOOD [min PRICE] [else PORT [min PRICE|any]]...
  """

fn unreadable() -> Mistake {
  Mistake { message: "A captain couldn't follow that. Instructions look like this:\n{forms}" }
}

// Reads instructions that are separated by semicolons.
pub fn parse_all(text: Str) -> List<Instruction> {
  text.split(';').filter(part => not part.is_blank()).map(part => parse(part.words().list()))
}

fn parse(typed: [Str]) -> Instruction {
  match typed {
    ["buy", _, ..] => :trade(parse_trade(:buy, typed[1..]))
    ["sell", _, ..] => :trade(parse_trade(:sell, typed[1..]))
    ["sail", place] | ["sail", "to", place] => :sail(read_port(place))
    ["sail", "to", ..] => :choose(parse_choice(typed[2..]))
    ["sail", ..] => :choose(parse_choice(typed[1..]))
    else => fail unreadable()
  }
}

fn parse_choice(typed: [Str]) -> Choice {
  to_at = typed.find("to") else fail unreadable()
  [side_word, good] = typed[to_at + 1..] else fail unreadable()
  side = Side.from_name(side_word) else fail unreadable()

  var ports = List<Port>()
  for part in typed[..to_at].split_where(word => word == "or") {
    [place] = part else fail unreadable()
    ports.push(read_port(place))
  }

  if ports.size < 2 { fail unreadable() }
  Choice { ports, side, good: read_good(good) }
}

fn parse_trade(side: Side, typed: [Str]) -> Trade {
  clauses = typed.split_where(word => word == "else").list()
  var first = clauses[0], lots: Lots? = none
  if first is [count, _, ..] and (count == "all" or count.bytes.any(it => it.is_digit())) {
    if count != "all" { lots = read_number(count, 1) }
    first = first[1..]
  }

  good = read_good(first.first() else fail unreadable())
  limit = parse_limit(side, first[1..], none)

  var fallbacks = List<Fallback>(), latest_limit = limit
  for clause in clauses[1..] {
    to = read_port(clause.first() else fail unreadable())
    latest_limit = parse_limit(side, clause[1..], latest_limit)
    fallbacks.push(Fallback { to, limit: latest_limit })
  }

  Trade { side, good, lots, limit, fallbacks }
}

// Within one trade, a limit stands until another is written, so that leaving it out of a fallback
// never throws a cargo away.
fn parse_limit(side: Side, typed: [Str], standing: Price?) -> Price? {
  match typed {
    [] => standing
    ["any"] => none
    [word, price] if word == side.limit_word => read_number(price, 1)
    else => fail unreadable()
  }
}

pub fn Instruction.text(self) -> Text {
  match self {
    :trade(trade) => trade.text()
    :sail(to) => "sail {to.title}"
    :choose(choice) => {
      "sail {choice.ports.map(it => it.title).join(" or ")} to {choice.side} {choice.good}"
    }
  }
}

fn Trade.text(self) -> Text {
  var text = "{@side} {@lots.map(lots => "{lots}") else "all"} {@good}"
  if @limit is some(price) { text.add(" {@side.limit_word} {price}") }
  for fallback in @fallbacks {
    limit = fallback.limit.map(price => "{@side.limit_word} {price}") else "any"
    text.add(" else {fallback.to.title} {limit}")
  }

  text
}

pub fn listing(instructions: [Instruction]) -> Text {
  var text = ""
  for index, instruction in instructions { text.add("  {index + 1}. {instruction.text()}\n") }
  text + "  Then come home."
}

// Only a limit sends a captain on to a fallback, so each port but the last needs one.
pub fn Trade.lacks_limit_before_fallback(self) -> Bool {
  var limit = @limit
  for fallback in @fallbacks {
    if limit is none { return true }
    limit = fallback.limit
  }

  false
}

// How long a ship in `from` would take to get home in fair weather, with no fallback, and taking
// the first port of each choice.
pub fn planned_days(instructions: [Instruction], from: Port = home) -> Size {
  claim result == fair_days_to_go(instructions, 0, from)

  // No plan brings her home sooner than sailing straight there.
  claim result >= sailing_days(from, home)

  var here = from, days = 0
  for line, instruction in instructions {
    invariant days + fair_days_to_go(instructions, line, here)
      == fair_days_to_go(instructions, 0, from)

    // Each port that she calls at is a detour, so turning for home there is never quicker.
    invariant days + sailing_days(here, home) >= sailing_days(from, home)

    next = match instruction {
      :trade(_) => here
      :sail(to) => to
      :choose(choice) => choice.ports[0]
    }

    days += sailing_days(here, next)
    here = next
  }

  days + sailing_days(here, home)
}

// The days that a ship in `from` has to go, from that line on, if all goes as planned.
pub spec fn fair_days_to_go(instructions: [Instruction], line: Int, from: Port) -> Int {
  decreases max(instructions.size - line, 0)

  match instructions.get(line) {
    none => sailing_days(from, home)
    some(:trade(_)) => fair_days_to_go(instructions, line + 1, from)
    some(:sail(to)) => sailing_days(from, to) + fair_days_to_go(instructions, line + 1, to)
    some(:choose(choice)) => {
      first = choice.ports[0]
      sailing_days(from, first) + fair_days_to_go(instructions, line + 1, first)
    }
  }
}

pub proof fn lines_behind_her_do_not_count(
  instructions: [Instruction],
  done: Size,
  line: Size,
  from: Port,
) {
  require done <= instructions.size
  decreases max(instructions.size - line, 0)

  claim fair_days_to_go(instructions[done..], line, from)
    == fair_days_to_go(instructions, done + line, from)

  match instructions.get(done + line) {
    none => {}
    some(:trade(_)) => lines_behind_her_do_not_count(instructions, done, line + 1, from)
    some(:sail(to)) => lines_behind_her_do_not_count(instructions, done, line + 1, to)
    some(:choose(choice)) =>
      lines_behind_her_do_not_count(instructions, done, line + 1, choice.ports[0])
  }
}

// The longest that the ship could be at sea, whichever ports and fallbacks its captain takes, and
// whatever the weather. There can be far too many routes to try, so this works back from the end.
pub fn longest_days(instructions: [Instruction]) -> Size {
  claim result == days_to_go(instructions, 0, 0, home)

  var to_go = by_way_of(home, [0; 12])
  for line, instruction in reverse instructions {
    invariant are_days_to_go(to_go, instructions, line, 0)

    after = to_go
    match instruction {
      :sail(to) => to_go = by_way_of(to, after)
      :choose(choice) => {
        to_go = [0; 12]
        for passed, to in reverse choice.ports {
          invariant are_days_to_go(to_go, instructions, line, passed)

          to_go = longer_of(to_go, by_way_of(to, after))
        }
      }
      :trade(trade) => {
        for passed, fallback in reverse trade.fallbacks {
          invariant are_days_to_go(to_go, instructions, line, passed)

          to_go = longer_of(after, by_way_of(fallback.to, to_go))
        }
      }
    }
  }

  to_go[Int(home)]
}

type DaysToGo = [Size; 12]  // From each Port, the most that the rest of a voyage could take.

// The days to go, if the ship first sails for `to`.
fn by_way_of(to: Port, after: DaysToGo) -> DaysToGo {
  claim every from: Port {
    result[Int(from)] == foul_crossing(from, to) + after[Int(to)]
  }

  var to_go = [after[Int(to)]; 12]
  for from in Port.all {
    if from != to {
      to_go[Int(from)] += sailing_days(from, to) + atlas.longest_delay
    }
  }

  to_go
}

fn longer_of(first: DaysToGo, second: DaysToGo) -> DaysToGo {
  var longer = first
  for at, days in second { longer[at] = max(longer[at], days) }
  longer
}

// The most days that a ship in `from` could take to get home, found by trying every route. Its
// captain has come to that line of the instructions, and `passed` counts the line's fallbacks that
// he has taken, or the ports of its choice that he has ruled out.
pub spec fn days_to_go(instructions: [Instruction], line: Int, passed: Int, from: Port) -> Int {
  claim result >= 0
  decreases (max(instructions.size - line, 0), max(ports_named(instructions, line) - passed, 0))

  instruction = instructions.get(line) else return foul_crossing(from, home)
  match instruction {
    :sail(to) => foul_crossing(from, to) + days_to_go(instructions, line + 1, 0, to)
    :choose(choice) => {
      to = choice.ports.get(passed) else return 0
      choosing = foul_crossing(from, to) + days_to_go(instructions, line + 1, 0, to)
      max(choosing, days_to_go(instructions, line, passed + 1, from))
    }
    :trade(trade) => {
      going_on = days_to_go(instructions, line + 1, 0, from)
      to = trade.fallbacks.get(passed)?.to else return going_on
      max(going_on, foul_crossing(from, to) + days_to_go(instructions, line, passed + 1, to))
    }
  }
}

pub proof fn no_choice_is_longer(
  instructions: [Instruction],
  line: Int,
  passed: Size,
  from: Port,
  to: Port,
) {
  require instructions.get(line) is some(:choose(choice))
    and passed <= choice.ports.size
    and choice.ports[passed..].has(to)
  decreases ports_named(instructions, line) - passed

  claim foul_crossing(from, to) + days_to_go(instructions, line + 1, 0, to)
    <= days_to_go(instructions, line, passed, from)

  if instructions[line] is :choose(named) and named.ports[passed] != to {
    no_choice_is_longer(instructions, line, passed + 1, from, to)
  }
}

spec fn ports_named(instructions: [Instruction], line: Int) -> Int {
  match instructions.get(line) {
    some(:choose(choice)) => choice.ports.size
    some(:trade(trade)) => trade.fallbacks.size
    else => 0
  }
}

pub spec fn foul_crossing(from: Port, to: Port) -> Int {
  if from == to { 0 } else { sailing_days(from, to) + 3 }
}

spec fn are_days_to_go(
  to_go: DaysToGo,
  instructions: [Instruction],
  line: Int,
  passed: Int,
) -> Bool {
  every from: Port {
    to_go[Int(from)] == days_to_go(instructions, line, passed, from)
  }
}
