// A captain's written instructions, and how they're read and written.
import ./atlas { Good, Port }
import ./market { Price }
import ./words { Mistake, read_good, read_number, read_port }

pub table Side | limit_word: Str {
  buy          | "max"
  sell         | "min"
}

pub type Lots = Int where it >= 1

// Where to try next if a trade is stopped by its price limit. With no limit, any price will do.
pub data Fallback { to: Port, limit: Price? }

// With no number of lots, a trade is for all that's aboard, or all that will fit.
pub data Trade { side: Side, good: Good, lots: Lots?, limit: Price?, fallbacks: List<Fallback> }

// A choice of ports, which the captain makes by the news that has reached him.
pub data Choice { ports: List<Port>, side: Side, good: Good } where ports.size >= 2

pub type Instruction = trade(Trade) | sail(Port) | choose(Choice)

pub const forms = """
    sail PORT
    sail PORT or PORT... to buy|sell GOOD
    buy [LOTS] GOOD [max PRICE] [else PORT [max PRICE|any]]...
    sell [LOTS] GOOD [min PRICE] [else PORT [min PRICE|any]]...
  """

fn unreadable() -> Mistake {
  Mistake { message: "A captain couldn't follow that. Instructions look like this:\n{forms}" }
}

// Reads instructions that are separated by semicolons.
pub fn parse_all(text: Str) -> List<Instruction> {
  text.split(';').filter(part => not part.is_blank()).map(part => parse(part.words().list()))
}

fn parse(typed: [Str]) -> Instruction {
  match typed {
    ["buy", _, ..] => :trade(parse_trade(:buy, typed[1..]))
    ["sell", _, ..] => :trade(parse_trade(:sell, typed[1..]))
    ["sail", place] | ["sail", "to", place] => :sail(read_port(place))
    ["sail", "to", ..] => :choose(parse_choice(typed[2..]))
    ["sail", ..] => :choose(parse_choice(typed[1..]))
    else => fail unreadable()
  }
}

fn parse_choice(typed: [Str]) -> Choice {
  to_at = typed.find("to") else fail unreadable()
  [side_word, good] = typed[to_at + 1..] else fail unreadable()
  side = Side.from_name(side_word) else fail unreadable()

  var ports = List<Port>()
  for part in typed[..to_at].split_where(word => word == "or") {
    [place] = part else fail unreadable()
    ports.push(read_port(place))
  }

  if ports.size < 2 { fail unreadable() }
  Choice { ports, side, good: read_good(good) }
}

fn parse_trade(side: Side, typed: [Str]) -> Trade {
  clauses = typed.split_where(word => word == "else").list()
  var first = clauses[0], lots: Lots? = none
  if first is [count, _, ..] and (count == "all" or count.bytes.any(it => it.is_digit())) {
    if count != "all" { lots = read_number(count, 1) }
    first = first[1..]
  }

  good = read_good(first.first() else fail unreadable())
  limit = parse_limit(side, first[1..], none)

  var fallbacks = List<Fallback>(), latest_limit = limit
  for clause in clauses[1..] {
    to = read_port(clause.first() else fail unreadable())
    latest_limit = parse_limit(side, clause[1..], latest_limit)
    fallbacks.push(Fallback { to, limit: latest_limit })
  }

  Trade { side, good, lots, limit, fallbacks }
}

// Within one trade, a limit stands until another is written, so that leaving it out of a fallback
// never throws a cargo away.
fn parse_limit(side: Side, typed: [Str], standing: Price?) -> Price? {
  match typed {
    [] => standing
    ["any"] => none
    [word, price] if word == side.limit_word => read_number(price, 1)
    else => fail unreadable()
  }
}

pub fn Instruction.text(self) -> Text {
  match self {
    :trade(trade) => trade.text()
    :sail(to) => "sail {to.title}"
    :choose(choice) => {
      "sail {choice.ports.map(it => it.title).join(" or ")} to {choice.side} {choice.good}"
    }
  }
}

fn Trade.text(self) -> Text {
  var text = "{@side} {@lots.map(lots => "{lots}") else "all"} {@good}"
  if @limit is some(price) { text.add(" {@side.limit_word} {price}") }
  for fallback in @fallbacks {
    limit = fallback.limit.map(price => "{@side.limit_word} {price}") else "any"
    text.add(" else {fallback.to.title} {limit}")
  }

  text
}

pub fn listing(instructions: [Instruction]) -> Text {
  var text = ""
  for index, instruction in instructions { text.add("  {index + 1}. {instruction.text()}\n") }
  text + "  Then come home."
}

// Only a limit sends a captain on to a fallback, so each port but the last needs one.
pub fn Trade.lacks_limit_before_fallback(self) -> Bool {
  var limit = @limit
  for fallback in @fallbacks {
    if limit is none { return true }
    limit = fallback.limit
  }

  false
}
