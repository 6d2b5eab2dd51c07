// Turns a line that the player typed into a command.
import unicode
import ./atlas { Port, Ship }
import ./orders { Instruction }
import ./words { Mistake, read_number, read_port, read_ship }

pub type Command =
  | prices
  | price_history(Port)
  | news
  | shipping(Port)
  | chart(from: Port)
  | ventures(Ship, from: Port)
  | order(Ship, List<Instruction>)
  | strike(Ship, line: Int?)
  | again(Ship)
  | estimate(Ship, purse: Int)
  | send(Ship, purse: Int)
  | fleet
  | due
  | account(Ship)
  | wait(days: Int?)
  | retire
  | help
  | quit

table Verb | usage: Str             | purpose: Str {
  prices   | "prices [PORT]"        | "the latest prices from each port, or one port's past ones"
  news     | "news [PORT]"          | "shortages and gluts, or the cargoes that have left a port"
  chart    | "chart [PORT]"         | "the ports, their trades, and the days' sail to each"
  ventures | "ventures SHIP [PORT]" | "the clerk's five best cargoes to load there, or at home"
  order    | "order SHIP [TEXT]"    | "add to a captain's instructions, or read them over"
  strike   | "strike SHIP [LINE]"   | "strike out one line of them, or all"
  again    | "again SHIP"           | "replace them with the last ones that she sailed with"
  estimate | "estimate SHIP CROWNS" | "the clerk's reckoning of her voyage, if she's sent today"
  send     | "send SHIP CROWNS"     | "send a ship off, with a purse to buy cargo from"
  fleet    | "fleet"                | "your ships, as you last heard of them"
  due      | "due"                  | "when each ship should be home, by the last word of her"
  account  | "account SHIP"         | "the account of a ship's last voyage"
  wait     | "wait [DAYS]"          | "let the days go by, until something happens"
  retire   | "retire"               | "pay the bank early, and end the game"
  help     | "help"                 | "how to play"
  quit     | "quit"                 | "give up"
}

pub fn parse(line: Str) -> Command {
  lowered = line.lower_ascii()
  typed = lowered.words().list()
  first = typed.first() else fail Mistake { message: "Type a command, or help." }
  if first is "buy" | "sell" | "sail" {
    fail Mistake { message: "That's for a captain to do. Begin with: order SHIP {first} ..." }
  }

  verb = words.pick(first, "a command", Verb.all, it => it.name)

  match (verb, typed[1..]) {
    (:prices, []) => :prices
    (:prices, [place]) => :price_history(read_port(place))
    (:news, []) => :news
    (:news, [place]) => :shipping(read_port(place))
    (:chart, []) => :chart(atlas.home)
    (:chart, [place]) => :chart(read_port(place))
    (:ventures, [ship]) => :ventures(read_ship(ship), atlas.home)
    (:ventures, [ship, place]) => :ventures(read_ship(ship), read_port(place))
    (:order, [ship, ..]) => :order(read_ship(ship), orders.parse_all(typed[2..].join(" ")))
    (:strike, [ship]) => :strike(read_ship(ship), none)
    (:strike, [ship, number]) => :strike(read_ship(ship), read_number(number, 1))
    (:again, [ship]) => :again(read_ship(ship))
    (:fleet, []) => :fleet
    (:due, []) => :due
    (:estimate, [ship, purse]) => :estimate(read_ship(ship), read_number(purse, 0))
    (:send, [ship, purse]) => :send(read_ship(ship), read_number(purse, 0))
    (:account, [ship]) => :account(read_ship(ship))
    (:wait, []) => :wait(none)
    (:wait, [days]) => :wait(read_number(days, 1))
    (:retire, []) => :retire
    (:help, []) => :help
    (:quit, []) => :quit
    else => fail Mistake { message: "Write it as: {verb.usage}" }
  }
}

pub fn summary() -> Text {
  rows: List<List<Text>> = Verb.all.map(verb => [verb.usage, verb.purpose])
  unicode.format_table(rows, [])
}

expect parse("  CH  Dun ") == :chart(:dunmarrow)
expect parse("chart a b") fails Mistake { message: "Write it as: chart [PORT]" }

expect parse("sail fen") fails Mistake {
  message: "That's for a captain to do. Begin with: order SHIP sail ...",
}
