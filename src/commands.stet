// Turns a line that the player typed into a command.
import unicode
import ./atlas { Port }
import ./words { Mistake, read_number, read_port }

pub type Command = prices | chart(from: Port) | wait(days: Int) | help | quit

table Verb | usage: Str     | purpose: Str {
  prices   | "prices"       | "the latest prices that have reached you from each port"
  chart    | "chart [PORT]" | "the ports, their trades, and the days' sail to each"
  wait     | "wait DAYS"    | "let the days go by"
  help     | "help"         | "this list"
  quit     | "quit"         | "walk away"
}

pub fn parse(line: Str) -> Command {
  lowered = line.lower_ascii()
  typed = lowered.words().list()
  first = typed.first() else fail Mistake { message: "Type a command, or help." }
  verb = words.pick(first, "a command", Verb.all, it => it.name)

  match (verb, typed[1..]) {
    (:prices, []) => :prices
    (:chart, []) => :chart(atlas.home)
    (:chart, [place]) => :chart(read_port(place))
    (:wait, [days]) => :wait(read_number(days, 1))
    (:help, []) => :help
    (:quit, []) => :quit
    else => fail Mistake { message: "Write it as: {verb.usage}" }
  }
}

pub fn help() -> Text {
  rows: List<List<Text>> = Verb.all.map(verb => [verb.usage, verb.purpose])
  "{unicode.format_table(rows, [])}Any name can be cut short, as in: ch dun"
}

expect parse("  CH  Dun ") == :chart(:dunmarrow)
expect parse("chart a b") fails Mistake { message: "Write it as: chart [PORT]" }
