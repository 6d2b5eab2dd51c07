// Answers the player's lines. It uses no input or output of its own.
import ./atlas
import ./books
import ./house { House }
import ./calendar { Day, date }
import ./letters
import ./world { Arrival, World }
import ./chart
import ./commands { Command }
import ./words { Mistake }

pub type Game { world: World, house: House, pub readonly is_over: Bool = false }

pub fn Game.new(seed: Int) -> Game {
  var world = World(seed)
  while world.today < calendar.opening_day { _ = world.pass_day() }
  Game { world, house: House() }
}

pub fn Game.prompt(self) -> Text { "-- {atlas.home.title}, {date(@world.today)} --" }

pub fn Game.respond(edit self, line: Str) -> Text {
  @obey(commands.parse(line)) catch Mistake(mistake) { mistake.message }
}

fn Game.obey(edit self, command: Command) -> Text {
  match command {
    :prices => letters.price_table(@world.home_news())
    :news => letters.rumors(@world.home_news())
    :shipping(place) => letters.shipping_list(@world.home_news(), place)
    :order(ship, instructions) => {
      @house.write(ship, instructions)
      books.draft(@house, ship)
    }
    :strike(ship, line) => {
      @house.strike(ship, line)
      books.draft(@house, ship)
    }
    :wait(days) => @wait(days)
    :chart(from) => "{chart.map()}\n\n{chart.trades(from)}"
    :help => commands.help()
    :quit => {
      @is_over = true
      "You lock the counting house and walk away."
    }
  }
}

// With no number of days, this stops at word of a new shortage.
fn Game.wait(edit self, days: Int?) -> Text {
  before = copy @world.home_news()
  var lines = List<Text>()
  while @world.today - before.day != days {
    yesterday = copy @world.home_news()
    arrivals = @world.pass_day()
    headlines = letters.headlines(yesterday, @world.home_news())
    if not headlines.lines.is_empty() {
      lines.push(day_heading(@world.today, arrivals))
      lines.extend(headlines.lines.map(line => "  {line}"))
    }

    if days is none and headlines.has_new_shortage { break }
  }

  lines.push(letters.fresh_prices(before, @world.home_news()))
  lines.join("\n")
}

fn day_heading(day: Day, arrivals: [Arrival]) -> Text {
  if arrivals.is_empty() { return "{date(day)}." }
  "{date(day)}. Arrived: {arrivals.map(ship => "{ship.name} from {ship.from.title}").join(", ")}."
}
