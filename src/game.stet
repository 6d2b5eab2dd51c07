// Answers the player's lines. It uses no input or output of its own.
import ./atlas
import ./calendar { date }
import ./letters
import ./world { World }
import ./chart
import ./commands { Command }
import ./words { Mistake }

pub type Game { world: World, pub readonly is_over: Bool = false }

pub fn Game.new(seed: Int) -> Game {
  var world = World(seed)
  while world.today < calendar.opening_day { _ = world.pass_day() }
  Game { world }
}

pub fn Game.prompt(self) -> Text { "-- {atlas.home.title}, {date(@world.today)} --" }

pub fn Game.respond(edit self, line: Str) -> Text {
  @obey(commands.parse(line)) catch Mistake(mistake) { mistake.message }
}

fn Game.obey(edit self, command: Command) -> Text {
  match command {
    :prices => letters.price_table(@world.home_news())
    :wait(days) => @wait(days)
    :chart(from) => "{chart.map()}\n\n{chart.trades(from)}"
    :help => commands.help()
    :quit => {
      @is_over = true
      "You lock the counting house and walk away."
    }
  }
}

fn Game.wait(edit self, days: Int) -> Text {
  before = copy @world.home_news()
  for _ in 0..days { _ = @world.pass_day() }
  letters.fresh_prices(before, @world.home_news())
}
