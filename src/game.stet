// Answers the player's lines. It uses no input or output of its own.
import ./chart
import ./commands { Command }
import ./words { Mistake }

pub type Game { pub readonly is_over: Bool = false }

pub fn Game.new() -> Game { Game {} }

pub fn Game.respond(edit self, line: Str) -> Text {
  @obey(commands.parse(line)) catch Mistake(mistake) { mistake.message }
}

fn Game.obey(edit self, command: Command) -> Text {
  match command {
    :chart(from) => "{chart.map()}\n\n{chart.trades(from)}"
    :help => commands.help()
    :quit => {
      @is_over = true
      "You lock the counting house and walk away."
    }
  }
}
