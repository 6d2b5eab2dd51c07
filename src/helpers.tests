// What the tests of several topics share. A slow model stays with its own topic.
import ./game { Game }
import ./orders { Instruction }

// Types each line, and returns the answer to the last.
pub fn play(edit played: Game, lines: [Str]) -> Text {
  var answer = ""
  for line in lines { answer = played.respond(line) }
  answer
}

// The game with that seed, once those lines have been typed.
pub fn game_after(seed: Int, lines: [Str]) -> Game {
  var played = Game(seed)
  _ = play(edit played, lines)
  played
}

// Puts several instructions on one line, as they're typed after `order SHIP`.
pub fn one_line(instructions: [Text]) -> Text { instructions.join("; ") }

pub fn typed(instructions: [Instruction]) -> Text { one_line(instructions.map(it => it.text())) }
