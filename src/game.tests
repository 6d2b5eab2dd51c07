// Types each line, and returns the answer to the last.
fn Game.play(edit self, lines: [Str]) -> Text {
  var answer = ""
  for line in lines { answer = @respond(line) }
  answer
}

test "instructions are added a line or several at a time, and can be struck out" {
  var game = Game(1)
  expect game.play([
    "order wren buy wool",
    "ORDER W sail jor;sail bri ; sell wool",
    "strike wren 2",
  ]) == """
    To Captain Sable of the Wren, for the next voyage:
      1. buy all wool
      2. sail Brinewick
      3. sell all wool
      Then come home.
    """

  expect game.respond("strike wren 4") == "The Wren's instructions have no line 4."
  expect game.respond("order petrel").starts_with("Nothing is written")
  expect game.respond("strike wren").starts_with("Nothing is written")
}

test "a line with one bad instruction adds none" {
  var game = Game(1)
  expect game.play(["order wren buy wool; sail atlantis", "order wren"]).starts_with("Nothing is")
}
