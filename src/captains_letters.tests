// What the captains write home, as the player reads it.
import ./game { Game }

fn play(edit played: Game, lines: [Str]) -> Text {
  var answer = ""
  for line in lines { answer = played.respond(line) }
  answer
}

test "a captain who calls at home tells what he has done since he last sailed from there" {
  var played = Game(15)
  told = play(edit played, [
    "order wren sail fen; buy grain max 110; sail home; sail dun; sell grain; sail home; sail cor",
    "send wren 3000",
    "wait 8",
  ])

  letter = """
    Captain Sable of the Wren writes:
       5 Mar  Fennick     Bought 30 grain for 2,565 (price 70 to 100).
       5 Mar  Fennick     Sailed for Aldermouth.
       9 Mar  Aldermouth  Sailed for Dunmarrow.
    """
  expect told.contains("== 9 Mar. Arrived: your Wren from Fennick.\n{letter}\n\n")
  expect played.respond("fleet").ends_with(letter)

  expect played.respond("wait 8").contains("""
    == 16 Mar. Arrived: your Wren from Dunmarrow.
    Captain Sable of the Wren writes:
      12 Mar  Dunmarrow   Sold 30 grain for 8,955 (price 345 to 255).
      12 Mar  Dunmarrow   Sailed for Aldermouth.
      16 Mar  Aldermouth  Sailed for Corvessa.
    """)

  // The wait didn't stop for him, and he kept his purse.
  expect played.prompt() == "-- Aldermouth, 17 Mar. Strongbox: 6,000 crowns. --"
}
