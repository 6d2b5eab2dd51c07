// Commands that only look at things, and mistakes in typing.
import ./game { Game }
import ./helpers { play }

test "looking at things, or a mistake, changes nothing" {
  var played = Game(1), untouched = Game(1)
  for line in [
    "help", "prices", "news", "news jorrow", "chart jor", "fleet", "account wren", "", "send",
    "due",
  ] {
    expect not played.respond(line).is_empty()
  }

  expect play(edit played, ["wait 30", "prices"]) == play(edit untouched, ["wait 30", "prices"])
}

const forms = """
    sail PORT
    sail PORT or PORT... to buy|sell GOOD
    buy [LOTS] GOOD [max PRICE] [else PORT [max PRICE|any]]...
    sell [LOTS] GOOD [min PRICE] [else PORT [min PRICE|any]]...
  """

test "each mistake in typing is explained, and the game goes on" {
  var played = Game(3)
  expect played.respond("dance")
    == "That isn't a command. Choose from prices, news, chart, ventures, order, strike, "
      + "again, estimate, send, fleet, due, account, wait, retire, help, quit."
  expect played.respond("s wren") == "Do you mean strike or send?"
  expect played.respond("buy grain") == "That's for a captain to do. Begin with: order SHIP buy ..."
  expect played.respond("send wren") == "Write it as: send SHIP CROWNS"
  expect played.respond("order gannet sail fen")
    == "That isn't one of your ships. Choose from marigold, petrel, wren."
  expect played.respond("order wren sail fen; buy w") == "Do you mean wool or wine?"
  expect played.respond("order wren sail fen; sell grain max 90") == """
    A captain couldn't follow that. Instructions look like this:
    {forms}
    """

  expect played.respond("order wren buy wine max 99,5") == "That needs a whole number, 1 or more."
  expect played.respond("order wren") == """
    Nothing is written for the Wren's next voyage. Instructions look like this:
    {forms}
    """

  expect played.respond("O WR sail to fen;; buy all g max 1,200") == """
    To Captain Sable of the Wren, for the next voyage:
      1. sail Fennick
      2. buy all grain max 1200
      Then come home.
    """

  expect played.respond("strike wren 3") == "The Wren's instructions have no line 3."
  expect played.respond("send wren -1") == "That needs a whole number, 0 or more."
  expect played.respond("wait 0") == "That needs a whole number, 1 or more."
  expect played.respond("send wren 3,000") == """
    Captain Sable takes your instructions and 3,000 crowns, and begins in the morning.
    With fair winds and no change of plan, expect him on 8 Mar.
    """
  expect played.prompt() == "-- Aldermouth, 1 Mar. Strongbox: 6,000 crowns. --"
}
