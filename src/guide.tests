import ./game { Game }

test "the help has every command, and then how to play" {
  var played = Game(3)
  expect played.respond("help") == """
    prices [PORT]         the latest prices from each port, or one port's past ones
    news [PORT]           shortages and gluts, or the cargoes that have left a port
    chart [PORT]          the ports, their trades, and the days' sail to each
    ventures SHIP [PORT]  the clerk's five best cargoes to load there, or at home
    order SHIP [TEXT]     add to a captain's instructions, or read them over
    strike SHIP [LINE]    strike out one line of them, or all
    again SHIP            replace them with the last ones that she sailed with
    estimate SHIP CROWNS  the clerk's reckoning of her voyage, if she's sent today
    send SHIP CROWNS      send a ship off, with a purse to buy cargo from
    fleet                 your ships, as you last heard of them
    due                   when each ship should be home, by the last word of her
    account SHIP          the account of a ship's last voyage
    wait [DAYS]           let the days go by, until something happens
    retire                pay the bank early, and end the game
    help                  how to play
    quit                  give up

    Any command or name can be cut short, as in: o wr sail fen

    A captain follows his instructions from first to last, and then comes home.
    Write several on a line with ; between them.
      sail PORT
      sail PORT or PORT... to buy|sell GOOD
      buy [LOTS] GOOD [max PRICE] [else PORT [max PRICE|any]]...
      sell [LOTS] GOOD [min PRICE] [else PORT [min PRICE|any]]...

    With no LOTS, he buys all that he can, or sells all that he has. Each lot moves
    the price against him by about 1%, and he stops at your limit. If it's the limit
    that stops him, he takes the rest of the order to the next port after "else",
    and carries on from there. A limit only holds from where it's written, and
    within that one buy or sell. There it carries on to each later "else", until
    you write another, or "any".

    Given a choice of ports, he goes by the latest prices that have reached him.
    That only picks the port, so write the buy or the sell as the next instruction.
    When you're told what day to expect him, that counts on the first port of each
    choice, and on no fallback. Type due to have it counted again, from the last
    sailing that you've had word of.

    Your clerk keeps a book of the prices that have reached you. A good's usual
    price in a port is the middle one of all its reports there. He guesses that the
    latest price will fade evenly to the usual one, by the time that its report is
    30 days old. He allows for your own lots moving the price, but he ignores other
    ships and counts on fair winds. His figures are only guesses, so he tells you
    which report he's going by. A venture's gain is after wages for that one
    crossing, and leaves out getting there and coming home. When he picks a ship's
    ventures, he takes her to be empty, whatever she has aboard.

    Crews are paid when they get home. Have every ship back by 31 Oct, or the bank
    will charge 600 crowns for each day that it's kept waiting.
    """
}
