// What the player is told about how to play.
import ./atlas
import ./bank
import ./calendar { date }
import ./clerk
import ./commands
import ./orders

pub fn welcome(seed: Int) -> Text {
  """
    OLD NEWS FROM PORT (seed {seed})

    Your uncle has left you a counting house in {atlas.home.title}, three ships, and a
    note for {bank.note.with_commas()} crowns that the bank will call in on {date(bank.due_day)}.

    You never leave the house. Prices reach you only as fast as ships can carry
    them, and everyone else has read the same letters. Once a captain has sailed,
    he has nothing of yours to go by but what you wrote down.

    Look at the prices, the news and the chart. Then try something like this:

      order wren sail fennick; buy grain max 110
      order wren sail corvessa; sell grain min 120 else dunmarrow min 100
      send wren 3000
      wait

    Type help for the rest.
    """
}

pub fn help() -> Text {
  """
    {commands.summary()}
    Any command or name can be cut short, as in: o wr sail fen

    A captain follows his instructions from first to last, and then comes home.
    Write several on a line with ; between them.
    {orders.forms}

    With no LOTS, he buys all that he can, or sells all that he has. Each lot moves
    the price against him by about 1%, and he stops at your limit. If it's the limit
    that stops him, he takes the rest of the order to the next port after "else",
    and carries on from there. A limit only holds from where it's written, and
    within that one buy or sell. There it carries on to each later "else", until
    you write another, or "any".

    Given a choice of ports, he goes by the latest prices that have reached him.
    That only picks the port, so write the buy or the sell as the next instruction.
    When you're told what day to expect him, that counts on the first port of each
    choice, and on no fallback. Type due to have it counted again, from the last
    sailing that you've had word of.

    Your clerk keeps a book of the prices that have reached you. A good's usual
    price in a port is the middle one of all its reports there. He guesses that the
    latest price will fade evenly to the usual one, by the time that its report is
    {clerk.days_to_fade} days old. He allows for your own lots moving the price, but he ignores other
    ships and counts on fair winds. His figures are only guesses, so he tells you
    which report he's going by. A venture's gain is after wages for that one
    crossing, and leaves out getting there and coming home. When he picks a ship's
    ventures, he takes her to be empty, whatever she has aboard.

    Crews are paid when they get home. Have every ship back by {date(bank.due_day)}, or the bank
    will charge {bank.daily_late_fee} crowns for each day that it's kept waiting.
    """
}
