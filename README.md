# Old News from Port

A sea trading game where prices travel only as fast as ships, and everyone who heard of the shortage is already sailing there.

You have a counting house, three ships, 9,000 crowns, and a note for 50,000 that falls due on 31 October. You never leave home. You read dated prices from a dozen ports, write instructions for your captains, and wait for their letters and accounts. Twenty other merchants are reading the same news.

## Playing

    stet build
    tmp/main --seed 5

Leave out `--seed` for a new world each time. The game reads and prints whole lines. Try these:

    prices
    order wren sail fennick; buy grain max 110
    order wren sail corvessa; sell grain min 120 else dunmarrow min 100
    send wren 3000
    wait 30

The Wren comes home with this, having stumbled on a famine at her fallback port:

    Captain Sable's account of the Wren's voyage:
       2 Mar  Aldermouth  Sailed for Fennick.
       5 Mar  Fennick     Bought 30 grain for 2,385 (price 64 to 94).
       5 Mar  Fennick     Sailed for Corvessa.
       9 Mar  Corvessa    Sold 22 grain for 3,102 (price 164 to 120). Too cheap.
       9 Mar  Corvessa    Fell back on Dunmarrow.
      16 Mar  Dunmarrow   Sold 8 grain for 2,500 (price 326 to 302).
      16 Mar  Dunmarrow   Sailed for Aldermouth.

              Sailed with     Got    Gave  Came home with
      crowns        3,000  +5,602  -2,385           6,217
      grain             0     +30     -30               0

      After 324 in wages for 18 days, the voyage gained 2,893 crowns.

A captain can also be left to choose, by whatever news has reached him: `sail corvessa or dunmarrow to sell grain`. Type `help` for every command.

## What's proved
- No market report or captain's letter is anywhere sooner than a ship could have brought it. A ship that lands adds only the news that it sailed with. A captain who chooses between ports weighs no price that couldn't have reached him.
- A captain's account takes his instructions from first to last, skips none, and goes to a fallback port exactly when a price limit stopped him and there's one left to try. No trade breaks its limit, and a voyage only ends at home.
- An account's cash and cargo equal what the ship sailed with, plus what it got, less what it gave. A captain never overspends or overloads.
- Every lot that's sold lowers the price, and every lot that's bought raises it.
- Given the closing figures, you're called solvent exactly when they cover the note and its late fees.

## What's checked as it runs
- Mail is only opened in the port that it's bound for, and not before it's due.

## What's only tested
- That nothing else leaks between ports. Two worlds that differ in one port are played side by side, and every other port's news and prices have to match until a ship brings word.
- That every price on the screen has its place and date.
- That typed instructions are read as meant, that a number of lots is shared correctly among fallback ports, and that a choice goes to the best price.
- That the printed accounts add up, and agree with the wages, the strongbox and the closing figures.
- That rivals turn most shortages into gluts, and that a careful trader can retire solvent.
