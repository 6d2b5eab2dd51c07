# Old News from Port

This is a sea trading game where prices travel only as fast as ships, and everyone who heard of the shortage is already sailing there.

You begin on 1 March with a counting house, three ships and 9,000 crowns, and you owe the bank 50,000 on 31 October. You never leave home. You read dated prices from a dozen ports, write instructions for your captains, and wait for their letters and accounts. Twenty other merchants are reading the same news, and every sale pushes a price down. You win if you can pay the bank and retire.

## Playing a voyage
Build the game with `stet build`. It reads and prints whole lines, and `help` lists every command. Each example here starts a game, gives the lines to type, and then shows the end of the last answer. Leave out `--seed` for a new world each time.

`prices` shows the latest word from each port, and `news` tells of shortages and gluts. In this game, grain was last seen at 94 in Fennick and at 146 in Corvessa, so you send the Wren to carry some, with 3,000 crowns in her purse:

```input
tmp/main --seed 15
prices
order wren sail fennick; buy grain max 110
order wren sail corvessa; sell grain min 120 else dunmarrow min 100
send wren 3000
wait 30
```

The wait stops when she comes home. Corvessa's price fell to your limit, so her captain took the rest to Dunmarrow, where he stumbled on a famine:

```output
Captain Sable's account of the Wren's voyage:
   2 Mar  Aldermouth  Sailed for Fennick.
   5 Mar  Fennick     Bought 30 grain for 2,565 (price 70 to 100).
   5 Mar  Fennick     Sailed for Corvessa.
  10 Mar  Corvessa    Sold 17 grain for 2,329 (price 155 to 121). Too cheap.
  10 Mar  Corvessa    Fell back on Dunmarrow.
  16 Mar  Dunmarrow   Sold 13 grain for 4,303 (price 352 to 313).
  16 Mar  Dunmarrow   Sailed for Aldermouth.

          Sailed with     Got    Gave  Came home with
  crowns        3,000  +6,632  -2,565           7,067
  grain             0     +30     -30               0

  After 324 in wages for 18 days, the voyage gained 3,743 crowns.

Fresh prices from 11 ports.
```

A captain follows his instructions in order, and then comes home. `max` and `min` are his price limits, and `else` names a fallback port, to try if a limit stops him. A limit only holds from where it's written, and within that one buy or sell, where it carries on to each later `else` until you write another, or `any`.

You can also leave him to choose a port by the latest prices that have reached him, as in `sail corvessa or dunmarrow to sell grain; sell grain`. The choice only picks the port, and the next instruction makes the sale.

## Asking the clerk
Your clerk keeps a book of the prices that have reached you. `prices fennick` shows that port's last ten reports and its usual prices, which are the middle ones of all its reports since New Year. He expects the latest price to fade to the usual one by the time that its report is 30 days old. He knows nothing of other ships or the weather.

`ventures wren` lists his five best cargoes to load at home, and `ventures wren fennick` lists those to load at Fennick. `estimate` works through a ship's instructions before you send her. Here it shows that the Marigold is too big for the same trade, since each lot moves the price against her:

```input
tmp/main --seed 15
order marigold sail fennick; buy grain; sail corvessa; sell grain
estimate marigold 9000
```

```output
The clerk's estimate of the Marigold's voyage, in fair winds:
   2 Mar  Aldermouth  Would sail for Fennick.
   5 Mar  Fennick     Going by grain 94 at Fennick on 10 Feb.
   5 Mar  Fennick     Would buy 50 grain for 7,505 (price 109 to 198).
   5 Mar  Fennick     Would sail for Corvessa.
   9 Mar  Corvessa    Going by grain 146 at Corvessa on 25 Feb.
   9 Mar  Corvessa    Would sell 50 grain for 5,280 (price 141 to 80).
   9 Mar  Corvessa    Would sail for Aldermouth.

          Sailed with     Got    Gave  Came home with
  crowns        9,000  +5,280  -7,505           6,775
  grain             0     +50     -50               0

  After 396 in wages for 11 days, it would lose 2,621 (238 a day).
```

## Getting home in time
`due` tells when each ship should be home. It counts from the last sailing that you've had word of, through the rest of her instructions and home. Like `send`, it assumes fair winds, the first port of each choice and no further fallback. So a delay only moves the date when her captain's letter reaches you.

```input
tmp/main --seed 15
order petrel sail fennick
send petrel 0
order wren sail jorrow
send wren 0
wait 3
due
```

```output
The Marigold is at the quay.
The Petrel should be home on 8 Mar, in 4 days.
The Wren should be home on 20 Mar, in 16 days.
```

After 31 October, the bank charges 600 crowns a day until all your ships are home, and the clerk counts those fees in an estimate. If a choice, a fallback or the weather could make a captain late, you're told his worst day while you can still stop him:

```input
tmp/main --seed 1
wait 235
order wren sail kestrand; buy spice max 240; sail home; sell spice
estimate wren 9000
```

```output
  After 234 in wages for 13 days, it would gain 1,251 (96 a day).
  After 2,400 in fees for 4 days late, it would lose 1,149.
At worst he could be home as late as 10 Nov, after the note falls due.
```

You're warned again after each wait, and when you send him, but he still goes. In the same game:

```input
wait 1
```

```output
If you send the Wren now, she could be home as late as 11 Nov, after the note falls due.
```

NOTES.md has the finer rules.

## What's proved and what's only tested
A rule that's proved holds in every game, and one that's tested has held in the games that the tests play. The proofs are about the game's figures, and they don't rule out a crash. Reading what you type and printing the answers are only tested, except for the date in a late warning. `stet prove` checks the proofs, and `stet test --scripts` runs the tests.

**News travels by ship.** It's proved that no report or letter is anywhere sooner than a ship could have brought it, and that a port's day depends only on that port and the ships that land there. That mail is only opened in the port that it's bound for, and not before it's due, is checked on every landing. It's only tested that all mail is passed on, that the screen gives nothing away early, and that the count of cargoes bound for a shortage is shown rightly.

**Every price has its place and date.** It's proved that a port's report has the prices at which its market closed that day. That each price on the screen is shown with the right place and date is only tested.

**Captains follow their instructions.** It's proved that a captain takes them in order, skips none, keeps every limit, and falls back exactly when a limit stops him and there's a port left to try. He's proved to trade the lots that you name, or else to give a true reason, and to choose the best port by the news that he has. It's only tested that a call at home doesn't end his voyage early.

**Cash and cargo reconcile.** It's proved that a ship comes home with what she sailed with, plus what she got, less what she gave, and that her captain never overspends or overloads. The strongbox is proved to hold your first 9,000 crowns, plus what each settled voyage gained after wages, less the purses at sea. It's only tested that her purse is carried unchanged from port to port, and that she's paid off once, on the day that she comes home.

**Trade moves prices.** It's proved that every lot that's sold lowers the price, and every lot that's bought raises it, whether the ship is yours or a rival's. How prices drift, how long shortages last, and that rivals turn most of them into gluts are only tested.

**The clerk goes only by his book.** It's proved that his usual and expected prices are as described above, that an estimate follows a captain's rules at those prices, which its own trades move, and that his ventures are the best five that pay by his figures. Asking him is proved to change nothing, and so is any command that's refused. It's only tested that the book is kept up every day, and that an estimate's wages, fees and gain are right.

**You're warned before a ship can be late.** It's proved that a captain's worst day allows for the longest route in his instructions and the worst weather, and that you've been shown a late one before `send` warns of it. The day that a ship is due is proved to be counted as described above. It's only tested that a warning names the right ship, and that a ship that's sent with no warning is home by 31 October.

**You retire solvent only if you can pay.** It's proved that you may retire early exactly when every ship is home and the strongbox holds the note. The closing figures are proved to count the whole strongbox and the sale of the unsold cargo, and to be solvent exactly when they cover the note and any late fees. It's only tested that the books close on the first day that they can, and that a careful trader can win.
