# Old News from Port

A sea trading game where prices travel only as fast as ships, and everyone who heard of the shortage is already sailing there.

You have a counting house, three ships, 9,000 crowns, and a note for 50,000 that falls due on 31 October. You never leave home. You read dated prices from a dozen ports, write instructions for your captains, and wait for their letters and accounts. Twenty other merchants are reading the same news.

## Playing

    stet build
    tmp/main --seed 15

Leave out `--seed` for a new world each time. The game reads and prints whole lines. Try these:

    prices
    order wren sail fennick; buy grain max 110
    order wren sail corvessa; sell grain min 120 else dunmarrow min 100
    send wren 3000
    wait 30

The Wren comes home with this, having stumbled on a famine at her fallback port:

    Captain Sable's account of the Wren's voyage:
       2 Mar  Aldermouth  Sailed for Fennick.
       5 Mar  Fennick     Bought 30 grain for 2,565 (price 70 to 100).
       5 Mar  Fennick     Sailed for Corvessa.
      10 Mar  Corvessa    Sold 17 grain for 2,329 (price 155 to 121). Too cheap.
      10 Mar  Corvessa    Fell back on Dunmarrow.
      16 Mar  Dunmarrow   Sold 13 grain for 4,303 (price 352 to 313).
      16 Mar  Dunmarrow   Sailed for Aldermouth.

              Sailed with     Got    Gave  Came home with
      crowns        3,000  +6,632  -2,565           7,067
      grain             0     +30     -30               0

      After 324 in wages for 18 days, the voyage gained 3,743 crowns.

A captain can also be left to choose, by whatever news has reached him: `sail corvessa or dunmarrow to sell grain; sell grain`. The choice only picks the port, and the next instruction makes the sale. Type `help` for every command.

A limit only holds from where it's written, and within that one buy or sell. It's a limit that sends him on to a fallback, so if you write `sell grain else dunmarrow min 100`, with no limit before the `else`, the list of his instructions ends with a remark that he'll take any price at the first port.

If a choice, a fallback or the weather could keep him out past 31 October, you're told his worst day while you can still stop him. While his ship is at the quay, you're told as you write his instructions and at the end of every wait, including the one that brings her home:

    If you send the Wren now, she could be home as late as 19 Nov, after the note falls due.

You're told again when you send him, but he still goes.

## When a ship is due
`due` tells when each ship should be home:

    The Marigold is at the quay.
    The Petrel should have been home on 8 Mar.
    The Wren should be home on 12 Mar, in 3 days.

It counts from the last sailing that you've had word of, in fair winds, through the rest of her instructions and home. Like `send`, it takes the first port of each choice that's still to come, and no further fallback. So a slow crossing, a fallback or a choice of another port moves the date on the day that her captain's letter reaches you, and not before.

## The price book and the clerk
`prices fennick` shows that port's last ten reports, and its usual prices, which are the middle ones of every report since New Year. Your clerk expects the latest price to fade to the usual one as its report ages to 30 days. He knows nothing of other ships or the weather.

`ventures wren` lists his five best cargoes to load at home, and `ventures wren fennick` those to load there. For those he takes her to be empty, and says so if she's at the quay with cargo. `estimate marigold 9000` works through her instructions before you send her:

    The clerk's estimate of the Marigold's voyage, in fair winds:
       2 Mar  Aldermouth  Would sail for Fennick.
       5 Mar  Fennick     Going by grain 94 at Fennick on 10 Feb.
       5 Mar  Fennick     Would buy 50 grain for 7,505 (price 109 to 198).
       5 Mar  Fennick     Would sail for Corvessa.
       9 Mar  Corvessa    Going by grain 146 at Corvessa on 25 Feb.
       9 Mar  Corvessa    Would sell 50 grain for 5,280 (price 141 to 80).
       9 Mar  Corvessa    Would sail for Aldermouth.

              Sailed with     Got    Gave  Came home with
      crowns        9,000  +5,280  -7,505           6,775
      grain             0     +50     -50               0

      After 396 in wages for 11 days, it would lose 2,621 (238 a day).

If that has her home after 31 October, he counts the bank's fees too, as if she alone kept it waiting:

      After 234 in wages for 13 days, it would gain 1,251 (96 a day).
      After 2,400 in fees for 4 days late, it would lose 1,149.

## What's proved
The proofs are about the game's figures. Apart from the date in a late warning, they stop short of the words that you type and the words that are printed. They don't rule out a crash.

**News**
- No market report or captain's letter is anywhere sooner than a ship could have brought it. A ship that lands adds only the news that it sailed with.
- A captain who sails from a port leaves a letter there, whichever ship he has. It has every entry of that call, and at home, every entry since he last sailed from there. Landing a ship's mail loses no letter, except to one from the same captain that's at least as late.
- What happens in a port on any day follows from that port and the ships that land there, and from nothing else. Ships that are still at sea are left untouched. The arrivals and accounts that reach you come from the home port's day alone.
- Each time that the house brings its count of cargoes up to date, it adds those on the shipping lists that have come. It only drops or leaves out a cargo that could have landed by the latest word from the port that it sailed for, and it keeps none of those.
- Each day's report has the prices at which that market closed.
- As many ships sail from a port each day, or end their voyage at home, as landed there. Weather adds three days to a crossing at most.

**Captains**
- A captain takes his instructions in order from the first, and skips none. A voyage only ends at home. That it doesn't end early, when he calls there in mid-voyage, is only tested.
- No trade breaks its limit. A sale with no limit has one of 1 crown.
- He goes to a fallback port exactly when a price limit stopped him and there's one left to try. A buyer is stopped by his limit if the next lot is beyond it while he still has lots to buy, room for them and a crown left.
- A line trades the lots that it names, counting its fallback ports, or all that he can if it names none. If it trades fewer, he had no more to sell, or the reason in the account is true.
- A choice of ports weighs the latest price that's known where he is from each of them, and no other. He goes to the best, and a tie goes to the one named first.
- Each entry has the day and the port in which it was made. Its lots, crowns and prices are just what happened to that port's market.
- The days that are counted for a captain's worst day are exactly those of the longest route that his instructions allow, with three days' weather on every crossing. The crossings in his account never come to more, even with that weather.

**The late warning**
- `send` never gives the first warning. If a ship could be sent, and her worst day is after 31 October, then the last command that let a day pass, changed her instructions or brought her home ended with a warning that has that day in it. The rest of its words, and that it names the right ship, are only tested.

**When a ship is due**
- Her date counts from the end of her captain's latest letter of this voyage. It allows fair winds to the port that she sailed for, through the rest of her instructions, and home. It takes the first port of each choice, and no further fallback.
- That date is never sooner than she could sail straight home from where he wrote.
- Until there's a letter, it counts all of her instructions in that way, from the morning after she was sent. When she has just been sent, that's the date that `send` works out.
- `due` changes nothing.

**Money and cargo**
- An account's cash and cargo equal what the ship sailed with, plus what it got, less what it gave. A captain never overspends or overloads.
- The strongbox holds your first 9,000 crowns, plus what each settled voyage gained after wages, less the purses that are at sea. A ship sets out with the cargo that her last account ended with.

**Prices**
- Every lot that's sold lowers the price, and every lot that's bought raises it. Each changes hands at the price that it moves the market to, and no other good's price moves.
- Nobody gets round that. If a day's ships, yours or your rivals', leave more of a good in a port than they take away, it closes below that morning's price by at least a crown a lot. The closing auction lowers it too. If the ships take away more than they leave, in whatever order they trade, it closes above the morning's price.

**The price book and the clerk**
- No report is in the book sooner than a ship could have brought it, or more than once. Each time that the book is brought up to date, it keeps what it had and gains just the house's later reports.
- A usual price is the middle one of all the book's reports from that port, or the lower of the middle two.
- The price that the clerk expects fades from the latest to the usual in 30 days, rounded toward usual, and is never outside those two. His estimates and ventures go by no prices but the book's, and those that the voyage itself has moved.
- An estimate takes the same steps as a captain, to the end of the instructions. So it too skips no line, keeps every limit, trades the lots that are named, never overspends or overloads, and reconciles.
- Each step of an estimate has the day that fair winds would bring. A trade begins at the price that he expects that day, and each lot moves it. A choice goes to the best of the prices that he expects that day, and a tie to the port named first.
- An estimate is refused exactly when `send` would be.
- A venture has just the lots that each fetch more than they cost, up to the hold, and its cost and gain are exact. At most five are listed, in rank and none twice, and each pays. One that pays is only left out for five that rank above it.
- `prices PORT`, `estimate` and `ventures` change nothing.

**The ending**
- You may retire exactly when every ship is home and the strongbox holds the note.
- A wait ends the game exactly when it finishes with the note due and every ship home. That it finishes on the first such day, and runs up no more late fees, is only tested.
- The closing figures have that day's date, the whole strongbox, and all of every ship's unsold cargo, sold at home until it's gone or the price is down to 1 crown.
- Those figures count as solvent exactly when they cover the note and its late fees. Printing that verdict is only tested.
- A command that's refused changes nothing.

## What's checked as it runs
- Mail is only opened in the port that it's bound for, and not before it's due.
- A captain only trades in the port that he sailed for.
- Only a ship that's away can be paid off.

## What's only tested
- That the screen gives nothing away. Two games that differ in one port are played side by side, with your ships at sea, and all that you're shown has to match until a ship brings word.
- That every ship's mail is landed and passed on. Each port's reports and letters are compared with a plain model.
- That "Known to have sailed for it" counts each cargo on any list that you could have read since 1 March, unless it could have landed, and never falls until there's later word from that port.
- That every price on the screen has its place and date, and the right ones. Each is read back and compared with a record of what really happened, and the closing auction with sums of its own.
- That the book is brought up to date on every day since New Year, and has word of every port by 1 March.
- That the book's pages, estimates and ventures are printed with the right figures, and with the real reports that the clerk went by. Each is compared with one that's worked out by hand, and so are an estimate's wages, late fees, gain and daily figure.
- That `ventures` tells of the cargo aboard a ship at the quay, and of none that's away.
- That an estimate is refused in the same words as `send`, and ends with any warning.
- That the closing figures list every lot that was aboard, sold or not.
- That the warning is given just when his worst day is after 31 October, with that date, and that a ship that's sent with no warning is home in time.
- That a wait's warnings name the right ships, in the order of `fleet`, and no others.
- That `due` goes only by letters that have reached you, and that each letter ends with a sailing. The two games that are played side by side ask for it too.
- That `due` isn't moved by what you write for her next voyage.
- That `due` prints the right words and dates, and on the day of sending, the date that `send` printed. Its lines are compared each day with ones that are worked out by hand.
- That typed instructions are read as meant, and are the ones that the captain is given.
- That a line is remarked on just when it has an "else" with no limit before it.
- That a voyage's purse is carried unchanged from port to port, and its account is settled once, on the day that it comes home.
- That a letter from a call at home is shown on that day, and in `fleet`.
- That letters and accounts are printed in full and in order, add up, and agree with the wages, the strongbox and the closing figures.
- That no mix of buying and selling on one quay, on one day, makes money out of the same cargo.
- How prices drift, how long shortages last, and when a wait stops for news, a homecoming or the note.
- That rivals turn most shortages into gluts, and that a careful trader can retire solvent.
