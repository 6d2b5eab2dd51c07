# Reviews

## 7 January 2027, at a70c4db
**No bug found.**

### What was tried
- 1,000 random games through the built program, with all three ships, and 33,000 voyages in all. A separate model checked each account, estimate, list of ventures, warning and closing balance, and `due` on every day. It took the markets' opening prices and the book's usual prices from the screen. The games had calls at home, fallbacks to the same port, repeated ports in a choice, empty purses, overdrafts and late homecomings. Nothing differed.
- The owner's 14 examples and the ticket's 7 cases. All match.
- Broken instructions, the largest numbers and seeds, capitals, CRLF, a 10 MB word, closed input, and the game piped into itself. Each was followed or refused, with no panic.
- Sending a ship again, and writing, copying and striking her next instructions while she's away.
- 200,000 trades in one call, a choice of 100,000 ports, and three ships out for years. None took over 2 seconds.

### For the owner to decide
Each of these looks deliberate, but could hurt a player.

1. **`due` can keep a wrong date until she's home.** This is the open question in NOTES.md. In the README's voyage (seed 15), the Wren falls back on Dunmarrow on 10 Mar, so the ticket's rule would give 19 Mar from then on. No letter gets home before she does, and `due` says "should be home on 12 Mar, in 1 day" on 11 Mar, then "should have been home on 12 Mar" until she lands on 19 Mar. The ticket and SPEC.md can't both be met here, and the program follows SPEC.md. Is that the one to keep?
2. **An estimate can show a gain for a voyage that its late fees turn into a loss.** With seed 1: `wait 235`, `order wren sail kes; buy spice max 240; sail home; sell spice`, `estimate wren 9000`. It has her home on 4 Nov and says "it would gain 1,251". The fees for those four days are 2,400. The warning gives her worst day, but no cost. Should the estimate name the fees?
3. **The help can be read as carrying a limit on to later lines.** It says "A limit stands until you write another", which only holds for one line's fallbacks. With seed 15: `order wren buy wool; sell wool min 500; sail gul; sell wool`, `send wren 3000`, `wait 99`. He sells at Gullhallow for 99 to 83 a lot. Should the help say "within a line"?
4. **`ventures` doesn't mention a rush that the house knows of.** With seed 67, on 1 Mar, `news` says that a ship has sailed for Corvessa's famine with 50 lots. `ventures marigold` puts 23 grain for Corvessa first, to gain 942, and that voyage loses 2,220. The help does say that the clerk ignores other ships. Should he show the count too?
5. **One letter can throw work away, with no question asked.** `q` ends a game that can't be saved. `again wren` and `strike wren` discard her written instructions. In instructions, `h` is Hespera, eight days away, and `hom` is refused, so `home` is the one name that can't be cut short.

## 7 January 2027, second review, at a202fc4
**No bug found.** The first review modelled the house's own books, so this one looked at the world around them.

### What was tried
- 600 whole seasons through the built program, with ships out, reading `prices`, `news` and every shipping list each day. A separate model checked the reports' ages, the shortage and glut marks, the headlines, "Known to have sailed for it", the lists' 12 days, and the 129,000 prices that captains had word of. No rival or report got anywhere faster than a ship could, and no shortage at home outlasted 50 days.
- Those seasons again, with long waits and bare ones in place of `wait 1`, and without looking at anything. Each wait stopped on the right day, and told the same things.
- 600 pairs of games that differ only in what a captain does in one foreign port. The screens, with the clerk's answers and `due`, never differed before a ship could have brought word.
- 300 seasons played to the end on fixed rounds.
- A real terminal, with Ctrl-C and Ctrl-D, and a pipe that's answered a line at a time. Bad options, a folder as input, a full disk as output, a byte-order mark, odd spaces, and numbers with signs or in other scripts.

### For the owner to decide
Each of these follows NOTES.md, but could hurt a player. The first review's five still stand.

1. **The first warning of a late ship can come when it's too late to stop her.** With seed 1: `wait 230`, `order wren sail fen`, `send wren 0`, `order wren sail jorrow`, `wait 99`, `send wren 0`. The second `order` gives no warning, since she's away, though on that same day it would if she were at the quay. The second `send` warns, but she goes, and the fees are 7,800. README.md says that you're told "as you write his instructions", with no exception. Should `order` warn while she's away, or her homecoming warn of what's written for her?
2. **A limit that's written only after `else` doesn't guard the first port.** With seed 67: `order wren sail fen; buy grain; sail cor; sell grain else dun min 100`, `send wren 3000`, `wait 99`. He sells all 30 lots at Corvessa as the price goes from 97 to 67, and never tries Dunmarrow. With no limit before `else`, a buyer can never fall back, and a seller only at 1 crown. Should such a line be refused, or remarked on?
3. **`ventures` takes the ship to be empty, and only NOTES.md says so.** With seed 15: `order wren sail fen; buy grain`, `send wren 3000`, `wait 99`, `ventures wren`. It offers 23 wool for Brinewick, to gain 1,032, though her hold is full of grain and she could load none. Should the reply or the help say so?
4. **The game can be won without reading any news.** These three rounds, each sent again whenever it drew no warning, with an equal share of the strongbox up to 6,000, retired solvent in 298 of seeds 0 to 299. The middle balance was about 22,000. Is it meant to be that easy?
   - Wren: `buy wool max 140; sail bri; sell wool min 160; buy salt max 80; sail fen; sell salt min 95; buy grain max 95; sail dun; sell grain min 110; sell salt min 90`
   - Petrel: `buy wool max 140; sail ilv; sell wool min 160; buy grain max 105; sail cor; sell grain min 110; buy wine max 200; sail home; sell wine min 200`
   - Marigold: `sail kes; sell wool min 150; buy spice max 240; sail cor; buy wine max 190; sail home; sell spice min 245; sell wine min 200`
