# Reviews

## 7 January 2027, at a70c4db
**No bug found.**

### What was tried
- 1,000 random games through the built program, with all three ships, and 33,000 voyages in all. A separate model checked each account, estimate, list of ventures, warning and closing balance, and `due` on every day. It took the markets' opening prices and the book's usual prices from the screen. The games had calls at home, fallbacks to the same port, repeated ports in a choice, empty purses, overdrafts and late homecomings. Nothing differed.
- The owner's 14 examples and the ticket's 7 cases. All match.
- Broken instructions, the largest numbers and seeds, capitals, CRLF, a 10 MB word, closed input, and the game piped into itself. Each was followed or refused, with no panic.
- Sending a ship again, and writing, copying and striking her next instructions while she's away.
- 200,000 trades in one call, a choice of 100,000 ports, and three ships out for years. None took over 2 seconds.

### For the owner to decide
Each of these looks deliberate, but could hurt a player.

1. **`due` can keep a wrong date until she's home.** This is the open question in NOTES.md. In the README's voyage (seed 15), the Wren falls back on Dunmarrow on 10 Mar, so the ticket's rule would give 19 Mar from then on. No letter gets home before she does, and `due` says "should be home on 12 Mar, in 1 day" on 11 Mar, then "should have been home on 12 Mar" until she lands on 19 Mar. The ticket and SPEC.md can't both be met here, and the program follows SPEC.md. Is that the one to keep?
2. **An estimate can show a gain for a voyage that its late fees turn into a loss.** With seed 1: `wait 235`, `order wren sail kes; buy spice max 240; sail home; sell spice`, `estimate wren 9000`. It has her home on 4 Nov and says "it would gain 1,251". The fees for those four days are 2,400. The warning gives her worst day, but no cost. Should the estimate name the fees?
3. **The help can be read as carrying a limit on to later lines.** It says "A limit stands until you write another", which only holds for one line's fallbacks. With seed 15: `order wren buy wool; sell wool min 500; sail gul; sell wool`, `send wren 3000`, `wait 99`. He sells at Gullhallow for 99 to 83 a lot. Should the help say "within a line"?
4. **`ventures` doesn't mention a rush that the house knows of.** With seed 67, on 1 Mar, `news` says that a ship has sailed for Corvessa's famine with 50 lots. `ventures marigold` puts 23 grain for Corvessa first, to gain 942, and that voyage loses 2,220. The help does say that the clerk ignores other ships. Should he show the count too?
5. **One letter can throw work away, with no question asked.** `q` ends a game that can't be saved. `again wren` and `strike wren` discard her written instructions. In instructions, `h` is Hespera, eight days away, and `hom` is refused, so `home` is the one name that can't be cut short.
