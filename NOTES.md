# Notes

## Open questions
None.

## Rules that must always hold
1. Nobody, whether a rival, a captain or I, learns anything from another port before a ship has carried it here.
2. Every price that I'm shown says where and when it was seen. A usual price comes with its port and the reports that it's drawn from. One that the clerk expects is never passed off as seen, and comes with the place and date of the report that he went by.
3. My captains follow my instructions in order, skip none, and never break a price limit.
4. At the end of a voyage, cash and cargo reconcile exactly: what went out, plus what came in, less what was paid or sold, is what comes home.
5. Every sale pushes the local price down, whoever makes it.
6. I retire solvent only if I can pay all that I owe.
7. A ship that's sent with no warning is home by 31 October.
8. The count of cargoes that have sailed for a shortage never falls until there's later word from that port.
9. The clerk knows only what ships have brought to the house, and asking him changes nothing.
10. An estimate follows my instructions, keeps my limits and reconciles, as an account does.
11. On the day that a ship is sent, `due` gives the date that `send` gave. Asking it changes nothing.
12. `send` never gives the first warning. I've already been shown that worst day, that same day, for those instructions.

## Other rules
- Each lot changes hands at the price that it moves the market to, so the first lot bought costs a little more than the price shown. Selling a lot straight back returns the price to just where it was. A price never falls below 1 crown.
- Prices drift back toward their usual level. A shortage lasts 30 to 50 days, or until cargoes bring the price to within a quarter of usual. A glut is two thirds of usual or less. That level is the market's own, and not the price book's usual price.
- A rumor is a true report that has grown old, and rival merchants take it at face value.
- Weather can add up to three days to a crossing, and never shortens one. No ship is ever lost.
- A ship that's sent begins the next morning. Every ship trades and sails on the day that it lands. Ships that land together trade in the order that they sailed.
- A captain writes from each port that he sails from, of what he did there. From a call at home in mid-voyage, his letter has every line of his account since he last sailed from home, even those that I've read. He keeps his purse, and a wait doesn't stop for him.
- A port keeps only the latest report from each port, and the latest letter from each captain. So a letter that's overtaken is never read, though the account has all that was in it.
- `news PORT` lists the cargoes of 12 days. "Known to have sailed for it", in `news` and in a wait's headlines, counts once each cargo that those lists could have shown me on any day since 1 March, whether I looked or not. It leaves out one that could have landed by the date of the shortage's report. Only the house keeps that count, and rivals and captains don't know it.
- Only a price limit sends a captain to a fallback, even for one lot. A full hold or an empty purse doesn't. If the next lot is beyond both his limit and his purse, he goes, as long as he has a crown left. That holds even if he may buy nothing there.
- A sale with no limit has one of 1 crown, since no lot is given away. At that price he goes to his fallback, and the account says "Too cheap".
- When `order`, `strike` or `again` lists instructions, even while she's away, one remark follows the list for each buy or sell that has an "else" with no limit in force just before it. They come in order, before any warning. The line is still accepted, and a seller who's remarked on still falls back at 1 crown. `fleet`, `estimate` and `send` make no such remark.
- A captain who has fewer lots aboard than he's told to sell sells those, and his account only remarks on it if he had none.
- A choice of ports only picks the port, and makes no trade. A tie goes to the one named first. A port with no news is passed over, unless none has any.
- Cargo that's unsold stays aboard for the next voyage. When the books close, it's sold at home for what it fetches. Any lots that are left once the price is down to 1 crown fetch nothing, and are listed as having found no buyer.
- A number may have commas between its thousands, or one after it. With a comma anywhere else, it's refused.
- Exactly 1 is "1 crown". Any other sum is in "crowns", even an overdraft of -1.
- Wages run from the day that a ship is sent, and can overdraw the strongbox. A purse can't.
- `wait` stops when a ship comes home from her voyage or the note falls due. With no number, it also stops at word of a new shortage.
- A captain's worst day is the latest that he could be home if sent today: by any port of each choice, any number of each line's fallbacks in their order, and three days' weather on every crossing. Staying in a port is no crossing. Prices, limits, purse and cargo play no part.
- If his worst day is after 31 October, `send` ends with a warning that gives it, and he still goes. So does `estimate`, and so do `order`, `strike` and `again`, when they list instructions for a ship that's at the quay before 31 October.
- A wait that stops before 31 October ends with a warning for each ship that's at the quay with instructions whose worst day is now after it, in the order of `fleet`. It comes at every such wait, and no wait stops early for it.
- `due` has a line for each ship, in the order of `fleet`. For one that's away, it counts from the sailing in her captain's latest letter of this voyage, on the day that she left. It allows fair winds to the port that she sailed for, then through the rest of the instructions that she was sent with, and home, by the first port of each choice and no further fallback. Until she first sails, it's the date that `send` gave. A call at home is a port like any other.
- She "should be home" on a date after today, and "should have been" on today's or an earlier one, which stands until there's later word. After 31 October, either line adds that it's after the note falls due.
- The price book keeps, once each, every report that has been the house's latest from its port at the end of any day since New Year, whether I looked or not. A good's usual price in a port is the middle one of all those reports, or the lower of the middle two.
- `prices PORT` shows the book's last ten reports from there, newest first and marked as in `prices`, and then its usual prices.
- On a given day the clerk expects the usual price, plus (latest − usual) × (30 − age) / 30, rounded toward usual. Age runs from the latest report's date to that day, and from age 30 he expects the usual price. He ignores other ships.
- `estimate SHIP CROWNS` works through her instructions as if she were sent today with that purse and the cargo aboard, in fair winds, at the prices that he expects on each day. Limits, fallbacks, purse and hold work as for a captain, and each lot moves the price. It's refused whenever `send` would be, in the same words.
- A price that an estimate has moved is the latest for the rest of that estimate, dated that day, and fades toward the same usual price. That holds even if a later trade moves it back. A trade of no lots moves nothing.
- In an estimate, a choice goes by what he expects in those ports on the day of choosing, with ties as for a captain. It prints no prices, and staying in port prints nothing.
- An estimate is laid out like an account, with the port's latest real report before each trade. It ends with the gain or loss after wages, where zero is a gain, and with that by the day, less its fraction.
- If an estimate has her home after 31 October, another line gives the fees, and the gain or loss after those too, before any warning. She's charged every late day, whatever my other ships are doing. Zero is a gain there too, and ", cargo aside" goes on both lines or neither.
- `ventures SHIP [PORT]` lists the five best cargoes to load at that port, or else at home, if she were sent there today, empty and with money enough, and carried one good straight to one other port in fair winds. She takes lots while the next would fetch more than it costs, up to her hold. Each shows the latest real reports from both ports.
- A venture's gain is after wages for that one crossing, and must be above zero. They rank by gain per day of that crossing, less its fraction. A tie goes to the port that's first in the alphabet, and then to the good that's first in `prices`.
- `ventures` answers even while she's away, or once the note is due and no ship may leave.
- If she's at the quay with any cargo, `ventures` ends by saying how many lots she has aboard, of all goods together, even after "None." Its figures still take her to be empty. Nothing is said of a ship that's away.
- No ship may be sent on or after 31 October. The books close by themselves once that day has come and every ship is home.
- Retiring early takes every ship at home, and the whole note in the strongbox.
- Solvent means that the strongbox, with what the unsold cargo fetches, covers the note and any late fees.
- A game can't be saved. The same seed and the same commands give the same game.
