# Notes

## Open questions
None.

## Rules that must always hold
1. Nobody, whether a rival, a captain or I, learns anything from another port before a ship has carried it here.
2. Every price that I'm shown says where and when it was seen. A usual price comes with its port and the reports that it's drawn from. One that the clerk expects is never passed off as seen, and comes with the place and date of the report that he went by.
3. My captains follow my instructions in order, skip none, and never break a price limit.
4. At the end of a voyage, cash and cargo reconcile exactly: what went out, plus what came in, less what was paid or sold, is what comes home.
5. Every sale pushes the local price down, whoever makes it.
6. I retire solvent only if I can pay all that I owe.
7. A ship that's sent with no warning is home by 31 October.
8. The count of cargoes that have sailed for a shortage never falls until there's later word from that port.
9. The clerk knows only what ships have brought to the house, and asking him changes nothing.
10. An estimate follows my instructions, keeps my limits and reconciles, as an account does.
11. On the day that a ship is sent, `due` gives the date that `send` gave. Asking it changes nothing.
12. `send` never gives the first warning. I've already been shown that worst day, that same day, for those instructions.

## Other rules

### Markets
- Each lot changes hands at the price that it moves the market to, and moves no other good's price. Selling a lot straight back returns the price to just where it was. No price falls below 1 crown.
- Prices drift back toward the market's base price, which I'm never shown. A shortage lasts 30 to 50 days, or until cargoes bring the price to within a quarter of the base price. A glut is two thirds of it or less.

### Ships and captains
- A ship that's sent begins the next morning, and trades and sails on each day that she lands. Ships that land together trade in the order that they sailed. Weather can add up to three days to a crossing, and never shortens one. No ship is lost.
- A line trades the lots that it names, counting those at its fallbacks, or else all that he can. If he has fewer to sell, he sells those, and his account only remarks on it if he had none.
- Only a price limit sends him to a fallback, even for one lot. If the next lot is beyond both his limit and his purse, he goes as long as he has a crown left. A sale with no limit has one of 1 crown, at which it's "Too cheap".
- A choice of ports passes over any that he has no news of, unless he has none of any. A tie goes to the one named first.
- Wages run from the day that a ship is sent, and can overdraw the strongbox. A purse can't. Unsold cargo stays aboard for the next voyage.

### News
- A rumor is a true report that has grown old, and rivals take it at face value.
- A captain writes from each port that he sails from, of what he did there. From a call at home in mid-voyage, where he keeps his purse, he writes all that he has done since he last sailed from home. A port keeps only the latest report from each port and the latest letter from each captain, so one that's overtaken is never read.
- `news PORT` lists the cargoes of 12 days. "Known to have sailed for it", in `news` and in a wait, counts once each cargo that those lists could have shown me since 1 March, whether I looked or not, unless it could have landed by the date of the shortage's report.
- `wait` stops early only when a ship ends her voyage or the note falls due, or, if it has no number, at word of a new shortage.

### The price book and the clerk
- The book keeps, once each, every report that has been the house's latest from its port at the end of a day since New Year, whether I looked or not. Of two middle prices, the usual one is the lower. `prices PORT` puts the newest report first, and marks each as `prices` does.
- On a given day the clerk expects the usual price, plus (latest − usual) × (30 − age) / 30, rounded toward usual. Age runs from the latest report to that day, and stops at 30.
- An estimate takes a captain's steps as if she were sent today with that purse and the cargo aboard, in fair winds, trading and choosing by the prices that he expects on each day. After a trade of any lots, the price that it left is the latest, dated that day, and fades toward the same usual price. It's refused whenever `send` would be, in the same words.
- An estimate is laid out like an account, with the port's latest real report before each trade. A choice shows no prices, and staying in port shows nothing. It ends with the gain or loss after wages, and that by the day, less its fraction. If she'd be home after 31 October, another line takes off the fees for all of her late days, whatever my other ships are doing. On both lines zero is a gain, and ", cargo aside" goes on both or neither.
- A venture is one good, carried straight from the loading port to one other in fair winds, by a ship that's sent there today, empty and with money enough. She takes lots while the next would fetch more than it costs, up to her hold, and it must gain something after the wages for that one crossing. Ventures rank by gain per day, less its fraction, then by port in the alphabet, then by good as in `prices`.
- `ventures` always answers, with the latest real reports from both ports of each. If she's at the quay with cargo, it ends with how many lots she has in all, even after "None."

### Dates and warnings
- For each ship that's away, `due` counts from the sailing in her captain's latest letter of this voyage, from home or abroad, by the instructions that she was sent with. Until she first sails, it's the date that `send` gave. She "should be home" on a date after today, and "should have been" on any other. A date after 31 October is remarked on, there and in `send`.
- A captain's worst day is the latest that he could be home if sent today: by any port of each choice, any number of each line's fallbacks in their order, and three days' weather on every crossing. Staying in port is no crossing, and prices, limits, purse and cargo play no part. If she could be sent today and that day is after 31 October, a warning that gives it ends each `order`, `strike`, `again`, `estimate` and `send` for her, and every wait.
- `due`, and the warnings after a wait, take the ships in the order of `fleet`.
- When `order`, `strike` or `again` lists instructions, even while she's away, one remark follows for each buy or sell that has an "else" with no limit in force just before it. They come in order, before any warning.

### The ending
- No ship may be sent on or after 31 October. The books close by themselves once that day has come and every ship is home.
- When the books close, unsold cargo is sold at home. Lots that are left once the price is down to 1 crown are listed as having found no buyer.

### Typing and printing
- A number may have commas between its thousands, or one after it. With a comma anywhere else, it's refused.
- Only a sum of exactly 1 is "1 crown", so an overdraft of one is "-1 crowns".
- A game can't be saved. The same seed and the same commands give the same game.
