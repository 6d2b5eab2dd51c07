import ./helpers { deliver }

const empty: Cargo = [0; 6]
const thirty_grain: Cargo = [30, 0, 0, 0, 0, 0]

// Sails a whole voyage among markets that start at their base prices, with no news of any.
fn sail(instructions: [Instruction], purse: Size, cargo: Cargo) -> Account {
  var voyage = Voyage(:petrel, instructions, purse, cargo)
  var markets = Map.of(Port.all, place => (place, Market(place))), here = home
  while voyage.call_at(edit markets[here], News(here)) is some(next) { here = next }
  voyage.account
}

fn story(instructions: Str, purse: Size = 0, cargo: Cargo = empty) -> Text {
  entries = sail(orders.parse_all(instructions), purse, cargo).entries
  entries
    .map(entry => match entry.deed {
      :traded(side, deal, stop) => "{entry.place}: {side} {deal.lots} ({stop})"
      :sailed | :chose(_) => "to {entry.next}"
    })
    .join(", ")
}

// Grain starts at 60 at Fennick, 110 at Aldermouth and Brinewick, and 165 at Corvessa and
// Dunmarrow.
test "a captain takes his instructions in order, and then comes home" {
  expect story("sail fen; buy grain; sail cor; sell grain", purse: 9000)
    == "to fennick, fennick: buy 40 (finished), to corvessa, corvessa: sell 40 (finished), "
      + "to aldermouth"
}

test "what the limit holds back goes on to each fallback in turn" {
  expect story("sell grain min 200 else cor min 155 else dun min 1 else jor", cargo: thirty_grain)
    == "aldermouth: sell 0 (price), corvessa: sell 5 (price), dunmarrow: sell 25 (finished), "
      + "to aldermouth"
}

test "a number of lots is shared between a port and its fallbacks" {
  expect story("buy 12 grain max 115 else fen", purse: 9000)
    == "aldermouth: buy 5 (price), fennick: buy 7 (finished), to aldermouth"
}

test "the next line is taken wherever the last one left the ship" {
  expect story("sell grain min 900 else bri; buy 1 salt", purse: 900, cargo: thirty_grain)
    == "aldermouth: sell 0 (price), brinewick: sell 0 (price), brinewick: buy 1 (finished), "
      + "to aldermouth"
}

test "a full hold or an empty purse is no reason to try a fallback" {
  expect story("buy 99 salt max 200 else bri", purse: 9000, cargo: thirty_grain)
    == "aldermouth: buy 10 (hold), to aldermouth"
  expect story("buy salt else bri", purse: 200) == "aldermouth: buy 2 (purse), to aldermouth"
  expect story("buy salt max 50 else bri") == "aldermouth: buy 0 (purse), to aldermouth"
  expect story("sell salt else bri") == "aldermouth: sell 0 (finished), to aldermouth"
}

// Spice starts at 390 at Aldermouth, and 143 at Kestrand.
test "a purse that's smaller than the limit is still taken to the fallback" {
  expect story("buy spice max {each(200, 240, 250, 390)} else kes", purse: 240)
    == "aldermouth: buy 0 (price), kestrand: buy 1 (purse), to aldermouth"
  expect story("buy 3 spice max 385 else kes max 150", purse: 380)
    == "aldermouth: buy 0 (price), kestrand: buy 2 (purse), to aldermouth"
}

type Crowns = Int where 0 <= it <= 600

test "a fallback from a port that's too dear buys as much as sailing straight there" (
  good: Good,
  fallback: Port,
  purse: Crowns,
  limit: Crowns,
) {
  too_low = limit.clamp(1, Market(home).price(good))
  by_fallback = orders.parse_all("buy {good} max {too_low} else {fallback} any")
  direct = orders.parse_all("sail {fallback}; buy {good}")
  expect sail(by_fallback, purse, empty).cargo == sail(direct, purse, empty).cargo
}

fn destination(instruction: Str, news: News) -> Port? {
  var voyage = Voyage(:wren, orders.parse_all(instruction), 0, empty), market = Market(home)
  voyage.call_at(edit market, news)
}

test "a captain chooses by the news that has reached him" {
  var news = News(home), famine = Market(:jorrow)
  famine.run_short(:grain, 30)
  choice = "sail fen or cor or dun or jor to sell grain"
  expect destination(choice, news) == :fennick

  for place in [Port.dunmarrow, :corvessa, :fennick] { deliver(edit news, Market(place)) }
  expect destination(choice, news) == :corvessa
  expect destination("sail cor or fen to buy grain", news) == :fennick
  expect destination("sail fen or home to sell grain", news) is none

  deliver(edit news, famine)
  expect destination(choice, news) == :jorrow
}

test "a choice only picks the port, and the next instruction makes the sale" {
  choice = "sail cor or dun to sell grain"
  expect story(choice, cargo: thirty_grain) == "to corvessa, to aldermouth"
  expect story("{choice}; sell grain", cargo: thirty_grain)
    == "to corvessa, corvessa: sell 30 (finished), to aldermouth"
}

test "no line trades more lots than it names" (instructions: List<Instruction>, purse: u16) {
  entries = sail(instructions, purse, thirty_grain).entries
  for line, instruction in instructions {
    under_line = entries.filter(entry => entry.step.line == line)
    expect not under_line.is_empty()
    if instruction is :trade(trade) and trade.lots is some(lots) {
      expect under_line.sum(entry => entry.lots(trade.side, trade.good)) <= lots
    }
  }
}

test "an order for more lots than any ship could hold just fills the hold" {
  expect story("buy 72057594037927937 salt", purse: 9000)
    == "aldermouth: buy 40 (hold), to aldermouth"
}

// Salt starts at 49 at Brinewick, so that market has taken all that it will after 48 lots.
test "a market that will take no more stops a sale, as a limit would" {
  var voyage =
    Voyage(:marigold, orders.parse_all("sail bri; sell salt else fen"), 0, [0, 50, 0, 0, 0, 0])
  var quay = Market(home), brinewick = Market(:brinewick)
  expect voyage.call_at(edit quay, News(home)) == :brinewick
  expect voyage.call_at(edit brinewick, News(:brinewick)) == :fennick
  expect brinewick.price(:salt) == 1 and voyage.account.aboard(:salt) == 2
}

// Wine starts at 315 at Aldermouth, so 30 lots take it below 240, where the price's step changes.
test "selling a cargo and buying it back in dribs and drabs doesn't pay" {
  cargo: Cargo = [0, 0, 0, 0, 30, 0]
  dribs = "buy 2 wine; sell 1 wine; buy 1 wine; sell 1 wine;".repeat(30)
  account = sail(orders.parse_all("sell wine; {dribs}"), 9000, cargo)
  expect account.cargo == cargo
  expect account.cash < 9000
}
