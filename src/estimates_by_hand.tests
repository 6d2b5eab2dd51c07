// Compares the clerk's printed estimate with one that's worked out lot by lot, from the rules
// alone. It shares no code with him or with the captains.
import ./atlas { Good, Port, Ship, home, sailing_days }
import ./calendar { Day, date, opening_day }
import ./clerk { faded, guess, latest_of, usual_of }
import ./game { Game, house_of, world_of }
import ./helpers { typed, unpadded }
import ./news { Report }
import ./orders { Choice, Fallback, Instruction, Side, Trade }
import ./price_book { reports_heard }

data Sheet {
  heard: List<Report>,
  hold: Int,
  day: Day,
  cash: Int,
  cargo: List<Int>,
  here: Port = home,
  moved: Map<(Port, Good), (Int, Day)> = Map(),
  got: Map<Text, Int> = Map(),
  gave: Map<Text, Int> = Map(),
  lines: List<Text> = [],
}

fn Sheet.write(edit self, sentence: Str) { @lines.push("{date(@day)} {@here.title} {sentence}") }

fn Sheet.price(self, place: Port, good: Good) -> Int {
  (price, day) = @moved.get((place, good)) else return guess(@heard, place, good, @day)
  faded(usual_of(@heard, place, good), price, @day - day)
}

fn Sheet.sail(edit self, to: Port) {
  if to != @here { @write("Would sail for {to.title}.") }
  @day += sailing_days(@here, to)
  @here = to
}

fn Sheet.choose(edit self, choice: Choice) {
  var best = choice.ports[0]
  for place in choice.ports {
    dearer_by = @price(place, choice.good) - @price(best, choice.good)
    if dearer_by.sign() == (if choice.side == :buy { -1 } else { 1 }) { best = place }
  }

  @sail(best)
}

// Trades one lot at that price, or else gives the reason not to.
fn Sheet.trade_lot(edit self, trade: Trade, price: Int, limit: Int?) -> Text? {
  at = Int(trade.good)
  if trade.side == :sell {
    if @cargo[at] == 0 { return "None aboard." }
    if price < (limit else 1) { return "Too cheap." }
    @cash += price
    @cargo[at] -= 1
    @got.get_or_insert("crowns", 0) += price
    @gave.increment(trade.good.name)
  } else {
    if @cargo.sum() == @hold { return "Hold full." }
    if limit is some(most) and price > most and @cash > 0 { return "Too dear." }
    if price > @cash { return "Purse spent." }
    @cash -= price
    @cargo[at] += 1
    @gave.get_or_insert("crowns", 0) += price
    @got.increment(trade.good.name)
  }

  none
}

fn Sheet.trade(edit self, trade: Trade) {
  var traded = 0
  for call in [Fallback { to: @here, limit: trade.limit }] + trade.fallbacks {
    @sail(call.to)
    report = latest_of(@heard, @here)
    @write(
      "Going by {trade.good} {report.price(trade.good)} at {@here.title} on {date(report.day)}."
    )

    opening = @price(@here, trade.good)
    var price = opening, lots = 0, crowns = 0, reason = ""
    while traded != trade.lots {
      next = if trade.side == :buy { price + 1 + price / 120 } else { price - 1 - price / 121 }
      reason = @trade_lot(trade, next, call.limit.map(it => Int(it))) else ""
      if not reason.is_empty() { break }
      (price, lots, crowns, traded) = (next, lots + 1, crowns + next, traded + 1)
    }

    if lots == 0 {
      @write("Would {trade.side} no {trade.good} (price {opening}). {reason}")
    } else {
      @moved[(@here, trade.good)] = (price, @day)
      is_done = reason == "None aboard." or (reason == "Hold full." and trade.lots is none)
      @write(
        "Would {trade.side} {lots} {trade.good} for {crowns.with_commas()} "
          + "(price {opening} to {price}). {if is_done { "" } else { reason }}"
      )
    }

    if not reason.starts_with("Too") { return }
  }
}

fn Sheet.total(edit self, item: Str, went_out: Int, came_home: Int) {
  (got, gave) = (@got.get(item) else 0, @gave.get(item) else 0)
  if item == "crowns" or went_out + got > 0 {
    @lines.push(
      "{item} {went_out.with_commas()} +{got.with_commas()} -{gave.with_commas()} "
        + came_home.with_commas()
    )
  }
}

fn by_hand(heard: [Report], played: Game, ship: Ship, purse: Int) -> List<Text> {
  today = world_of(played).today
  berth = house_of(played).berth(ship)
  cargo = berth.cargo.map(it => Int(it))
  var sheet = Sheet { heard, hold: [50, 40, 30][Int(ship)], day: today + 1, cash: purse, cargo }
  sheet.lines.push("The clerk's estimate of the {ship.title}'s voyage, in fair winds:")
  for instruction in berth.draft + [:sail(home)] {
    match instruction {
      :sail(to) => sheet.sail(to)
      :choose(choice) => sheet.choose(choice)
      :trade(trade) => sheet.trade(trade)
    }
  }

  sheet.lines.extend(["", "Sailed with Got Gave Came home with"])
  sheet.total("crowns", purse, sheet.cash)
  for at, good in Good.all { sheet.total(good.name, cargo[at], sheet.cargo[at]) }

  days = sheet.day - today
  wages = days * [36, 26, 18][Int(ship)]
  gain = sheet.cash - purse - wages
  stop = if sheet.cargo == cargo { "." } else { ", cargo aside." }
  summary = "After {wages.with_commas()} in wages for {days.with_noun("day")}, it would "
    + "{if gain < 0 { "lose" } else { "gain" }} {gain.abs().with_commas()} "
    + "({(gain.abs() / days).with_commas()} a day){stop}"
  sheet.lines.extend(["", summary])

  if sheet.day > 303 {
    late = sheet.day - 303
    left = gain - 600 * late
    sheet.lines.push(
      "After {(600 * late).with_commas()} in fees for {late.with_noun("day")} late, it would "
        + "{if left < 0 { "lose" } else { "gain" }} {left.abs().with_commas()}{stop}"
    )
  }

  sheet.lines
}

// The warning has its own tests.
fn expect_as_by_hand(heard: [Report], edit played: Game, ship: Ship, text: Str, purse: Int) {
  _ = played.respond("order {ship} {text}")
  printed = played.respond("estimate {ship} {purse}").cut_text("\nAt worst").0
  expect printed.lines().map(unpadded)
    == by_hand(heard, played, ship, purse).join("\n").lines().map(unpadded)
}

// With few ports and goods, a voyage often comes back to a price that it has moved.
type Near = Port where it is :aldermouth | :brinewick | :dunmarrow
type Ware = Good where it is :salt | :wool
type Limit = Int where 1 <= it <= 260
type Lots = Int where 1 <= it <= 60
type Fallbacks = List<(Near, Limit?)> where it.size <= 2

type Line =
  | sail(Near)
  | choose(Near, Near, Side, Ware)
  | trade(Side, Ware, Lots?, Limit?, Fallbacks)

type Purse = Int where 0 <= it <= 9000

fn Line.instruction(self) -> Instruction {
  match self {
    :sail(to) => :sail(to)
    :choose(first, second, side, good) => :choose(Choice { ports: [first, second], side, good })
    :trade(side, good, lots, limit, others) => {
      fallbacks = others.map(it => Fallback { to: it.0, limit: it.1 })
      :trade(Trade { side, good, lots, limit, fallbacks })
    }
  }
}

test "a voyage that keeps coming back to its own prices is estimated as it would be by hand" (
  seed: u16,
  ship: Ship,
  lines: [Line; 12],
  purse: Purse,
) {
  set_time_limit(120s)
  var played = Game(seed)
  expect_as_by_hand(
    reports_heard(seed, opening_day),
    edit played,
    ship,
    typed(lines.map(it => it.instruction())),
    purse,
  )
}

test "any instructions are estimated as they would be by hand, with the cargo that's aboard" (
  seed: u16,
  ship: Ship,
  instructions: List<Instruction>,
  purse: Purse,
) {
  set_time_limit(120s)
  var played = Game(seed), heard = Set.of(reports_heard(seed, opening_day))
  _ = played.respond("order {ship} buy 9 salt; sail dun; buy 3 timber")
  _ = played.respond("send {ship} 2000")
  while not house_of(played).is_fleet_home() {
    _ = played.respond("wait 1")
    heard.extend(world_of(played).home_news().reports.values())
  }

  text = "{typed(instructions)}; sell 2 salt"
  expect_as_by_hand(heard.keys(), edit played, ship, text, min(purse, house_of(played).cash))
}

type Autumn = Int where 220 <= it <= 243

test "a voyage that may end after 31 October is estimated as it would be by hand" (
  seed: u16,
  days: Autumn,
  ship: Ship,
  lines: [Line; 5],
  purse: Purse,
) {
  set_time_limit(120s)
  var played = Game(seed)
  _ = played.respond("wait {days}")
  expect_as_by_hand(
    reports_heard(seed, opening_day + days),
    edit played,
    ship,
    typed(lines.map(it => it.instruction())),
    purse,
  )
}

test "odd voyages are estimated as they would be by hand" {
  var played = Game(15)
  text = each(
    "sail home",
    "buy 9 timber; sell timber; sail dun; sail home; buy 1 timber",
    "sell timber; sail dun; sail home; buy 1 timber",
    "sail bri; buy salt; sail jor; sell salt else bri",
    "buy 9 wool; sell wool min 900 else home else home any",
    "buy 72057594037927937 salt max 9223372036854775807",
  )
  expect_as_by_hand(reports_heard(15, opening_day), edit played, :marigold, text, 9000)
}
