// A captain carrying out his instructions. He sees only the market that he's in, and its news.
import ./account { Account, Cargo, Deed, Entry, Opening, Step, Stop }
import ./atlas { Good, Port, Ship, home, sailing_days }
import ./calendar { Day }
import ./market { Deal, Market, Price, Prices, is_felt, is_purchase, is_sale, next_ask, next_bid }
import ./news { News, Quote }
import ./orders { Choice, Instruction, Side, Trade }

const first_step = Step { line: 0, fallback: 0 }

pub type Voyage {
  pub readonly orders: List<Instruction>,  // The last is always to sail home.
  pub readonly account: Account,
  pub readonly bound_for: Port = home,
  step: Step = first_step,
  lots_traded: Size = 0,  // So far, under the current line.
}
  claim @orders.last() == :sail(home) and is_step_in(@orders, @step)

  // Each entry in the account does what its line of the instructions says.
  claim every entry in @account.entries {
    entry.step.line < @orders.size and obeys(@orders[entry.step.line], entry)
  }

  // The entries start at the first line, and each takes up where the one before it left off.
  claim every at, entry in @account.entries {
    (entry.step, entry.place) == position_after(@orders, @account.entries, at)
  }

  claim (@step, @bound_for) == position_after(@orders, @account.entries, @account.entries.size)

  // A line trades the lots that it names, over its port and its fallbacks. If it trades fewer, the
  // reason that's given is true.
  claim every at, entry in @account.entries {
    fills_order(@orders[entry.step.line], entry, @account.opening(), @account.entries[..at + 1])
  }

  claim @lots_traded == lots_under(@step.line, @account.entries)
  claim every entry in @account.entries { entry.step.line <= @step.line }

pub fn Voyage.new(ship: Ship, instructions: [Instruction], purse: Size, cargo: Cargo) -> Voyage {
  require account.lots_in(cargo) <= ship.hold

  claim result.orders == instructions + [:sail(home)] and result.account.entries.is_empty()
  claim result.account.ship == ship and result.account.cash_out == purse
  claim result.account.cargo_out == cargo

  var orders = copy instructions
  orders.push(:sail(home))
  Voyage { orders, account: Account(ship, purse, cargo) }
}

// Follows the instructions until they take the ship to sea, and returns the port that it sails for.
// Returns none when the voyage is over.
pub fn Voyage.call_at(edit self, edit market: Market, news: News) -> Port? {
  require market.place == @bound_for and news.place == @bound_for

  claim market.place == old market.place and @orders == old @orders
  claim if result is some(to) { to == @bound_for and to != market.place }
  claim @records_call(old self, old market.prices, market.prices, news)

  // No lot leaves the ship but by a sale that this market feels.
  claim every good: Good {
    is_felt(
      (old market).price(good),
      market.price(good),
      @account.aboard(good) - (old @account).aboard(good),
    )
  }

  // A voyage only ends at home, once every line has been carried out.
  claim if result is none { @step.line == @orders.size and market.place == home }

  while not @is_over() {
    invariant @records_call(old self, old market.prices, market.prices, news)

    @follow_line(edit market, news)
    if @bound_for != market.place { return @bound_for }
  }

  none
}

fn Voyage.follow_line(edit self, edit market: Market, news: News) {
  proved require @step.line < @orders.size
    and market.place == @bound_for
    and news.place == @bound_for

  claim market.place == old market.place and @orders == old @orders
  claim @account.is_sequel_to(old @account)
  claim @account.entries.size == (old @account).entries.size + 1
  claim @account.entries.last() is some(entry)
    and is_true_entry(@orders, entry, old market.prices, news)
    and market.prices == prices_left_by(entry, old market.prices)
  claim every good: Good {
    is_felt(
      (old market).price(good),
      market.price(good),
      @account.aboard(good) - (old @account).aboard(good),
    )
  }

  weighed = if @next_choice() is some(choice) { known_prices(choice, market, news) } else { [] }
  @take_step(edit market, news.day, weighed)
}

pub fn Voyage.is_over(self) -> Bool {
  claim if result { @bound_for == home }

  @step.line == @orders.size
}

// The choice of ports that the next step has to make, if it's that kind of step.
pub fn Voyage.next_choice(self) -> read Choice? {
  if @orders.get(@step.line) is some(:choose(choice)) { choice } else { none }
}

// Makes one entry in the account. If it's a choice, it goes by the prices in `weighed`.
pub fn Voyage.take_step(edit self, edit market: Market, day: Day, weighed: [Quote]) {
  proved require not @is_over() and market.place == @bound_for
  proved require if @next_choice() is some(choice) {
    every quote in weighed {
      choice.ports.has(quote.place) and has_arrived(quote, @bound_for, day)
    }
  }

  claim market.place == old market.place and @orders == old @orders
  claim @account.is_sequel_to(old @account)
  claim @account.entries.size == (old @account).entries.size + 1
  claim @account.entries.last() is some(entry)
    and entry.step == old @step
    and entry.day == day
    and entry.place == market.place
    and entry.next == @bound_for
    and is_true_deal(entry, old market.prices)
    and market.prices == prices_left_by(entry, old market.prices)
    and if entry.deed is :chose(quotes) {
      quotes == weighed
        and @orders[entry.step.line] is :choose(choice)
        and (old self).next_choice() == choice
    }

  here = market.place
  var deed = Deed.sailed, next = here, next_step = Step { line: @step.line + 1, fallback: 0 }
  var lots_traded: Size = 0
  match @orders[@step.line] {
    :sail(to) => next = to
    :choose(choice) => {
      deed = :chose(copy weighed)
      next = best_port(choice, weighed)
    }
    :trade(trade) => {
      limit = if @step.fallback == 0 {
        trade.limit
      } else {
        trade.fallbacks[@step.fallback - 1].limit
      }

      lots_left = trade.lots.map(lots => lots - @lots_traded)
      (deal, stop) = match trade.side {
        :buy => buy(edit market, @account, trade.good, lots_left, limit)
        :sell => sell(edit market, @account, trade.good, lots_left, limit)
      }

      deed = :traded(trade.side, deal, stop)
      if stop == :price and trade.fallbacks.get(@step.fallback) is some(fallback) {
        next = fallback.to
        next_step = Step { line: @step.line, fallback: @step.fallback + 1 }
        lots_traded = @lots_traded + deal.lots
      }
    }
  }

  @account.enter(Entry { step: @step, day, place: here, deed, next })
  (@step, @bound_for, @lots_traded) = (next_step, next, lots_traded)
}

fn sell(
  edit market: Market,
  account: Account,
  good: Good,
  lots: Int?,
  floor: Price?,
) -> (Deal, Stop) {
  // Only the price keeps him from selling all that was asked for and is aboard.
  spec asked = min(lots else account.aboard(good), account.aboard(good))
  claim result.0.lots <= asked
    and result.1 == if result.0.lots == asked { :finished } else { :price }
  claim keeps_limit(:sell, result.0, result.1, floor)

  offered = Size(min(account.aboard(good), lots else account.aboard(good)))
  deal = market.sell(good, offered, floor else 1)
  (deal, if deal.lots == offered { :finished } else { :price })
}

fn buy(
  edit market: Market,
  account: Account,
  good: Good,
  lots: Int?,
  limit: Price?,
) -> (Deal, Stop) {
  // Whatever reason he gives for stopping is true.
  claim result.0.lots <= (lots else account.room())
  claim match result.1 {
    :finished => result.0.lots == (lots else account.room())
    :hold => result.0.lots == account.room()
    :purse => account.cash - result.0.crowns < next_ask(result.0.price_after)
    :price => next_ask(result.0.price_after) > (limit else Int.max_value())
  }

  claim keeps_limit(:buy, result.0, result.1, limit)

  wanted = lots else account.room()
  ceiling = limit else Int.max_value()
  deal = market.buy(good, Size(min(wanted, account.room())), ceiling, account.cash)
  stop: Stop = if deal.lots == wanted {
    :finished
  } else if deal.lots == account.room() {
    :hold
  } else if next_ask(deal.price_after) > ceiling and deal.crowns < account.cash {
    :price
  } else {
    :purse  // There's no sense in trying a fallback port with an empty purse.
  }

  (deal, stop)
}

// The port that he's in he can see for himself. Of the others he has only what ships have brought.
fn known_prices(choice: Choice, market: Market, news: News) -> List<Quote> {
  proved require market.place == news.place

  claim result == word_of(choice, market.prices, news)
  claim every quote in result {
    choice.ports.has(quote.place) and has_arrived(quote, news.place, news.day)
  }

  var quotes = List<Quote>()
  for place in choice.ports {
    if place == market.place {
      quotes.push(Quote {
        good: choice.good,
        price: market.price(choice.good),
        place,
        day: news.day,
      })
    } else if news.reports.get(place) is some(report) {
      quotes.push(report.quote(choice.good))
    }
  }

  quotes
}

// A tie goes to the port that's named first, and so does a choice with no news to go by.
fn best_port(choice: Choice, quotes: [Quote]) -> Port {
  claim is_best_choice(choice, quotes, result)

  best = quotes.min_by(quote => if choice.side == :buy { Int(quote.price) } else { -quote.price })
  best?.place else choice.ports[0]
}

// The rest of this file says, for the claims above, what it means to follow instructions.

spec fn is_step_in(orders: [Instruction], step: Step) -> Bool {
  if step.line >= orders.size { return step.line == orders.size and step.fallback == 0 }
  if orders[step.line] is :trade(trade) {
    step.fallback <= trade.fallbacks.size
  } else {
    step.fallback == 0
  }
}

// The step that's next, and the port that it's taken in, after the first `count` entries.
pub spec fn position_after(orders: [Instruction], entries: [Entry], count: Int) -> (Step, Port) {
  entry = entries.get(count - 1) else return (first_step, home)
  if orders.get(entry.step.line) is some(:trade(trade)) and falls_back(trade, entry) {
    (Step { line: entry.step.line, fallback: entry.step.fallback + 1 }, entry.next)
  } else {
    (Step { line: entry.step.line + 1, fallback: 0 }, entry.next)
  }
}

spec fn falls_back(trade: Trade, entry: Entry) -> Bool {
  entry.deed is :traded(_, _, :price) and entry.step.fallback < trade.fallbacks.size
}

spec fn obeys(instruction: Instruction, entry: Entry) -> Bool {
  match (instruction, entry.deed) {
    (:sail(to), :sailed) => entry.next == to
    (:choose(choice), :chose(weighed)) => {
      choice.ports.has(entry.next)
        and is_best_choice(choice, weighed, entry.next)
        and every quote in weighed { has_arrived(quote, entry.place, entry.day) }
    }
    (:trade(trade), :traded(side, deal, stop)) => {
      at = entry.step.fallback
      if side != trade.side or deal.good != trade.good or at > trade.fallbacks.size { return false }

      next = if falls_back(trade, entry) { trade.fallbacks[at].to } else { entry.place }
      entry.next == next and keeps_limit(side, deal, stop, limit_at(trade, entry.step))
    }
    else => false
  }
}

// `so_far` is the account's entries, as far as this one.
spec fn fills_order(
  instruction: Instruction,
  entry: Entry,
  opening: Opening,
  so_far: [Entry],
) -> Bool {
  (:trade(trade), :traded(_, deal, stop)) = (instruction, entry.deed) else return true
  traded = lots_under(entry.step.line, so_far)
  if trade.lots is some(named) and traded >= named { return traded == named and stop == :finished }

  match trade.side {
    :sell => {
      if opening.aboard_after(so_far, trade.good) == 0 { return stop == :finished }
      stop == :price and next_bid(deal.price_after) < (limit_at(trade, entry.step) else 1)
    }
    :buy => {
      if opening.room_after(so_far) == 0 {
        return stop == if trade.lots is none { :finished } else { :hold }
      }

      // He can't know what a lot costs elsewhere, so any money at all is worth taking on.
      ask = next_ask(deal.price_after)
      cash = opening.cash_after(so_far)
      if limit_at(trade, entry.step) is some(limit) and ask > limit and cash > 0 {
        stop == :price
      } else {
        stop == :purse and cash < ask
      }
    }
  }
}

spec fn lots_under(line: Int, entries: [Entry]) -> Int {
  entries.sum(it => if it.step.line == line and it.deed is :traded(_, deal, _) {
    Int(deal.lots)
  } else {
    0
  })
}

spec fn limit_at(trade: Trade, step: Step) -> Price? {
  if step.fallback == 0 { trade.limit } else { trade.fallbacks.get(step.fallback - 1)?.limit }
}

// No port that was weighed has a better price, and none that was named earlier has as good a one.
spec fn is_best_choice(choice: Choice, weighed: [Quote], chosen: Port) -> Bool {
  opaque
  if weighed.is_empty() { return chosen == choice.ports[0] }
  any at, best in weighed {
    best.place == chosen
      and every other in weighed { not is_better(choice.side, other, best) }
      and every earlier in weighed[..at] { is_better(choice.side, best, earlier) }
  }
}

spec fn is_better(side: Side, quote: Quote, other: Quote) -> Bool {
  match side {
    :buy => quote.price < other.price
    :sell => quote.price > other.price
  }
}

// No lot is traded beyond the limit, and the limit is only blamed if the next lot would have been.
spec fn keeps_limit(side: Side, deal: Deal, stop: Stop, limit: Price?) -> Bool {
  opaque
  price = limit else return true
  match side {
    :buy => {
      (deal.lots == 0 or deal.price_after <= price)
        and deal.crowns <= deal.lots * price
        and (stop != :price or next_ask(deal.price_after) > price)
    }
    :sell => {
      (deal.lots == 0 or deal.price_after >= price)
        and deal.crowns >= deal.lots * price
        and (stop != :price or next_bid(deal.price_after) < price)
    }
  }
}

pub spec fn has_arrived(quote: Quote, place: Port, day: Day) -> Bool {
  quote.day + sailing_days(quote.place, place) <= day
}

// It's the same voyage, one call later. Each new entry has that day's date and that port's name.
// Its deal is just what happened to the market, and its choice weighs just what was known there.
pub spec fn Voyage.records_call(
  self,
  earlier: Voyage,
  before: Prices,
  after: Prices,
  news: News,
) -> Bool {
  @orders == earlier.orders
    and @account.is_sequel_to(earlier.account)
    and tells_of(@orders, @account.entries[earlier.account.entries.size..], before, after, news)
}

// The entries are a true record of a day's business, which took the prices from `before` to
// `after`.
spec fn tells_of(
  orders: [Instruction],
  entries: [Entry],
  before: Prices,
  after: Prices,
  news: News,
) -> Bool {
  after == prices_after(entries, before) and every at, entry in entries {
    is_true_entry(orders, entry, prices_after(entries[..at], before), news)
  }
}

// If the entry has a deal, it's just what would happen in a market with those prices.
pub spec fn is_true_deal(entry: Entry, prices: Prices) -> Bool {
  match entry.deed {
    :traded(:buy, deal, _) => is_purchase(deal, prices, prices_left_by(entry, prices))
    :traded(:sell, deal, _) => is_sale(deal, prices, prices_left_by(entry, prices))
    :sailed | :chose(_) => true
  }
}

spec fn is_true_entry(orders: [Instruction], entry: Entry, prices: Prices, news: News) -> Bool {
  if entry.day != news.day or entry.place != news.place { return false }
  match entry.deed {
    :traded(_, _, _) => is_true_deal(entry, prices)
    :chose(weighed) => {
      orders.get(entry.step.line) is some(:choose(choice))
        and weighed == word_of(choice, prices, news)
    }
    :sailed => true
  }
}

// The latest price from each of the choice's ports of which there's any word, in the order named.
spec fn word_of(choice: Choice, prices: Prices, news: News) -> [Quote] {
  choice.ports.filter_map(place => latest_quote(place, choice.good, prices, news))
}

spec fn latest_quote(place: Port, good: Good, prices: Prices, news: News) -> Quote? {
  if place == news.place {
    return Quote { good, price: prices[Int(good)], place, day: news.day }
  }

  report = try news.reports.get(place)
  Quote { good, price: report.prices[Int(good)], place, day: report.day }
}

spec fn prices_after(entries: [Entry], opening: Prices) -> Prices {
  last = entries.last() else return opening
  prices_left_by(last, prices_after(entries[..entries.size - 1], opening))
}

spec fn prices_left_by(entry: Entry, before: Prices) -> Prices {
  var prices = before
  if entry.deed is :traded(_, deal, _) { prices[Int(deal.good)] = deal.price_after }
  prices
}
