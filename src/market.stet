// One port's prices, and how trade and time move them.
import random
import ./atlas { Good, Port }

// Crowns for one lot.
pub type Price = Int where it >= 1
pub type Prices = [Price; 6]  // One for each Good.

// A run of lots that changed hands. There may be none, if the price was wrong.
pub data Deal { good: Good, lots: Size, crowns: Int, price_before: Price, price_after: Price }

// A shortage lasts until its days run out, or until cargoes bring the price back down.
data Shortage { good: Good, days_left: Int }

pub type Market {
  pub readonly place: Port,
  pub readonly prices: Prices,
  shortage: Shortage? = none,
}

// The market's own level, which its price drifts back to. The player is never shown it, and his
// "usual" price is PriceBook.usual.
pub fn base_price(place: Port, good: Good) -> Price {
  percent = if good == place.makes {
    55
  } else if good == place.wants or good == place.also_wants {
    150
  } else {
    100
  }

  good.worth * percent / 100
}

pub fn Market.new(place: Port) -> Market {
  var prices: Prices = [1; 6]
  for good in Good.all { prices[Int(good)] = base_price(place, good) }
  Market { place, prices }
}

pub fn Market.with_prices(place: Port, prices: Prices) -> Market { Market { place, prices } }

pub fn Market.price(self, good: Good) -> Price { @prices[Int(good)] }

// Each lot moves the price by about one part in a hundred, and changes hands at the new price.
pub fn next_ask(price: Int) -> Int { price + 1 + price / 120 }

// This divides a price that next_ask has raised, so it takes 121 to undo that step exactly.
pub fn next_bid(price: Int) -> Int { price - 1 - price / 121 }

pub fn Market.sell(edit self, good: Good, offered: Size, floor: Price) -> Deal {
  claim result.good == good and result.lots <= offered
  claim result.price_before == (old self).price(good) and result.price_after == @price(good)
  claim is_sale(result, old @prices, @prices)
  claim depth(@price(good)) == depth((old self).price(good)) - result.lots

  // Every lot that's sold pushes the price down.
  claim @price(good) <= (old self).price(good) - result.lots

  // No lot goes for less than the floor, and none is held back that would have fetched it.
  claim if result.lots > 0 { result.price_after >= floor }
  claim result.lots * result.price_after <= result.crowns <= result.lots * result.price_before
  claim result.lots == offered or next_bid(@price(good)) < floor

  price_before = @price(good)
  var price = price_before, lots: Size = 0, crowns = 0
  while lots < offered and next_bid(price) >= floor {
    price = next_bid(price)
    lots += 1
    crowns += price
  }

  @prices[Int(good)] = price
  Deal { good, lots, crowns, price_before, price_after: price }
}

pub fn Market.buy(edit self, good: Good, wanted: Size, ceiling: Price, purse: Int) -> Deal {
  require purse >= 0

  claim result.good == good and result.lots <= wanted and 0 <= result.crowns <= purse
  claim result.price_before == (old self).price(good) and result.price_after == @price(good)
  claim is_purchase(result, old @prices, @prices)
  claim depth(@price(good)) == depth((old self).price(good)) + result.lots
  claim @price(good) >= (old self).price(good) + result.lots

  // No lot costs more than the ceiling, and only the ceiling or the purse cuts a purchase short.
  claim if result.lots > 0 { result.price_after <= ceiling }
  claim result.lots * result.price_before <= result.crowns <= result.lots * result.price_after
  claim result.lots == wanted or next_ask(@price(good)) > min(ceiling, purse - result.crowns)

  price_before = @price(good)
  var price = price_before, lots: Size = 0, crowns = 0
  while lots < wanted and next_ask(price) <= min(ceiling, purse - crowns) {
    price = next_ask(price)
    lots += 1
    crowns += price
  }

  @prices[Int(good)] = price
  Deal { good, lots, crowns, price_before, price_after: price }
}

pub fn Market.short_of(self) -> Good? {
  good = try @shortage?.good
  if @price(good) > base_price(@place, good) * 5 / 4 { good } else { none }
}

fn shortage_price(place: Port, good: Good) -> Price { base_price(place, good) + good.worth * 3 / 2 }

pub fn Market.run_short(edit self, good: Good, days: Int) {
  @shortage = Shortage { good, days_left: days }
  @prices[Int(good)] = max(@price(good), shortage_price(@place, good))
}

pub fn Market.pass_day(edit self, edit rng: random.Rng) {
  claim @place == old @place

  if edit @shortage is some(shortage) {
    shortage.days_left -= 1
    if shortage.days_left <= 0 or @short_of() is none { @shortage = none }
  } else if rng.below(110) == 0 {
    // Famines are the commonest shortage. No port runs short of what it makes.
    good = if rng.below(3) == 0 { Good.grain } else { Good.all[rng.below(Good.all.size)] }
    if good != @place.makes { @run_short(good, rng.between(30, 50)) }
  }

  for good in Good.all { @drift(good, edit rng) }
}

// A price closes a little of the gap to its level, and wanders a little.
fn Market.drift(edit self, good: Good, edit rng: random.Rng) {
  price = @price(good)
  level = if @short_of() == good { shortage_price(@place, good) } else { base_price(@place, good) }
  hundredths = (level - price) * 5 + price * rng.between(-2, 2)

  // Rounding at random keeps a small gap from lasting forever. A price never falls to nothing.
  @prices[Int(good)] = max(1, price + (hundredths + rng.below(100)).floor_div(100))
}

// The rest of this file says what a deal does to a market, for the claims of whoever trades in one.

pub spec fn is_sale(deal: Deal, before: Prices, after: Prices) -> Bool {
  is_only_change(deal, before, after)
    and deal.price_after <= deal.price_before - deal.lots
    and deal.price_after == fallen(deal.price_before, deal.lots)
    and deal.crowns == proceeds(deal.price_before, deal.lots)
}

pub spec fn is_purchase(deal: Deal, before: Prices, after: Prices) -> Bool {
  is_only_change(deal, before, after)
    and deal.price_after >= deal.price_before + deal.lots
    and deal.price_after == risen(deal.price_before, deal.lots)
    and deal.crowns == cost(deal.price_before, deal.lots)
}

// All of those lots are sold for what they fetch, unless the price first falls to 1 crown.
pub spec fn sells_off(deal: Deal, lots: Int, price: Int) -> Bool {
  deal.price_before == price
    and (deal.lots == lots or (deal.lots < lots and deal.price_after == 1))
    and deal.price_after <= price - deal.lots
    and deal.price_after == fallen(price, deal.lots)
    and deal.crowns == proceeds(price, deal.lots)
    and deal.crowns >= deal.lots
}

spec fn is_only_change(deal: Deal, before: Prices, after: Prices) -> Bool {
  before[Int(deal.good)] == deal.price_before
    and after[Int(deal.good)] == deal.price_after
    and every other: Good {
      other == deal.good or after[Int(other)] == before[Int(other)]
    }
}

spec fn step_up(price: Int) -> Int { 1 + price / 120 }
spec fn step_down(price: Int) -> Int { 1 + price / 121 }

// The price once that many lots have been sold.
pub spec fn fallen(price: Int, lots: Int) -> Int {
  if lots <= 0 { return price }
  last = fallen(price, lots - 1)
  last - step_down(last)
}

// The price once that many lots have been bought.
pub spec fn risen(price: Int, lots: Int) -> Int {
  if lots <= 0 { return price }
  last = risen(price, lots - 1)
  last + step_up(last)
}

// Each lot changes hands at the price that it moves the market to.
pub spec fn proceeds(price: Int, lots: Int) -> Int {
  if lots <= 0 { 0 } else { proceeds(price, lots - 1) + fallen(price, lots) }
}

pub spec fn cost(price: Int, lots: Int) -> Int {
  if lots <= 0 { 0 } else { cost(price, lots - 1) + risen(price, lots) }
}

// How many lots a market would take, from this price, before it fell to 1 crown. Each lot that's
// sold uses up one, and each that's bought gives one back. So this adds up over any mix of trades,
// as the price itself doesn't.
pub spec fn depth(price: Int) -> Int {
  opaque

  claim result >= 0

  if price <= 1 { 0 } else { 1 + depth(price - step_down(price)) }
}

proof fn deeper_is_dearer(low: Int, high: Int) {
  claim if low <= high { depth(low) <= depth(high) }

  if 1 < low <= high {
    deeper_is_dearer(low - step_down(low), high - step_down(high))
  }
}

// A ship's trading changed its cargo of the good by `loaded`, and the price from `before` to
// `after`.
pub spec fn is_felt(before: Int, after: Int, loaded: Int) -> Bool {
  depth(after) == depth(before) + loaded
}

// Whoever leaves more lots than he takes away leaves the price lower, by a crown or more for each.
pub proof fn landing_lowers_the_price(before: Int, after: Int, loaded: Int) {
  about is_felt(before, after, loaded)
  claim if loaded < 0 and is_felt(before, after, loaded) { after <= before + loaded }

  if loaded < -1 {
    landing_lowers_the_price(before - step_down(before), after, loaded + 1)
  }

  deeper_is_dearer(before, after)
}

// Whoever takes away more lots than he leaves, in whatever order he trades, leaves the price
// higher.
pub proof fn loading_raises_the_price(before: Int, after: Int, loaded: Int) {
  about is_felt(before, after, loaded)
  claim if loaded > 0 and is_felt(before, after, loaded) { after > before }
}
