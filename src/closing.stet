// Closes the house's books: auctions the unsold cargo, and draws up the figures for the bank.
import ./account { Cargo }
import ./atlas { Good }
import ./bank { Reckoning }
import ./house { House }
import ./market { Deal, sells_off }
import ./world { World }

pub fn reckon(edit world: World, house: House) -> Reckoning {
  claim world.today == old world.today
  claim are_closing_figures(result, old world, house)

  var auction = List<Deal>()
  for at, good in Good.all {
    invariant auction.map(deal => deal.good) == Good.all[..at].filter(it => house.unsold(it) > 0)
    invariant every deal in auction {
      sells_off(deal, house.unsold(deal.good), (old world).home_prices()[Int(deal.good)])
    }

    invariant every left in Good.all[at..] {
      world.home_prices()[Int(left)] == (old world).home_prices()[Int(left)]
    }

    lots = house.unsold(good)
    if lots > 0 { auction.push(world.auction(good, lots)) }
  }

  var cargo: Cargo = [0; 6]
  for good in Good.all { cargo[Int(good)] = house.unsold(good) }

  Reckoning { day: world.today, cash: house.cash, cargo, auction }
}

// They have today's date, the whole strongbox, every lot that's still aboard, and one sale at home
// of each of those goods.
pub spec fn are_closing_figures(figures: Reckoning, world: World, house: House) -> Bool {
  prices = world.home_prices()
  figures.day == world.today
    and figures.cash == house.cash
    and every good: Good { figures.cargo[Int(good)] == house.unsold(good) }
    and figures.auction.map(deal => deal.good) == Good.all.filter(it => house.unsold(it) > 0)
    and every deal in figures.auction {
      sells_off(deal, house.unsold(deal.good), prices[Int(deal.good)])
    }
}
