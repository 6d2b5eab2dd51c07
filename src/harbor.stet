// One day in one port. A harbor can't see any other, so all that's done in it follows from its own
// market and from what the arriving ships bring.
import random
import ./atlas { Port }
import ./market { Market }
import ./news { Clearance, News, Passage }
import ./rivals { Rival }

const days_on_shipping_list = 12

pub type Business =
  | packet(round: List<Port>)  // Carries only mail, round and round the same ports.
  | rival(Rival)

pub data Vessel { name: Text, business: Business, passage: Passage }

// Each harbor has its own luck, so that nothing elsewhere can show in what it draws.
pub type Harbor {
  pub readonly news: News,
  market: Market,
  cleared: List<Clearance> = [],
  rng: random.Rng,
}
  claim @market.place == @news.place

pub fn Harbor.new(place: Port, seed: Int) -> Harbor {
  Harbor { news: News(place), market: Market(place), rng: random.stream(seed, Int(place)) }
}

// Lands the mail, lets each ship do its business, and returns the ships as they sail.
pub fn Harbor.run_day(edit self, take arrivals: List<Vessel>) -> List<Vessel> {
  claim @news.place == old @news.place and @news.day == old @news.day + 1

  @news.pass_day()
  @market.pass_day(edit @rng)
  for vessel in arrivals { @news.receive(vessel.passage) }

  var next_ports = List<Port>()
  for edit vessel in arrivals { next_ports.push(@do_business(edit vessel)) }

  // The mail is closed last, so that it tells of the day's trade.
  @cleared.retain(clearance => clearance.day + days_on_shipping_list > @news.day)
  @news.post_report(@market, @cleared)
  for index, edit vessel in arrivals {
    vessel.passage = @news.send(next_ports[index], weather_delay(edit @rng))
  }

  arrivals
}

// Returns the port that the ship will sail for.
fn Harbor.do_business(edit self, edit vessel: Vessel) -> Port {
  claim identical(@news, old @news)

  match edit vessel.business {
    :packet(round) => next_call(round, @news.place)
    :rival(rival) => {
      to = rival.trade(edit @market, @news, edit @rng)
      if rival.cargo is some(cargo) {
        @cleared.push(Clearance {
          day: @news.day,
          ship: vessel.name,
          good: cargo.good,
          lots: cargo.lots,
          to,
        })
      }

      to
    }
  }
}

fn next_call(round: [Port], here: Port) -> Port {
  at = round.find(here) else panic("a packet only calls at the ports on its round")
  round[(at + 1) % round.size]
}

table delay_for(roll: Int) -> Size {
  0..=13  => 0
  14..=18 => 1
  else    => 3
}

fn weather_delay(edit rng: random.Rng) -> Size { delay_for(rng.below(20)) }
