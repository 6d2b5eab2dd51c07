// The whole sea. It shows the rest of the program only what can be seen from the home port.
import ./account { Account }
import ./atlas { Good, Port, home }
import ./calendar { Day }
import ./harbor { Business, Harbor, Tide, Vessel }
import ./market { Deal, Prices, is_sale, sells_off }
import ./news { News }
import ./rivals { Rival }
import ./voyage { Voyage }

// Every round takes in the home port, and between them they call everywhere.
const packet_rounds: List<(Text, List<Port>)> = [
  ("Courier", [:aldermouth, :brinewick, :eskholm, :dunmarrow]),
  ("Mercury", [:aldermouth, :fennick, :lantry, :gullhallow]),
  ("Swallow", [:aldermouth, :kestrand, :hespera, :corvessa]),
  ("Tidings", [:aldermouth, :dunmarrow, :jorrow, :ilvane]),
  ("Herald", [:aldermouth, :corvessa, :fennick, :brinewick]),
]

const rival_ships: List<Text> = [
  "Gannet", "Prudence", "Black Swan", "Good Intent", "Magpie", "Two Sisters", "Avarice", "Halcyon",
  "Fair Wind", "Cormorant", "Merry Widow", "Speedwell", "Jackdaw", "Patience", "Red Herring",
  "Last Penny", "Albatross", "Thrift", "Second Chance", "Osprey",
]

pub type World { pub readonly today: Day, harbors: Map<Port, Harbor>, at_sea: List<Vessel> }
  // Every port keeps the same calendar, so none can run ahead and send back news of the future.
  claim every place, harbor in @harbors { harbor.news.place == place and harbor.news.day == @today }
  claim every place: Port { @harbors.has(place) }

// A ship that was seen to come in to the home port.
pub data Arrival { name: Text, from: Port }

// What can be seen of a day from the counting house's window.
pub data DayAtHome { arrivals: List<Arrival> = [], accounts: List<Account> = [] }

pub fn World.new(seed: Int) -> World {
  claim result.today == 0

  var harbors = Map<Port, Harbor>()
  for place in Port.all { harbors[place] = Harbor(place, seed) }

  var world = World { today: 0, harbors, at_sea: [] }
  for index, (name, round) in packet_rounds {
    world.fit_out("the packet {name}", :packet(round), round[index % round.size])
  }

  for index, name in rival_ships {
    world.fit_out("the {name}", :rival(Rival {}), Port.all[index % Port.all.size])
  }

  world
}

// The ship begins its business in that port tomorrow.
fn World.fit_out(edit self, name: Str, take business: Business, place: Port) {
  @at_sea.push(Vessel { name, business, passage: @harbors[place].news.send(place, 1) })
}

pub fn World.launch(edit self, take voyage: Voyage) {
  claim @today == old @today and identical(@harbors, old @harbors)
  claim @at_sea.size == (old @at_sea).size + 1
    and identical(@at_sea[..@at_sea.size - 1], old @at_sea)
  claim @at_sea.last() is some(vessel)
    and vessel.business is :ours(launched)
    and identical(launched, old voyage)
    and vessel.passage.to == home
    and vessel.passage.due == @today + 1

  name = "your {voyage.account.ship.title}"
  @fit_out(name, :ours(voyage), home)
}

pub fn World.auction(edit self, good: Good, lots: Size) -> Deal {
  claim @today == old @today
  claim result.good == good and sells_off(result, lots, (old self).home_prices()[Int(good)])
  claim is_sale(result, (old self).home_prices(), @home_prices())

  @harbors[home].auction(good, lots)
}

pub fn World.home_news(self) -> read News {
  claim result.place == home and result.day == @today

  @harbors[home].news
}

pub fn World.pass_day(edit self) -> DayAtHome {
  claim @today == old @today + 1

  // Each port's day follows from that port and the ships that were due there, and nothing else.
  claim every place: Port { identical(@harbors[place], (old self).day_in(place).0) }

  // Nothing is seen from the window but the day at home.
  claim result.accounts == (old self).day_in(home).1.accounts
  claim result.arrivals == sightings(due_in(old @at_sea, home, @today))

  // A ship that wasn't due sails on untouched, and no ship joins it but from a port's day.
  claim identical(
    @at_sea,
    not_due(old @at_sea, @today) + (old self).sailings((old @harbors).keys()),
  )

  @today += 1
  var landing = take_landings(edit @at_sea, @today), seen = DayAtHome {}
  if landing.get(home) is some(vessels) { seen.arrivals = sightings(vessels) }

  spec places = (old @harbors).keys()
  spec var done = 0
  for place, edit harbor in @harbors {
    invariant 0 <= done <= places.size and _rest.keys() == places[done..]
    invariant identical(@at_sea, not_due(old @at_sea, @today) + (old self).sailings(places[..done]))
    invariant every it: Port {
      if _rest.has(it) {
        identical(@harbors[it], (old @harbors)[it])
          and identical(landing.get(it) else [], due_in(old @at_sea, it, @today))
      } else {
        identical(@harbors[it], (old self).day_in(it).0)
      }
    }

    invariant _rest.has(home) or seen.accounts == (old self).day_in(home).1.accounts

    Tide { sailed, accounts } = take harbor.run_day(landing.swap_remove(place) else [])
    @at_sea.append(sailed)
    if place == home { seen.accounts = accounts }
    spec done += 1
  }

  seen
}

// Takes out the ships that are due, and sorts them by port.
fn take_landings(edit at_sea: List<Vessel>, today: Day) -> Map<Port, List<Vessel>> {
  claim identical(at_sea, not_due(old at_sea, today))
  claim every place: Port {
    identical(result.get(place) else [], due_in(old at_sea, place, today))
  }

  var landing = Map<Port, List<Vessel>>()
  for at, vessel in take replace(edit at_sea, []) {
    invariant every place: Port {
      identical(landing.get(place) else [], due_in((old at_sea)[..at], place, today))
    }

    if vessel.passage.due > today {
      at_sea.push(vessel)
    } else {
      landing.get_or_insert(vessel.passage.to, []).push(vessel)
    }
  }

  landing
}

// A ship that was fitted out at home hasn't come from anywhere.
fn sightings(at_home: [Vessel]) -> List<Arrival> {
  at_home.filter_map(vessel => {
    from = vessel.passage.from()
    if from == home { none } else { Arrival { name: vessel.name, from } }
  })
}

// The rest of this file is for the claims above.

pub spec fn World.home_prices(self) -> Prices { @harbors[home].prices() }

// The ships that land in a port on that day, in the order that they sailed.
spec fn due_in(at_sea: [Vessel], place: Port, day: Int) -> [Vessel] {
  at_sea.filter(it => it.passage.to == place and it.passage.due <= day)
}

spec fn not_due(at_sea: [Vessel], day: Int) -> [Vessel] {
  at_sea.filter(it => it.passage.due > day)
}

spec fn World.day_in(self, place: Port) -> (Harbor, Tide) {
  day_alone(@harbors[place], due_in(@at_sea, place, @today + 1))
}

spec fn World.sailings(self, places: [Port]) -> [Vessel] {
  places.flat_map(place => @day_in(place).1.sailed)
}

// A port's next day, worked out with nothing of the world but the ships that land there.
fn day_alone(take harbor: Harbor, take arrivals: List<Vessel>) -> (Harbor, Tide) {
  tide = harbor.run_day(arrivals)
  (harbor, tide)
}
