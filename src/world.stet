// The whole sea. It shows the rest of the program only what can be seen from the home port.
import ./account { Account }
import ./atlas { Good, Port, home }
import ./calendar { Day }
import ./harbor { Business, Harbor, Tide, Vessel }
import ./market { Deal }
import ./news { News }
import ./rivals { Rival }
import ./voyage { Voyage }

// Every round takes in the home port, and between them they call everywhere.
const packet_rounds: List<(Text, List<Port>)> = [
  ("Courier", [:aldermouth, :brinewick, :eskholm, :dunmarrow]),
  ("Mercury", [:aldermouth, :fennick, :lantry, :gullhallow]),
  ("Swallow", [:aldermouth, :kestrand, :hespera, :corvessa]),
  ("Tidings", [:aldermouth, :dunmarrow, :jorrow, :ilvane]),
  ("Herald", [:aldermouth, :corvessa, :fennick, :brinewick]),
]

const rival_ships: List<Text> = [
  "Gannet", "Prudence", "Black Swan", "Good Intent", "Magpie", "Two Sisters", "Avarice", "Halcyon",
  "Fair Wind", "Cormorant", "Merry Widow", "Speedwell", "Jackdaw", "Patience", "Red Herring",
  "Last Penny", "Albatross", "Thrift", "Second Chance", "Osprey",
]

pub type World { pub readonly today: Day, harbors: Map<Port, Harbor>, at_sea: List<Vessel> }
  // Every port keeps the same calendar, so none can run ahead and send back news of the future.
  claim every place, harbor in @harbors { harbor.news.place == place and harbor.news.day == @today }

// A ship that was seen to come in to the home port.
pub data Arrival { name: Text, from: Port }

// What can be seen of a day from the counting house's window.
pub data DayAtHome { arrivals: List<Arrival> = [], accounts: List<Account> = [] }

pub fn World.new(seed: Int) -> World {
  var harbors = Map<Port, Harbor>()
  for place in Port.all { harbors[place] = Harbor(place, seed) }

  var world = World { today: 0, harbors, at_sea: [] }
  for index, (name, round) in packet_rounds {
    world.fit_out("the packet {name}", :packet(round), round[index % round.size])
  }

  for index, name in rival_ships {
    world.fit_out("the {name}", :rival(Rival {}), Port.all[index % Port.all.size])
  }

  world
}

// The ship begins its business in that port tomorrow.
fn World.fit_out(edit self, name: Str, take business: Business, place: Port) {
  @at_sea.push(Vessel { name, business, passage: @harbors[place].news.send(place, 1) })
}

pub fn World.launch(edit self, take voyage: Voyage) {
  name = "your {voyage.account.ship.title}"
  @fit_out(name, :ours(voyage), home)
}

pub fn World.auction(edit self, good: Good, lots: Size) -> Deal {
  @harbors[home].auction(good, lots)
}

pub fn World.home_news(self) -> read News {
  claim result.place == home and result.day == @today

  @harbors[home].news
}

pub fn World.pass_day(edit self) -> DayAtHome {
  claim @today == old @today + 1

  @today += 1
  var landing = Map<Port, List<Vessel>>(), seen = DayAtHome {}
  for vessel in take replace(edit @at_sea, []) {
    if vessel.passage.due > @today {
      @at_sea.push(vessel)
      continue
    }

    from = vessel.passage.from()
    if vessel.passage.to == home and from != home {
      seen.arrivals.push(Arrival { name: vessel.name, from })
    }

    landing.get_or_insert(vessel.passage.to, []).push(vessel)
  }

  for place, edit harbor in @harbors {
    Tide { sailed, accounts } = take harbor.run_day(landing.swap_remove(place) else [])
    @at_sea.append(sailed)
    if place == home { seen.accounts = accounts }
  }

  seen
}
