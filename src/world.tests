import ./orders

fn world_on(day: Day, seed: Int) -> World {
  var world = World(seed)
  while world.today < day { _ = world.pass_day() }
  world
}

test "the packets bring word of every port within two months, and keep it coming" (seed: u16) {
  var world = world_on(59, seed)
  for _ in 0..60 {
    reports = world.home_news().reports
    expect Port.all.all(place => reports.get(place) is some(it) and world.today - it.day < 50)
    _ = world.pass_day()
  }
}

// The price book counts on this.
test "even in the worst weather, the packets bring word of every port before the game opens" {
  var heard = Set<Port>()
  for vessel in World(1).at_sea {
    :packet(round) = vessel.business else continue
    var here = vessel.passage.to, day = vessel.passage.due, mail = List<Port>()
    while day <= calendar.opening_day {
      mail.push(here)
      if here == home { heard.extend(mail) }

      at = round.find(here) else panic("a packet keeps to its round")
      next = round[(at + 1) % round.size]
      day += atlas.sailing_days(here, next) + atlas.longest_delay
      here = next
    }
  }

  expect heard == Set.of(Port.all)
}

// The model is just the date of each port's latest word from each other.
test "a port knows the latest true report that ships could have relayed, and no other" (seed: u16) {
  var world = World(seed), truth = Map<(Port, Day), news.Report>()
  var known = Map<(Port, Day), Map<Port, Day>>()
  for place in Port.all { known[(place, 0)] = Map() }

  for day in 1..=50 {
    landing = world.at_sea.filter(it => it.passage.due == day).map(it => it.passage)
    _ = world.pass_day()
    for place in Port.all {
      var dates = copy known[(place, day - 1)]
      for passage in landing.filter(it => it.to == place) {
        for source, date in known[(passage.from(), passage.sailed_on())] {
          dates[source] = max(date, dates.get(source) else 0)
        }
      }

      dates[place] = day
      truth[(place, day)] = true_report(world, place)
      expect world.harbors[place].news.reports
        == Map.of(dates.keys(), source => (source, truth[(source, dates[source])]))
      known[(place, day)] = dates
    }

    expect world.at_sea.size == 25
  }
}

// Between them, the three ships sail from every port. The model is again just the dates.
test "every captain writes from each port that he sails from, and ships relay the latest" (
  seed: u16,
  first: atlas.Ship,
) {
  set_time_limit(120s)
  var world = World(seed), known = Map<(Port, Day), Map<atlas.Ship, (Day, Port)>>()
  for place in Port.all { known[(place, 0)] = Map() }
  rounds = [
    "sail bri; sail esk; sail gul; sail lan",
    "sail cor; sail kes; sail hes",
    "sail dun; sail jor; sail ilv; sail home; sail fen",
  ]
  for at, round in rounds {
    ship = atlas.Ship.all[(Int(first) + at) % 3]
    world.launch(Voyage(ship, orders.parse_all(round), 0, [0; 6]))
  }

  for day in 1..=50 {
    landing = world.at_sea.filter(it => it.passage.due == day).map(it => it.passage)
    _ = world.pass_day()
    for place in Port.all {
      var latest = copy known[(place, day - 1)]
      for passage in landing.filter(it => it.to == place) {
        for ship, written in known[(passage.from(), passage.sailed_on())] {
          if written.0 > (latest.get(ship)?.0 else 0) { latest[ship] = written }
        }
      }

      for vessel in world.at_sea {
        :ours(voyage) = vessel.business else continue
        if vessel.passage.from() == place and vessel.passage.sailed_on() == day {
          latest[voyage.account.ship] = (day, place)
        }
      }

      letters = world.harbors[place].news.letters
      expect Map.of(letters.keys(), ship => (ship, (letters[ship].day, letters[ship].place)))
        == latest
      known[(place, day)] = latest
    }
  }
}

test "with no ships, no port ever hears of another" {
  var world = World(1)
  world.at_sea.clear()
  for _ in 0..100 { _ = world.pass_day() }
  for place, harbor in world.harbors { expect harbor.news.reports.keys() == [place] }
}

test "the rush of merchants turns most shortages into gluts within six weeks" {
  var world = World(each(0..3)), reports = List<news.Report>()
  while world.today < 300 {
    _ = world.pass_day()
    for place, harbor in world.harbors { reports.push(harbor.news.reports[place]) }
  }

  var shortages = 0, gluts = 0
  for place in Port.all {
    days = reports.filter(report => report.place == place)
    for at in 1..days.size - 42 {
      good = days[at].shortage else continue
      if days[at - 1].shortage == good { continue }

      shortages += 1
      if days[at..at + 42].any(report => report.is_glutted(good)) { gluts += 1 }
    }
  }

  expect shortages >= 10 and gluts * 2 > shortages
}

// Gives one port another history: other prices, other luck, and no news.
pub fn alter(edit world: World, place: Port, seed: Int) {
  var altered = Harbor(place, seed)
  for _ in 0..world.today { _ = altered.run_day([]) }
  world.harbors[place] = altered
}

// Follows word of an altered port through two worlds. Another port may differ between them only
// once a ship has come to it, in either world, from a port that already did.
pub type Word { told_on: Map<Port, Day> }

pub fn Word.new(source: Port, today: Day) -> Word {
  Word { told_on: Map.of_pairs([(source, today + 1)]) }
}

pub fn Word.has_reached(self, place: Port) -> Bool { @told_on.has(place) }

fn Word.is_aboard(self, vessel: Vessel) -> Bool {
  @told_on.get(vessel.passage.from()) is some(day) and day <= vessel.passage.sailed_on()
}

// Call this just before each day passes.
pub fn Word.spread(edit self, first: World, second: World) {
  for vessel in first.at_sea + second.at_sea {
    if @is_aboard(vessel) and vessel.passage.due == first.today + 1 {
      _ = @told_on.get_or_insert(vessel.passage.to, vessel.passage.due)
    }
  }
}

pub fn Word.expect_no_leak(self, first: World, second: World) {
  for place in Port.all {
    if not @has_reached(place) {
      expect first.harbors[place].news == second.harbors[place].news
    }
  }

  expect first.at_sea.filter(it => not @is_aboard(it))
    == second.at_sea.filter(it => not @is_aboard(it))
}

test "what happens in a port changes nothing elsewhere until a ship brings word" (
  seed: u16,
  source: Port,
) {
  set_time_limit(120s)
  var first = world_on(20, seed), word = Word(source, 20)
  var second = copy first
  alter(edit second, source, Int(seed) + 1)
  for _ in 0..50 {
    word.spread(first, second)
    _ = first.pass_day()
    _ = second.pass_day()
    word.expect_no_leak(first, second)
  }

  expect first.home_news() != second.home_news()
}

// What nobody at home can know yet.
pub fn true_report(world: World, place: Port) -> news.Report {
  world.harbors[place].news.reports[place]
}

pub fn voyage_of(world: World, ship: atlas.Ship) -> Voyage? {
  for vessel in world.at_sea {
    if vessel.business is :ours(voyage) and voyage.account.ship == ship { return voyage }
  }

  none
}

pub fn landing_tomorrow(world: World, ship: atlas.Ship) -> Port? {
  vessel =
    try world.at_sea.first_where(it => it.business is :ours(voyage) and voyage.account.ship == ship)
  if vessel.passage.due == world.today + 1 { vessel.passage.to } else { none }
}
