fn world_on(day: Day, seed: Int) -> World {
  var world = World(seed)
  while world.today < day { _ = world.pass_day() }
  world
}

test "the packets bring word of every port within two months, and keep it coming" (seed: u16) {
  var world = world_on(59, seed)
  for _ in 0..60 {
    reports = world.home_news().reports
    expect Port.all.all(place => reports.get(place) is some(it) and world.today - it.day < 50)
    _ = world.pass_day()
  }
}

test "with no ships, no port ever hears of another" {
  var world = World(1)
  world.at_sea.clear()
  for _ in 0..100 { _ = world.pass_day() }
  for place, harbor in world.harbors { expect harbor.news.reports.keys() == [place] }
}
