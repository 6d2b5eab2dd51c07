// The count of cargoes that are known to have sailed for a shortage, as the player sees it.
import ./atlas { Port, sailing_days }
import ./game { Game }
import ./helpers { number, read_day, read_port }

test "a cargo is still counted once it has dropped off its shipping list" {
  var played = Game(2)
  _ = played.respond("wait 4")
  expect played.respond("news").lines()[..2] == [
    "FAMINE: grain 221 at Kestrand on 26 Feb. The news is 7 days old.",
    "  Known to have sailed for it: 2 ships with 76 lots.",
  ]

  expect played.respond("wait 1") == "No fresh prices have come in."
  expect played.respond("news").lines()[..2] == [
    "FAMINE: grain 221 at Kestrand on 26 Feb. The news is 8 days old.",
    "  Known to have sailed for it: 2 ships with 76 lots.",
  ]

  expect played.respond("news aldermouth") == """
    Cargoes lately cleared from Aldermouth, as of 6 Mar:
      28 Feb: the Merry Widow for Kestrand, with 26 grain
      4 Mar: the Patience for Ilvane, with 12 wool
    """
}

test "a cargo is counted though nobody looked, and in the headlines too" {
  var played = Game(2)
  _ = played.respond("wait 5")
  expect played.respond("news").lines()[1] == "  Known to have sailed for it: 2 ships with 76 lots."
  expect played.respond("wait 12").lines()[2..5] == [
    "FAMINE: grain 272 at Eskholm on 5 Mar. The news is 9 days old.",
    "  Known to have sailed for it: 1 ship with 30 lots.",
    "The shortage has turned to a glut: grain 44 at Kestrand on 7 Mar.",
  ]

  expect played.respond("news").lines()[..2] == [
    "FAMINE: grain 272 at Eskholm on 5 Mar. The news is 13 days old.",
    "  Known to have sailed for it: 1 ship with 30 lots.",
  ]
}

// A shortage, as it's told on the screen.
data Told { good: Text, place: Port, day: Int, ships: Int = 0, lots: Int = 0 }

fn shortages_in(screen: Str) -> List<Told> {
  var found = List<Told>()
  for line in screen.lines() {
    match line.words().list() {
      ["FAMINE:" | "SHORTAGE:", good, _, "at", place, "on", day, month, ..] => {
        found.push(Told { good, place: read_port(place), day: read_day(day, month) })
      }
      ["Known", "to", "have", "sailed", "for", "it:", ships, _, "with", lots, _] => {
        edit told = found[found.size - 1]
        told.ships = number(ships)
        told.lots = number(lots)
      }
      else => {}
    }
  }

  found
}

data Listed { from: Port, day: Int, ship: Text, to: Port, lots: Int, good: Text }

// Reads every port's shipping list, and forgets nothing.
fn copy_out_lists(edit played: Game, edit copied: Set<Listed>) {
  for from in Port.all {
    for line in played.respond("news {from}").lines() {
      words = line.words().list()
      [day, month, "the", ..] = words else continue
      ["for", to, "with", lots, good] = words.last_items(5) else panic("what's this? {line}")
      ship = words[2..words.size - 5].join(" ")
      copied.add(Listed {
        from,
        day: read_day(day, month.trim_suffix(":")),
        ship,
        to: read_port(to.trim_suffix(",")),
        lots: number(lots),
        good,
      })
    }
  }
}

test "the count is what a clerk would make it, who had copied out every list each day" (seed: u16) {
  set_time_limit(120s)
  var watched = Game(seed), copied = Set<Listed>()
  var unwatched = copy watched, headlines = List<Told>(), told_today = List<Told>()
  for day in 0..=60 {
    if day > 0 { told_today = shortages_in(watched.respond("wait 1")) }
    headlines.extend(told_today)
    copy_out_lists(edit watched, edit copied)
    for told in told_today + shortages_in(watched.respond("news")) {
      rush = copied.keys().filter(it => {
        it.to == told.place
          and it.good == told.good
          and it.day + sailing_days(it.from, it.to) > told.day
      })

      expect (told.ships, told.lots) == (rush.size, rush.sum(it => it.lots))
    }
  }

  // It makes no difference whether the player looked.
  expect shortages_in(unwatched.respond("wait 60")) == headlines
  expect unwatched.respond("news") == watched.respond("news")
}

test "the count for a shortage never falls until there's later word from that port" (seed: u16) {
  var played = Game(seed), earlier = Map<(Port, Int), Told>()
  while not played.is_over {
    for told in shortages_in(played.respond("news")) {
      if earlier.get((told.place, told.day)) is some(was) {
        expect told.ships >= was.ships and told.lots >= was.lots
      }

      earlier[(told.place, told.day)] = told
    }

    _ = played.respond("wait 1")
  }
}
