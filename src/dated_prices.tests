// Reads back every price on the screen, and checks that it really was the price in the port and on
// the day that are shown beside it.
import ./account { Entry }
import ./atlas { Port, Ship, home, sailing_days }
import ./calendar { Day, date }
import ./game { Game, house_of, world_of }
import ./helpers { is_month, number, play, read_day, read_good, read_port, trade_steadily }
import ./market { Prices }
import ./world { World }

// What really happened, as it was noted down each day.
data Chronicle {
  prices: Map<(Port, Day), Prices> = Map(),  // As the market closed.
  calls: Set<(Ship, Port, Day)> = Set(),
  entries: List<(Ship, Entry)> = [],
}

fn Chronicle.note_prices(edit self, sea: World) {
  for place in Port.all {
    @prices[(place, sea.today)] = world.true_report(sea, place).prices
  }
}

fn Chronicle.note_tomorrows_calls(edit self, sea: World) {
  for ship in Ship.all {
    if world.landing_tomorrow(sea, ship) is some(place) { @calls.add((ship, place, sea.today + 1)) }
  }
}

fn Chronicle.check_row(self, words: [Str], today: Day) {
  place = read_port(words[0])
  day = read_day(words[2], words[3])
  expect number(words[1]) == sailing_days(home, place) and number(words[4]) == today - day
  expect day + sailing_days(place, home) <= today
  for index, price in @prices[(place, day)] {
    expect number(words[5 + index].trim_chars(ascii_set("!~"))) == price
  }
}

// `words` begins with a quote, which was known in `reader` on `read_on`.
fn Chronicle.check_quote(self, words: [Str], reader: Port, read_on: Day) {
  [good, price, "at", title, "on", day_of_month, month, ..] = words else panic("not a quote")
  place = read_port(title)
  day = read_day(day_of_month, month)
  expect day + sailing_days(place, reader) <= read_on
  expect number(price) == @prices[(place, day)][Int(read_good(good))]
}

fn Chronicle.check_log_line(self, words: [Str], ship: Ship, today: Day) {
  place = read_port(words[2])
  day = read_day(words[0], words[1])
  expect @calls.has((ship, place, day)) and day + sailing_days(place, home) <= today

  deeds = @entries.filter_map(((whose, entry)) => {
    if whose == ship and entry.place == place and entry.day == day { entry.deed } else { none }
  })

  match words[3..] {
    [verb, lots, good, "for", crowns, "(price", before, "to", after, ..] => {
      shown = market.Deal {
        good: read_good(good),
        lots: Size(number(lots)),
        crowns: number(crowns),
        price_before: number(before),
        price_after: number(after.trim_suffix(").")),
      }

      expect deeds.any(
        it => it is :traded(side, deal, _) and deal == shown and (side == :sell) == (verb == "Sold")
      )
      expect (verb == "Sold") == (shown.price_after < shown.price_before)
    }
    ["Bought" | "Sold", "no", good, "(price", price, ..] => {
      expect deeds.any(it => {
        it is :traded(_, deal, _)
          and deal.lots == 0
          and deal.good == read_good(good)
          and deal.price_before == number(price.trim_suffix(")."))
      })
    }
    // He can see the port that he's in, and its market hasn't closed yet.
    ["Had", "word", "of", _, _, "at", title, "on", _, _] if title == place.title => {
      expect deeds.any(
        it => it is :chose(weighed)
          and weighed.any(quote => quote.place == place and quote.price == number(words[7]))
      )
      expect read_day(words[11], words[12]) == day
    }
    ["Had", "word", "of", ..] => @check_quote(words[6..], place, day)
    else => expect not words[3..].any(has_digit)
  }
}

fn has_digit(word: Str) -> Bool { word.bytes.any(it => it.is_digit()) }

// A line that has a number has to be one that's checked here, or one that's known to have no price.
fn Chronicle.check_screen(self, screen: Str, today: Day) {
  var writer: Ship? = none
  for line in screen.lines() {
    words = line.words().list()
    if words is ["Captain", ..] {
      writer = Ship.all.first_where(it => line.starts_with(it.captain))
    }

    if not has_digit(line) { continue }

    match words {
      [_, month, _, _, ..] if is_month(month) => {
        @check_log_line(words, writer else panic("whose line is this?"), today)
      }
      [_, _, _, month, _, _, _, _, _, _, _] if is_month(month) => @check_row(words, today)
      ["FAMINE:" | "SHORTAGE:" | "Glut:", ..] => @check_quote(words[1..], home, today)
      ["The", "shortage", ..] => @check_quote(words.last_items(7), home, today)
      ["==", day, month, ..] => expect read_day(day, month) == today
      [_, _, "no", "word"] | ["Fresh", "prices", "from", _, "ports."] => {}
      ["Known", "to", "have", "sailed", "for", "it:", _, _, "with", _, _] => {}
      ["After", _, "in", "wages", "for", ..] | ["The", _, "(holds", ..] => {}
      [_, _, got, _, _] if got.starts_with("+") => {}  // A row of an account's totals.
      [_, "buy" | "sell" | "sail", ..] => {}           // The player's own instructions.
      else => panic("is there a price in this line? {line}")
    }
  }
}

const rounds: List<(Ship, Text)> = [
  (:marigold, "buy wool max 150; sail ilv; sell wool min 240 else bri min 150; buy 5 wine max 1"),
  (:petrel, "sail dun; sail dun or kes or hes to buy spice; buy 9 spice; sail home; sell spice"),
  (
    :wren,
    "sail fen; buy grain; sail cor or dun or gul to sell grain; sell grain min 900; sell grain",
  ),
]

test "every price that's shown was the price in that port on that day" (seed: u16) {
  var chronicle = Chronicle {}, winter = World(seed)
  while winter.today < calendar.opening_day {
    _ = winter.pass_day()
    chronicle.note_prices(winter)
  }

  var played = Game(seed), screens = List<(Day, Text)>()
  while world_of(played).today < 100 or not house_of(played).is_fleet_home() {
    for (ship, round) in rounds {
      if house_of(played).berth(ship).away is none and world_of(played).today < 100 {
        _ = played.respond("order {ship} {round}")
        _ = played.respond("send {ship} {(house_of(played).cash / 3).clamp(0, 3000)}")
      }
    }

    chronicle.note_tomorrows_calls(world_of(played))
    for line in ["wait 1", "prices", "news", "fleet"] {
      screen = played.respond(line)
      screens.push((world_of(played).today, screen))
    }

    chronicle.note_prices(world_of(played))
  }

  for voyage in house_of(played).settled {
    for entry in voyage.account.entries { chronicle.entries.push((voyage.account.ship, entry)) }
  }

  for (day, screen) in screens { chronicle.check_screen(screen, day) }
  for phrase in [" spice for ", "Sold no grain", "Had word of", "writes:", "'s account of"] {
    expect screens.any(((_, screen)) => screen.contains(phrase))
  }
}

// The only lines that may have a number without a port and a date. None of them gives a price that
// was seen in a market.
const priceless = [
  "Known to have sailed for it",
  "Fresh prices from",
  "in wages for",
  "(holds ",
  "takes your instructions",
  "expect him on",
  "== ",
]

const season = List.filled_by(200, day => date(day))

fn has_place_and_date(line: Str) -> Bool {
  Port.all.any(place => line.contains(place.title)) and season.any(day => line.contains(day))
}

// The test above is stricter, but only waits a day at a time and never asks for a shipping list.
// This one only looks for a place and a date, but does so in waits of many days and in `news PORT`,
// with the ships on other rounds.
test "every price that's shown has its place and its date" (seed: u16) {
  var played = Game(seed), shown = ""
  _ = play(edit played, [
    "order petrel sail kes or hes to buy spice; buy spice",
    "send petrel 2000",
  ])
  while world_of(played).today < 120 {
    shown.add("{trade_steadily(edit played)}\n")
    for command in ["prices", "news", "news fennick", "fleet"] {
      shown.add("{played.respond(command)}\n")
    }
  }

  expect shown.contains("(price ") and shown.contains("Had word of")
  for line in shown.lines().filter(has_digit) {
    words = line.words().list()
    is_own_instruction = words[0].ends_with(".")
    is_reconciliation = words.any(word => word.starts_with("+"))
    expect has_place_and_date(line)
      or is_own_instruction
      or is_reconciliation
      or priceless.any(phrase => line.contains(phrase))
  }
}
