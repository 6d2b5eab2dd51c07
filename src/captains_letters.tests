// What the captains write home, as the player reads it.
import ./atlas { Port, Ship, home, sailing_days }
import ./calendar { date }
import ./game { Game, house_of, world_of }
import ./helpers { game_after, play, typed }
import ./logbook
import ./orders { Instruction }
import ./world

test "a captain who calls at home tells what he has done since he last sailed from there" {
  var played = Game(15)
  told = play(edit played, [
    "order wren sail fen; buy grain max 110; sail home; sail dun; sell grain; sail home; sail cor",
    "send wren 3000",
    "wait 8",
  ])

  letter = """
    Captain Sable of the Wren writes:
       5 Mar  Fennick     Bought 30 grain for 2,565 (price 70 to 100).
       5 Mar  Fennick     Sailed for Aldermouth.
       9 Mar  Aldermouth  Sailed for Dunmarrow.
    """
  expect told.contains("== 9 Mar. Arrived: your Wren from Fennick.\n{letter}\n\n")
  expect played.respond("fleet").ends_with(letter)

  expect played.respond("wait 8").contains("""
    == 16 Mar. Arrived: your Wren from Dunmarrow.
    Captain Sable of the Wren writes:
      12 Mar  Dunmarrow   Sold 30 grain for 8,955 (price 345 to 255).
      12 Mar  Dunmarrow   Sailed for Aldermouth.
      16 Mar  Aldermouth  Sailed for Corvessa.
    """)

  // The wait didn't stop for him, and he kept his purse.
  expect played.prompt() == "-- Aldermouth, 17 Mar. Strongbox: 6,000 crowns. --"
}

// The dated lines that follow the heading, if the screen has it.
fn lines_under(heading: Str, screen: Str) -> List<Text> {
  (_, some(rest)) = screen.cut_text("{heading}\n") else return []
  var lines = List<Text>()
  for line in rest.lines() {
    if not line.starts_with("  ") { break }
    lines.push(line)
  }

  lines
}

fn date_of(line: Str) -> Str { line.trim().cut_text("  ").0 }

type Outing = List<Instruction> where it.size <= 3
type Outings = List<Outing> where 1 <= it.size <= 3

test "a letter from home has all since he last sailed from there, and any other just that call" (
  seed: u16,
  ship: Ship,
  outings: Outings,
) {
  set_time_limit(120s)
  var played = Game(seed), letters = List<List<Text>>()
  for outing in outings {
    _ = played.respond("order {ship} {typed(outing)}; sail home")
  }

  _ = play(edit played, ["order {ship} buy 1 salt; sail dun", "send {ship} 3000"])
  heading = "{ship.captain} of the {ship.title} writes:"
  var calls_at_home = List<(Text, List<Text>)>()
  while house_of(played).berth(ship).away is not none {
    is_calling = world.landing_tomorrow(world_of(played), ship) == home
    letter = lines_under(heading, played.respond("wait 1"))
    if not letter.is_empty() {
      expect lines_under(heading, played.respond("fleet")) == letter
    }

    if is_calling {
      calls_at_home.push((date(world_of(played).today), letter))
    } else if not letter.is_empty() {
      letters.push(letter)
    }
  }

  account = lines_under("account of the {ship.title}'s voyage:", played.respond("account {ship}"))

  // Between them, the letters from home tell the account once over, each as far as its own day. The
  // last call ends the voyage, and has no letter.
  var told = List<Text>()
  for (day, letter) in calls_at_home[..calls_at_home.size - 1] {
    told.extend(letter)
    last = account.find_last_where(line => date_of(line) == day) else panic("he sailed that day")
    expect told == account[..=last]
  }

  for letter in letters {
    expect letter == account.filter(line => date_of(line) == date_of(letter[0]))
  }
}

test "two captains' letters come by the same packet, and the fleet shows the Petrel's" {
  var played = Game(15)
  told = play(edit played, [
    "order petrel buy 5 wool; sail dunmarrow; sell wool; sail jorrow",
    "send petrel 1000",
    "order marigold sail dunmarrow; sail jorrow",
    "send marigold 0",
    "wait 20",
  ])

  expect told.starts_with("""
    == 2 Mar.
    Captain Thole of the Petrel writes:
       2 Mar  Aldermouth  Bought 5 wool for 770 (price 148 to 158).
       2 Mar  Aldermouth  Sailed for Dunmarrow.
    Captain Oake of the Marigold writes:
       2 Mar  Aldermouth  Sailed for Dunmarrow.
    """)

  from_dunmarrow = """
    Captain Thole of the Petrel writes:
       5 Mar  Dunmarrow   Sold 5 wool for 750 (price 156 to 146).
       5 Mar  Dunmarrow   Sailed for Jorrow.
    """
  expect told.contains("""
    == 15 Mar. Arrived: the packet Courier from Dunmarrow.
    {from_dunmarrow}
    Captain Oake of the Marigold writes:
       5 Mar  Dunmarrow   Sailed for Jorrow.
    """)
  expect played.respond("fleet").contains("Then come home.\n{from_dunmarrow}\n\nThe Wren")
}

test "a ship that's away is known only by letters that have had time to come" (seed: u16) {
  var played = Game(seed), heard_from = Set<Port>()
  _ = play(edit played, [
    "order wren sail jor; sail lan; sail hes; sail esk",
    "send wren 0",
    "wait 1",
  ])
  while house_of(played).berth(:wren).away is not none {
    letter = copy world_of(played).home_news().letters[:wren]
    expect world_of(played).today >= letter.day + sailing_days(letter.place, home)
    expect played.respond("fleet").ends_with(logbook.letter(:wren, letter))
    heard_from.add(letter.place)
    _ = played.respond("wait 1")
  }

  // Any one letter may be overtaken by a later one.
  expect heard_from.any(place => place != home)
}

test "a letter is told on the day that it comes, and the fleet shows none from an earlier voyage" {
  var played = game_after(1, ["order wren buy 2 salt; buy 1 wine; sail jor", "send wren 900"])
  expect played.respond("wait 1").contains("Captain Sable of the Wren writes:")
  expect not played.respond("wait 1").contains("Captain Sable")

  _ = played.respond("wait 99")
  expect played.respond("fleet").ends_with("is at the quay, with 2 salt, 1 wine.")
  expect play(edit played, ["again wren", "send wren 0", "fleet"])
    .ends_with("Captain Sable begins in the morning.")
}
