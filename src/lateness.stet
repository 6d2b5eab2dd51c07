// Works out and words the warnings that a ship could be home after the note falls due. The fees for
// that are the bank's.
import ./atlas { Ship, home }
import ./bank
import ./calendar { Day, date }
import ./house { House }
import ./schedule

// Her worst day, if she could be sent today and might then be home too late.
pub fn day_to_warn_of(house: House, ship: Ship, today: Day) -> Day? {
  spec longest = schedule.days_to_go(house.berth(ship).draft, 0, 0, home)
  claim if not house.would_refuse(ship, 0, today) and today + 1 + longest > 303 {
    result is some(day) and day == today + 1 + longest
  } else {
    result is none
  }

  berth = house.berth(ship)
  if berth.away is not none or berth.draft.is_empty() or today >= bank.due_day { return none }

  worst = today + 1 + schedule.longest_days(berth.draft)
  if worst > bank.due_day { worst } else { none }
}

// A line to end a reply about that ship with, if she might be late.
pub fn ship_warning(house: House, ship: Ship, today: Day) -> Text {
  claim if day_to_warn_of(house, ship, today) is some(day) { result.contains(date(day)) }

  worst = day_to_warn_of(house, ship, today) else return ""
  "\nAt worst he could be home as late as {date(worst)}, after the note falls due."
}

// The same warning for every ship that might now be late, a line each, to end a wait with.
pub fn fleet_warnings(house: House, today: Day) -> Text {
  claim every ship: Ship {
    if day_to_warn_of(house, ship, today) is some(day) { result.contains(date(day)) }
  }

  var lines = ""
  for ship in Ship.all {
    worst = day_to_warn_of(house, ship, today) else continue
    lines.add(
      "\nIf you send the {ship.title} now, she could be home as late as {date(worst)}, "
        + "after the note falls due."
    )
  }

  lines
}

// A sentence to follow the date on which a ship is expected, if that's too late.
pub fn remark(expected: Day) -> Str {
  if expected > bank.due_day { " That's after the note falls due." } else { "" }
}

// What a wait says when the note falls due with a ship still away.
pub fn notice_of_fees() -> Text {
  fee = bank.daily_late_fee.with_commas()
  "The note is due. The bank charges {fee} crowns a day until your ships are home."
}
