// The captains' printed accounts, checked from their words alone and against the strongbox.
import ./atlas { Good, Ship }
import ./calendar { Day }
import ./game { Game, house_of, world_of }
import ./helpers { number, one_line, play, steady_rounds, typed }
import ./orders { Instruction }

test "a long line of instructions is carried out, written home and accounted for, in order" {
  var played = Game(1)
  goods = List.filled_by(100, index => Good.all[index % 6])
  text = one_line(goods.map(good => "buy 1 {good}; sell {good}"))
  letter = play(edit played, ["order wren {text}; sail fen", "send wren 9000", "wait 1"])
  for told in [letter, play(edit played, ["wait 30", "account wren"])] {
    trades = told.lines()
      .filter(line => line.contains("(price "))
      .map(line => line.words().list()[3..6].join(" "))
    expect trades == goods.flat_map(good => ["Bought 1 {good}", "Sold 1 {good}"].map(it => it))
  }
}

// Checks a printed account as a clerk would, from its words alone. `hold` is what the ship was
// last known to carry. Returns the crowns that the captain handed over.
fn audit(printed: Str, purse: Int, wages: Int, edit hold: Map<Text, Int>) -> Int {
  var got = Map<Text, Int>(), gave = Map<Text, Int>(), closing = Map<Text, Int>()
  hold["crowns"] = purse
  for line in printed.lines() {
    match line.words().list() {
      [_, _, _, "Bought", lots, good, "for", crowns, ..] => {
        got.get_or_insert(good, 0) += number(lots)
        gave.get_or_insert("crowns", 0) += number(crowns)
      }
      [_, _, _, "Sold", lots, good, "for", crowns, ..] => {
        gave.get_or_insert(good, 0) += number(lots)
        got.get_or_insert("crowns", 0) += number(crowns)
      }
      [item, out, plus, minus, home] if plus.starts_with("+") => {
        expect number(out) == (hold.get(item) else 0)
        expect number(plus) == (got.get(item) else 0) and -number(minus) == (gave.get(item) else 0)
        expect number(home) == number(out) + number(plus) + number(minus)
        closing[item] = number(home)
      }
      ["After", paid, "in", "wages", "for", _, _, "the", "voyage", outcome, crowns, ..] => {
        expect number(paid) == wages
        expect closing["crowns"] - purse - wages
          == number(crowns) * if outcome == "lost" { -1 } else { 1 }
      }
      else => {}
    }
  }

  expect got.all((item, _) => closing.has(item))
    and hold.all((item, lots) => lots == 0 or closing.has(item))
  hold = closing
  hold["crowns"]
}

type Lines = List<Instruction> where 1 <= it.size <= 4
type Voyages = List<(Lines, u16)> where it.size <= 4

test "the printed accounts add up, and agree with the strongbox" (ship: Ship, voyages: Voyages) {
  set_time_limit(120s)
  var played = Game(1), cash = 9000, hold = Map<Text, Int>()
  for (lines, wish) in voyages {
    purse = Int(wish).clamp(0, max(cash, 0))
    text = typed(lines)
    _ = play(edit played, ["order {ship} buy 5 salt; {text}; sell 2 salt", "send {ship} {purse}"])
    sent_on = world_of(played).today
    while house_of(played).berth(ship).away is not none { _ = played.respond("wait") }

    wages = (world_of(played).today - sent_on) * [36, 26, 18][Int(ship)]
    cash += audit(played.respond("account {ship}"), purse, wages, edit hold) - purse - wages
    expect played.prompt().contains("Strongbox: {cash.with_noun("crown")}.")
  }
}

test "with all three ships out at once, each account is its own ship's, and they all add up" (
  seed: u16,
) {
  var played = Game(seed), cash = 9000
  var holds = Map.of(Ship.all, ship => (ship, Map<Text, Int>()))
  for _ in 0..2 {
    sent_on = world_of(played).today
    purse = max(cash, 0) / 3
    for (ship, round) in steady_rounds {
      _ = play(edit played, ["order {ship} {round}; buy 2 salt", "send {ship} {purse}"])
    }

    var home_on = Map<Ship, Day>()
    while home_on.size < 3 {
      _ = played.respond("wait")
      for ship in Ship.all.filter(it => house_of(played).berth(it).away is none) {
        _ = home_on.get_or_insert(ship, world_of(played).today)
      }
    }

    for ship, day in home_on {
      printed = played.respond("account {ship}")
      wages = (day - sent_on) * [36, 26, 18][Int(ship)]
      expect printed.starts_with(ship.captain)
      cash += audit(printed, purse, wages, edit holds[ship]) - purse - wages
    }

    expect played.prompt().contains("Strongbox: {cash.with_noun("crown")}.")
  }
}
