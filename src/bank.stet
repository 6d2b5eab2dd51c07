// The note that the house owes, and the reckoning that ends the game.
import ./account { Cargo }
import ./calendar { Day, date }
import ./market { Deal }

// Claims, here and in other modules, spell these out as 50_000, 303 and 600 on purpose. If they
// named the constants, a slip in one would change the code and the claim together.
pub const note = 50_000
pub const due_day = 303  // 31 October.

// Three ships on good rounds earn about 500 a day, so it doesn't pay to keep them out.
pub const daily_late_fee = 600

pub fn days_late(day: Day) -> Int { max(day - due_day, 0) }

// What the bank charges for being kept waiting until that day.
pub fn late_fees(day: Day) -> Int { days_late(day) * daily_late_fee }

// `cargo` is whatever was still aboard the ships, and `auction` is the sale of it.
pub data Reckoning { day: Day, cash: Int, cargo: Cargo, auction: List<Deal> }

// What's left once the bank has been paid.
pub fn Reckoning.fortune(self) -> Int {
  @cash + @auction.sum(deal => deal.crowns) - note - late_fees(@day)
}

pub fn Reckoning.is_solvent(self) -> Bool {
  // Whoever can pay in time is solvent, and nobody who can't pay the note and its fees is.
  spec means = @cash + @auction.sum(deal => deal.crowns)
  claim if @day <= 303 { result == (means >= 50_000) }
  claim if @day > 303 { result == (means >= 50_000 + 600 * (@day - 303)) }

  @fortune() >= 0
}

table retirement(fortune: Int) -> Str {
  0..=14_999      => "two rooms over a chandler's, where nobody duns you"
  15_000..=29_999 => "a cottage on the headland, with a good view of other people's ships"
  30_000..=49_999 => "a tall house on the square, and a pew with your name on it"
  else            => "an estate so far inland that all the news is old, and none of it matters"
}

pub fn Reckoning.text(self, quay: Str) -> Text {
  var lines: List<Text> = ["The books are closed on {date(@day)}."]
  lines.push(item("In the strongbox", @cash))
  for deal in @auction {
    lines.push(item("{deal.lots} {deal.good}, sold at {quay} on {date(@day)}", deal.crowns))
    left = @cargo[Int(deal.good)] - deal.lots
    if left > 0 {
      lines.push(item("{left} {deal.good}, which found no buyer", 0))
    }
  }

  lines.push(item("The bank's note", -note))
  if days_late(@day) > 0 {
    lines.push(item("Fees for {days_late(@day).with_noun("day")} late", -late_fees(@day)))
  }

  lines.push(item("Balance", @fortune()))
  lines.push(
    if @is_solvent() {
      "You retire solvent, to {retirement(@fortune())}."
    } else {
      "You are bankrupt. The bank takes the ships, and in Jorrow they won't hear of it for weeks."
    }
  )

  lines.join("\n")
}

fn item(title: Str, crowns: Int) -> Text {
  "  {title.pad_end(42)}{crowns.with_commas().pad_start(10)}"
}

test "one crown short is bankrupt, and so is one day late with only the note" {
  expect Reckoning { day: due_day, cash: note, cargo: [0; 6], auction: [] }.is_solvent()
  expect not Reckoning { day: due_day, cash: note - 1, cargo: [0; 6], auction: [] }.is_solvent()
  expect not Reckoning { day: due_day + 1, cash: note, cargo: [0; 6], auction: [] }.is_solvent()
}

test "the printed verdict counts the late fees, to the last crown" {
  lacking = each(0, 1)
  figures = Reckoning { day: due_day + 2, cash: 51_200 - lacking, cargo: [0; 6], auction: [] }
  lines = figures.text("home").lines()
  expect lines[3].words().list() == ["Fees", "for", "2", "days", "late", "-1,200"]
  expect lines[4].words().list() == ["Balance", "{-lacking}"]
  expect lines[5].starts_with(if lacking == 0 { "You retire solvent" } else { "You are bankrupt" })
}

expect date(due_day) == "31 Oct"
