// Where a price limit holds, and the remark on a fallback that has none before it.
import ./atlas { Ship }
import ./game { Game, house_of }
import ./helpers { one_line, unpadded }
import ./orders { Side }

pub fn remark(line: Int) -> Text {
  "Line {line} has no limit before an \"else\", so he'll take any price there rather than fall back."
}

test "a fallback with no limit before it is remarked on, even while she's away, and still followed" {
  var played = Game(67)
  listed = """
    To Captain Sable of the Wren, for the next voyage:
      1. sail Fennick
      2. buy all grain
      3. sail Corvessa
      4. sell all grain else Dunmarrow min 100
      Then come home.
    Line 4 has no limit before an "else", so he'll take any price there rather than fall back.
    """

  expect played.respond("order wren sail fen; buy grain; sail cor; sell grain else dun min 100")
    == listed
  expect played.respond("send wren 3000").lines().size == 2
  expect played.respond("again wren") == listed
  expect not played.respond("fleet").contains("no limit")

  told = played.respond("wait 99")
  expect told.contains("(price 97 to 67).") and not told.contains("Fell back")
}

test "each such line has one remark, after the list and before any warning" {
  var played = Game(15)
  written = "buy wool else fen max 100; sell wool min 150 else bri else ilv any; "
    + "sell salt min 90 else dun any else cor min 50 else fen any else bri"
  expect played.respond("order petrel {written}")
    .ends_with("Then come home.\n{remark(1)}\n{remark(3)}")
  expect played.respond("strike petrel 1").ends_with("Then come home.\n{remark(2)}")

  _ = played.respond("wait 233")
  expect played.respond("order petrel").lines().last_items(3) == [
    "  Then come home.",
    remark(2),
    "At worst he could be home as late as 14 Dec, after the note falls due.",
  ]
}

// What's typed for one port of a line. No market can meet the limit.
type Terms = nothing | any_price | limit
type Fallbacks = List<Terms> where it.size <= 3
data Line { side: Side, terms: Terms, fallbacks: Fallbacks }

table written_as(side: Side, terms: Terms) -> Str {
  _     | :nothing   => ""
  _     | :any_price => "any"
  :buy  | :limit     => "max 1"
  :sell | :limit     => "min 9999"
}

fn Line.text(self) -> Text {
  "{@side} 1 salt {written_as(@side, @terms)}"
    + @fallbacks.map(terms => " else dun {written_as(@side, terms)}").join("")
}

test "a line is remarked on just if no price could send him through all of its fallbacks" (
  ship: Ship,
  lines: [Line; 4],
) {
  var played = Game(1)
  written = "buy 4 salt; {one_line(lines.map(it => it.text()))}"
  listed = played.respond("order {ship} {written}")
  _ = played.respond("send {ship} 9000")
  expect played.respond("again {ship}") == listed

  _ = played.respond("wait 99")
  entries = house_of(played).last_voyage(ship).account.entries
  var remarks = List<Text>()
  for at, line in lines {
    ports_tried = entries.count(it => it.step.line == at + 1)
    if ports_tried <= line.fallbacks.size { remarks.push(remark(at + 2)) }
  }

  expect listed.lines()[lines.size + 3..].map(it => copy it) == remarks
}

test "a limit holds only from where it's written and within its line, and the help says so" {
  var played = Game(15)
  expect played.respond("order petrel buy wool else fen max 90 else cor; buy wool").lines()[1..3]
    == ["  1. buy all wool else Fennick max 90 else Corvessa max 90", "  2. buy all wool"]

  _ = played.respond("order wren buy wool; sell wool min 500; sail gul; sell wool")
  _ = played.respond("send wren 3000")
  expect played.respond("wait 99").contains("(price 100 to 83).")

  help = unpadded(played.respond("help"))
  expect help.contains(
    "A limit only holds from where it's written, and within that one buy or sell."
  )
  expect not help.contains("A limit stands until")
}
