// Where a price limit holds, and the remark on a fallback that has none before it.
import ./game { Game }

fn remark(line: Int) -> Text {
  "Line {line} has no limit before an \"else\", so he'll take any price there rather than fall back."
}

test "a fallback with no limit before it is remarked on, even while she's away, and still followed" {
  var played = Game(67)
  listed = """
    To Captain Sable of the Wren, for the next voyage:
      1. sail Fennick
      2. buy all grain
      3. sail Corvessa
      4. sell all grain else Dunmarrow min 100
      Then come home.
    Line 4 has no limit before an "else", so he'll take any price there rather than fall back.
    """

  expect played.respond("order wren sail fen; buy grain; sail cor; sell grain else dun min 100")
    == listed
  expect played.respond("send wren 3000").lines().size == 2
  expect played.respond("again wren") == listed
  expect not played.respond("fleet").contains("no limit")

  told = played.respond("wait 99")
  expect told.contains("(price 97 to 67).") and not told.contains("Fell back")
}

test "each such line has one remark, after the list and before any warning" {
  var played = Game(15)
  written = "buy wool else fen max 100; sell wool min 150 else bri else ilv any; "
    + "sell salt min 90 else dun any else cor min 50 else fen any else bri"
  expect played.respond("order petrel {written}")
    .ends_with("Then come home.\n{remark(1)}\n{remark(3)}")
  expect played.respond("strike petrel 1").ends_with("Then come home.\n{remark(2)}")

  _ = played.respond("wait 233")
  expect played.respond("order petrel").lines().last_items(3) == [
    "  Then come home.",
    remark(2),
    "At worst he could be home as late as 14 Dec, after the note falls due.",
  ]
}
