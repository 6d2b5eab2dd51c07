// The warning that a ship could be home after the note falls due.
import ./game { Game }

fn warning(date: Str) -> Text {
  "At worst he could be home as late as {date}, after the note falls due."
}

test "a fallback or a choice that could make a ship late is warned of, before she's sent" {
  var played = Game(15)
  _ = played.respond("wait 228")
  listed = """
    To Captain Sable of the Wren, for the next voyage:
      1. buy 10 wool
      2. sail Brinewick
      3. sell all wool min 900 else Hespera any
      Then come home.
    """

  expect played.respond("order wren buy 10 wool; sail bri; sell wool min 900 else hespera any")
    == "{listed}\n{warning("17 Nov")}"
  expect played.respond("send wren 2000") == """
    Captain Sable takes your instructions and 2,000 crowns, and begins in the morning.
    With fair winds and no change of plan, expect him on 24 Oct.
    At worst he could be home as late as 17 Nov, after the note falls due.
    """

  expect played.respond("order petrel sail jorrow or gullhallow to sell wool; sail hespera")
    .ends_with("Then come home.\n{warning("24 Nov")}")
  expect played.respond("strike petrel 1").ends_with("Then come home.\n{warning("7 Nov")}")

  // The Wren is away, so she can't be sent today.
  expect played.respond("again wren") == listed
}

test "a worst day of 31 October needs no warning, and staying in port is no crossing" {
  var played = Game(15)
  expect played.respond("order wren {"sail jorrow; sail lantry; ".repeat(6)} sail lantry")
    .ends_with("Then come home.")

  _ = played.respond("wait 1")
  expect played.respond("order wren").ends_with("Then come home.\n{warning("1 Nov")}")
  expect played.respond("send wren 0").ends_with("expect him on 23 Sep.\n{warning("1 Nov")}")
}

test "forty choices in a row are answered, though their routes are too many to try" {
  var played = Game(15)
  choices = "sail fennick or corvessa or dunmarrow to buy salt;".repeat(40)
  expect played.respond("order marigold {choices}").ends_with(warning("28 Feb 1722"))
}
