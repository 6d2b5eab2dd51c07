import ./advice
import ./atlas { Ship }
import ./game { Game }
import ./helpers { game_after, number, play }
import ./orders

test "an estimate shows that a full Marigold would lose money on grain" {
  var played = game_after(15, ["order marigold sail fennick; buy grain; sail corvessa; sell grain"])
  expect played.respond("estimate marigold 9000") == """
    The clerk's estimate of the Marigold's voyage, in fair winds:
       2 Mar  Aldermouth  Would sail for Fennick.
       5 Mar  Fennick     Going by grain 94 at Fennick on 10 Feb.
       5 Mar  Fennick     Would buy 50 grain for 7,505 (price 109 to 198).
       5 Mar  Fennick     Would sail for Corvessa.
       9 Mar  Corvessa    Going by grain 146 at Corvessa on 25 Feb.
       9 Mar  Corvessa    Would sell 50 grain for 5,280 (price 141 to 80).
       9 Mar  Corvessa    Would sail for Aldermouth.

              Sailed with     Got    Gave  Came home with
      crowns        9,000  +5,280  -7,505           6,775
      grain             0     +50     -50               0

      After 396 in wages for 11 days, it would lose 2,621 (238 a day).
    """
}

test "an estimate makes its choices, and keeps to its limits, its fallbacks and its purse" {
  var played = game_after(2, [
    "wait 5",
    "order wren sail fennick or ilvane to buy grain; buy grain max 110; sail kestrand",
    "order wren sell grain min 220 else corvessa min 140 else dunmarrow any",
  ])

  expect played.respond("estimate wren 4000") == """
    The clerk's estimate of the Wren's voyage, in fair winds:
       7 Mar  Aldermouth  Would sail for Ilvane.
      11 Mar  Ilvane      Going by grain 74 at Ilvane on 18 Feb.
      11 Mar  Ilvane      Would buy 30 grain for 2,865 (price 80 to 110).
      11 Mar  Ilvane      Would sail for Kestrand.
      19 Mar  Kestrand    Going by grain 221 at Kestrand on 26 Feb.
      19 Mar  Kestrand    Would sell no grain (price 159). Too cheap.
      19 Mar  Kestrand    Would sail for Corvessa.
      23 Mar  Corvessa    Going by grain 265 at Corvessa on 22 Feb.
      23 Mar  Corvessa    Would sell 15 grain for 2,325 (price 171 to 141). Too cheap.
      23 Mar  Corvessa    Would sail for Dunmarrow.
      29 Mar  Dunmarrow   Going by grain 115 at Dunmarrow on 22 Feb.
      29 Mar  Dunmarrow   Would sell 15 grain for 1,635 (price 117 to 102).
      29 Mar  Dunmarrow   Would sail for Aldermouth.

              Sailed with     Got    Gave  Came home with
      crowns        4,000  +3,960  -2,865           5,095
      grain             0     +30     -30               0

      After 468 in wages for 26 days, it would gain 627 (24 a day).
    """
  expect played.respond("estimate wren 500") == """
    The clerk's estimate of the Wren's voyage, in fair winds:
       7 Mar  Aldermouth  Would sail for Ilvane.
      11 Mar  Ilvane      Going by grain 74 at Ilvane on 18 Feb.
      11 Mar  Ilvane      Would buy 5 grain for 415 (price 80 to 85). Purse spent.
      11 Mar  Ilvane      Would sail for Kestrand.
      19 Mar  Kestrand    Going by grain 221 at Kestrand on 26 Feb.
      19 Mar  Kestrand    Would sell no grain (price 159). Too cheap.
      19 Mar  Kestrand    Would sail for Corvessa.
      23 Mar  Corvessa    Going by grain 265 at Corvessa on 22 Feb.
      23 Mar  Corvessa    Would sell 5 grain for 825 (price 171 to 161).
      23 Mar  Corvessa    Would sail for Aldermouth.

              Sailed with   Got  Gave  Came home with
      crowns          500  +825  -415             910
      grain             0    +5    -5               0

      After 360 in wages for 20 days, it would gain 50 (2 a day).
    """
}

test "a price that the voyage has moved fades from there, and counts in a choice" {
  var played = game_after(15, [
    "order petrel buy 20 wool; sell 5 wool; sail ilvane; sell wool min 500; sail home; buy 5 wool",
    "order petrel sail home or dunmarrow to sell wool; sell 10 wool; sell salt",
    "order petrel sail jorrow; sail hespera; sail home; buy wool",
  ])

  expect played.respond("estimate petrel 9000") == """
    The clerk's estimate of the Petrel's voyage, in fair winds:
       2 Mar  Aldermouth  Going by wool 148 at Aldermouth on 1 Mar.
       2 Mar  Aldermouth  Would buy 20 wool for 3,400 (price 149 to 189).
       2 Mar  Aldermouth  Going by wool 148 at Aldermouth on 1 Mar.
       2 Mar  Aldermouth  Would sell 5 wool for 915 (price 189 to 179).
       2 Mar  Aldermouth  Would sail for Ilvane.
       6 Mar  Ilvane      Going by wool 216 at Ilvane on 11 Feb.
       6 Mar  Ilvane      Would sell no wool (price 216). Too cheap.
       6 Mar  Ilvane      Would sail for Aldermouth.
      10 Mar  Aldermouth  Going by wool 148 at Aldermouth on 1 Mar.
      10 Mar  Aldermouth  Would buy 5 wool for 895 (price 173 to 183).
      10 Mar  Aldermouth  Going by wool 148 at Aldermouth on 1 Mar.
      10 Mar  Aldermouth  Would sell 10 wool for 1,720 (price 183 to 163).
      10 Mar  Aldermouth  Going by salt 95 at Aldermouth on 1 Mar.
      10 Mar  Aldermouth  Would sell no salt (price 94). None aboard.
      10 Mar  Aldermouth  Would sail for Jorrow.
      19 Mar  Jorrow      Would sail for Hespera.
      26 Mar  Hespera     Would sail for Aldermouth.
       3 Apr  Aldermouth  Going by wool 148 at Aldermouth on 1 Mar.
       3 Apr  Aldermouth  Would buy 30 wool for 5,700 (price 159 to 219).

              Sailed with     Got    Gave  Came home with
      crowns        9,000  +2,635  -9,995           1,640
      wool              0     +55     -15              40

      After 858 in wages for 33 days, it would lose 8,218 (249 a day), cargo aside.
    """
}

test "an estimate is refused as a sailing would be, and begins with the cargo aboard" {
  var played = Game(15)
  expect played.respond("estimate wren 100")
    == "Captain Sable won't sail without instructions. Type: order wren"

  _ = played.respond("order wren buy 10 wool; sail fennick")
  expect played.respond("estimate wren 9001") == "The strongbox stands at only 9,000 crowns."

  _ = play(edit played, ["send wren 2000", "order wren sail ilvane; sell wool"])
  expect played.respond("estimate wren 0") == "The Wren is already away."

  _ = played.respond("wait 10")
  expect played.respond("estimate wren 0") == """
    The clerk's estimate of the Wren's voyage, in fair winds:
      10 Mar  Aldermouth  Would sail for Ilvane.
      14 Mar  Ilvane      Going by wool 216 at Ilvane on 11 Feb.
      14 Mar  Ilvane      Would sell 10 wool for 2,050 (price 216 to 196).
      14 Mar  Ilvane      Would sail for Aldermouth.

              Sailed with     Got  Gave  Came home with
      crowns            0  +2,050    -0           2,050
      wool             10      +0   -10               0

      After 162 in wages for 9 days, it would gain 1,888 (209 a day), cargo aside.
    """
}

test "an estimate is refused just when a sailing would be, and in the same words" {
  var played = Game(1)
  _ = played.respond(each("wait 1", "wait 243"))
  _ = play(edit played, ["order petrel sail jor", "send petrel {each(0, 9000)}", "wait 1"])
  ship = each("wren", "petrel")
  _ = played.respond("order {ship} {each("", "sail fen")}")

  purse = each("0", "9000", "9001", "-1")
  estimated = played.respond("estimate {ship} {purse}")
  sent = played.respond("send {ship} {purse}")
  if sent.contains("takes your instructions") {
    expect estimated.starts_with("The clerk's estimate")
  } else {
    expect estimated == sent
  }
}

test "an estimate counts late fees, ends with the warning, and is refused once the note is due" {
  var played = game_after(15, [
    "wait 228",
    "order wren buy 10 wool; sail brinewick; sell wool min 900 else hespera any",
  ])

  expect played.respond("estimate wren 2000") == """
    The clerk's estimate of the Wren's voyage, in fair winds:
      16 Oct  Aldermouth  Going by wool 150 at Aldermouth on 15 Oct.
      16 Oct  Aldermouth  Would buy 10 wool for 1,600 (price 149 to 169).
      16 Oct  Aldermouth  Would sail for Brinewick.
      20 Oct  Brinewick   Going by wool 229 at Brinewick on 3 Oct.
      20 Oct  Brinewick   Would sell no wool (price 231). Too cheap.
      20 Oct  Brinewick   Would sail for Hespera.
      31 Oct  Hespera     Going by wool 80 at Hespera on 1 Oct.
      31 Oct  Hespera     Would sell 10 wool for 2,230 (price 234 to 214).
      31 Oct  Hespera     Would sail for Aldermouth.

              Sailed with     Got    Gave  Came home with
      crowns        2,000  +2,230  -1,600           2,630
      wool              0     +10     -10               0

      After 432 in wages for 24 days, it would gain 198 (8 a day).
      After 4,800 in fees for 8 days late, it would lose 4,602.
    At worst he could be home as late as 17 Nov, after the note falls due.
    """

  _ = play(edit played, ["send wren 2000", "wait 30", "order petrel sail fennick"])

  expect played.respond("estimate petrel 0")
    == "The note is due, and the bank will let no ship leave."
}

const spice_run = "order wren sail kes; buy spice max 240; sail home; sell spice"

test "a gain that the late fees would turn into a loss is shown as one" {
  var played = game_after(1, ["wait 235", spice_run])
  expect played.respond("estimate wren 9000").lines().last_items(3) == [
    "  After 234 in wages for 13 days, it would gain 1,251 (96 a day).",
    "  After 2,400 in fees for 4 days late, it would lose 1,149.",
    "At worst he could be home as late as 10 Nov, after the note falls due.",
  ]
}

test "the fees begin on 1 November, and leave the cargo aside as the wages do" {
  var played = game_after(1, ["wait 231", spice_run])
  expect played.respond("estimate wren 9000")
    .ends_with(" a day).\nAt worst he could be home as late as 6 Nov, after the note falls due.")

  _ = played.respond("wait 1")
  expect played.respond("estimate wren 9000").lines().last_items(3)[..2] == [
    "  After 234 in wages for 13 days, it would gain 2,541 (195 a day).",
    "  After 600 in fees for 1 day late, it would gain 1,941.",
  ]

  _ = played.respond("strike wren 4")
  expect played.respond("estimate wren 9000").lines().last_items(3)[..2] == [
    "  After 234 in wages for 13 days, it would lose 6,294 (484 a day), cargo aside.",
    "  After 600 in fees for 1 day late, it would lose 6,894, cargo aside.",
  ]
}

test "she's charged every late day, though another ship will be later still" {
  var played = game_after(1, ["wait 235", "order petrel sail jor", "send petrel 0", spice_run])
  expect played.respond("estimate wren 9000")
    .contains("\n  After 2,400 in fees for 4 days late, it would lose 1,149.\n")
}

type Autumn = Int where 225 <= it <= 243

// She makes no trade, so the clerk has no price to guess at, and only the weather can surprise him.
test "an estimate's last figure is what the voyage does to the closing balance, in fair winds" (
  seed: u16,
  days: Autumn,
  ship: Ship,
  to: Port,
) {
  set_time_limit(120s)
  var played = game_after(seed, ["wait {days}", "order {ship} sail {to}"])
  reckoned = played.respond("estimate {ship} 0")
  words = reckoned.words().list()
  lose_at = words.find_last_where(word => word == "lose") else panic("wages alone are a loss")
  promised = number(words[lose_at + 1].trim_suffix("."))

  _ = played.respond("send {ship} 0")
  var closing = ""
  while not played.is_over { closing = played.respond("wait 99") }
  balance = closing.lines().last_items(2)[0]
  lost = 9000 - 50_000 - number(balance.words().last() else "")
  if played.respond("account {ship}").contains("wages for {1 + 2 * sailing_days(home, to)} day") {
    expect lost == promised
  } else {
    expect lost > promised
  }
}

// Every good costs the same in every port.
fn in_a_flat_world(
  instructions: Str,
  salt: Size = 0,
  price: market.Price = 50,
  today: Day = 0,
) -> Text {
  book = price_book.book_of(Port.all.map(place => (place, price)), today)
  voyage = Voyage(:wren, orders.parse_all(instructions), 0, [0, salt, 0, 0, 0, 0])
  advice.estimate(book, work_through(book, voyage))
}

test "a choice between equal prices goes to the port that's named first" {
  side = each("buy", "sell")
  expect in_a_flat_world("sail kes or cor or home to {side} salt")
    .lines()[1]
    .ends_with("Would sail for Kestrand.")
}

test "breaking even is a gain" {
  expect in_a_flat_world("sell salt", salt: 1, price: 19)
    .ends_with("After 18 in wages for 1 day, it would gain 0 (0 a day), cargo aside.")
  expect in_a_flat_world("sell salt", salt: 1, price: 18)
    .ends_with("After 18 in wages for 1 day, it would lose 1 (1 a day), cargo aside.")
}

test "breaking even after the fees is a gain too" {
  expect in_a_flat_world("sell salt; sail dun", salt: 1, price: 733, today: 297)
    .ends_with("After 600 in fees for 1 day late, it would gain 0, cargo aside.")
  expect in_a_flat_world("sell salt; sail dun", salt: 1, price: 732, today: 297)
    .ends_with("After 600 in fees for 1 day late, it would lose 1, cargo aside.")
}
