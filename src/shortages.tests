// The count of cargoes that are known to have sailed for a shortage, as the player sees it.
import ./game { Game }

test "a cargo is still counted once it has dropped off its shipping list" {
  var played = Game(2)
  _ = played.respond("wait 4")
  expect played.respond("news").lines()[..2] == [
    "FAMINE: grain 221 at Kestrand on 26 Feb. The news is 7 days old.",
    "  Known to have sailed for it: 2 ships with 76 lots.",
  ]

  expect played.respond("wait 1") == "No fresh prices have come in."
  expect played.respond("news").lines()[..2] == [
    "FAMINE: grain 221 at Kestrand on 26 Feb. The news is 8 days old.",
    "  Known to have sailed for it: 2 ships with 76 lots.",
  ]

  expect played.respond("news aldermouth") == """
    Cargoes lately cleared from Aldermouth, as of 6 Mar:
      28 Feb: the Merry Widow for Kestrand, with 26 grain
      4 Mar: the Patience for Ilvane, with 12 wool
    """
}

test "a cargo is counted though nobody looked, and in the headlines too" {
  var played = Game(2)
  _ = played.respond("wait 5")
  expect played.respond("news").lines()[1] == "  Known to have sailed for it: 2 ships with 76 lots."
  expect played.respond("wait 12").lines()[2..5] == [
    "FAMINE: grain 272 at Eskholm on 5 Mar. The news is 9 days old.",
    "  Known to have sailed for it: 1 ship with 30 lots.",
    "The shortage has turned to a glut: grain 44 at Kestrand on 7 Mar.",
  ]

  expect played.respond("news").lines()[..2] == [
    "FAMINE: grain 272 at Eskholm on 5 Mar. The news is 13 days old.",
    "  Known to have sailed for it: 1 ship with 30 lots.",
  ]
}
