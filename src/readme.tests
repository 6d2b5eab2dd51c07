// The examples in README.md.
import ./game { Game }
import ./helpers { play }

test "the voyage in the README is told just as it's shown there" {
  var played = Game(15)
  expect play(edit played, [
    "order wren sail fennick; buy grain max 110",
    "order wren sail corvessa; sell grain min 120 else dunmarrow min 100",
    "send wren 3000",
    "wait 30",
    "account wren",
  ]) == """
    Captain Sable's account of the Wren's voyage:
       2 Mar  Aldermouth  Sailed for Fennick.
       5 Mar  Fennick     Bought 30 grain for 2,565 (price 70 to 100).
       5 Mar  Fennick     Sailed for Corvessa.
      10 Mar  Corvessa    Sold 17 grain for 2,329 (price 155 to 121). Too cheap.
      10 Mar  Corvessa    Fell back on Dunmarrow.
      16 Mar  Dunmarrow   Sold 13 grain for 4,303 (price 352 to 313).
      16 Mar  Dunmarrow   Sailed for Aldermouth.

              Sailed with     Got    Gave  Came home with
      crowns        3,000  +6,632  -2,565           7,067
      grain             0     +30     -30               0

      After 324 in wages for 18 days, the voyage gained 3,743 crowns.
    """
}
