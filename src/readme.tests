// The examples in README.md.
import ./game { Game }
import ./helpers { number, play }

const readme: [u8] = embed "../README.md"

// An input block is typed into the game that its first line starts, or else into the last one. The
// output block after it is the end of the last answer.
test "every example in the README runs as it's shown" {
  text = readme.utf8() else panic("the README is text")
  var played = Game(0), answer = "", kinds = List<Text>()
  for at, block in text.split_text("```").list() {
    if at % 2 == 0 { continue }

    lines = block.lines()
    kinds.push(lines[0])
    if lines[0] == "output" {
      expect answer.lines().last_items(lines.size - 1) == lines[1..]
    } else if lines[1].strip_prefix("tmp/main --seed ") is some(seed) {
      played = Game(number(seed))
      answer = play(edit played, lines[2..])
    } else {
      answer = play(edit played, lines[1..])
    }
  }

  expect not kinds.is_empty() and kinds.chunks(2).all(pair => pair.join(" ") == "input output")
}

test "the voyage in the README is told just as it's shown there" {
  var played = Game(15)
  expect play(edit played, [
    "order wren sail fennick; buy grain max 110",
    "order wren sail corvessa; sell grain min 120 else dunmarrow min 100",
    "send wren 3000",
    "wait 30",
    "account wren",
  ]) == """
    Captain Sable's account of the Wren's voyage:
       2 Mar  Aldermouth  Sailed for Fennick.
       5 Mar  Fennick     Bought 30 grain for 2,565 (price 70 to 100).
       5 Mar  Fennick     Sailed for Corvessa.
      10 Mar  Corvessa    Sold 17 grain for 2,329 (price 155 to 121). Too cheap.
      10 Mar  Corvessa    Fell back on Dunmarrow.
      16 Mar  Dunmarrow   Sold 13 grain for 4,303 (price 352 to 313).
      16 Mar  Dunmarrow   Sailed for Aldermouth.

              Sailed with     Got    Gave  Came home with
      crowns        3,000  +6,632  -2,565           7,067
      grain             0     +30     -30               0

      After 324 in wages for 18 days, the voyage gained 3,743 crowns.
    """
}
