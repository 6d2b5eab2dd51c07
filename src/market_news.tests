import ./helpers { deliver, unpadded }
import ./market { Market }
import ./news { Clearance }

fn famine() -> Market {
  var market = Market(:kestrand)
  market.run_short(:grain, 30)
  market
}

fn grain_for(to: Port, day: Size) -> Clearance {
  Clearance { day, ship: "the Gannet", good: :grain, lots: 50, to }
}

test "a row of prices has its place and its date" {
  var news = News(:aldermouth)
  deliver(edit news, famine(), 10)
  rows = price_table(news).lines().map(unpadded)
  expect rows[0] == "Port Sail Dated Age grain salt timber wool wine spice"
  expect rows[11] == "Kestrand 6 11 Jan 6 330! 135 130 160 210 143"
  expect rows[12] == "Lantry 8 no word"
}

test "a famine is told with the cargoes that are still on their way to it" {
  var news = News(:aldermouth)
  deliver(edit news, famine(), 10)
  cleared = [grain_for(:kestrand, 5), grain_for(:kestrand, 6), grain_for(:lantry, 9)]
  deliver(edit news, Market(:fennick), 14, cleared)

  var tally = Tally()
  tally.update(news)
  expect rumors(news, tally) == """
    FAMINE: grain 330 at Kestrand on 11 Jan. The news is 7 days old.
      Known to have sailed for it: 1 ship with 50 lots.
    """
  expect shipping_list(news, :fennick).lines()[1]
    == "  6 Jan: the Gannet for Kestrand, with 50 grain"
}

test "a shipping list has the date of its report, and not of the day that it's read" {
  var news = News(:aldermouth)
  deliver(edit news, Market(:fennick), 14)
  expect shipping_list(news, :fennick)
    == "Cargoes lately cleared from Fennick, as of 15 Jan:\n  None."
  expect shipping_list(news, :jorrow) == "There's no word from Jorrow."
}

test "a famine makes the headlines once, and again when it has become a glut" {
  var news = News(:aldermouth)
  quiet = copy news
  deliver(edit news, famine(), 10)
  expect headlines(quiet, news, Tally()).has_new_shortage

  hungry = copy news
  deliver(edit news, famine(), 12)
  expect headlines(hungry, news, Tally()) == Headlines {}

  var swamped = Market(:kestrand)
  _ = swamped.sell(:grain, 200, 50)
  deliver(edit news, swamped, 20)
  expect headlines(hungry, news, Tally())
    == Headlines { lines: ["The shortage has turned to a glut: grain 50 at Kestrand on 21 Jan."] }
}
