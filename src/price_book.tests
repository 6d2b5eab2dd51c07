import ./game { Game, world_of }
import ./helpers { deliver, number }
import ./market { Market }
import ./world { World }

// Enters a report of that day, in which every good has the same price.
fn enter_report(edit book: PriceBook, place: Port, day: Day, price: Price) {
  var news = News(home)
  deliver(edit news, Market.with_prices(place, [price; 6]), day)
  book.update(news)
}

// A book with one report from each of those ports. It's kept up until `today`, if that's later.
pub fn book_of(prices: [(Port, Price)], today: Day = 0) -> PriceBook {
  var book = PriceBook()
  for (place, price) in prices { enter_report(edit book, place, book.today, price) }

  var news = News(home)
  while news.day < max(today, book.today) { news.pass_day() }
  book.update(news)
  book
}

fn usual_of(prices: [Price]) -> Price {
  var book = PriceBook()
  for day, price in prices { enter_report(edit book, :fennick, day, price) }
  book.usual(:fennick, :salt)
}

test usual_of {
  [70]               => 70
  [90, 70]           => 70
  [90, 300, 70]      => 90
  [300, 90, 70, 100] => 90
  [90, 5, 90, 5, 90] => 90
}

test "a port's page has its reports, newest first and marked, and then its usual prices" {
  var played = Game(15)
  expect played.respond("prices kes").lines() == [
    "Prices at Kestrand, from 9 reports since 7 Jan:",
    " Dated  grain   salt   timber   wool   wine   spice ",
    "21 Feb    133    112       68~   170    211     205 ",
    "18 Feb    132    108       85~   176    216     214 ",
    "14 Feb    124    105       97    169    210     233 ",
    "13 Feb    125    102      134    174    210     240 ",
    " 4 Feb    104~   102      323!   175    210     235 ",
    "28 Jan    150    110      336!   177    207     193 ",
    "24 Jan    173    120      339!   167    211     167 ",
    "14 Jan    171    146      131    165    205     159 ",
    " 7 Jan    167    136      135    157    204     159 ",
    " Usual    133    110      134    170    210     205 ",
  ]

  expect played.respond("prices fennick")
    .ends_with("\n Usual    113    101      146    165    206     248 ")
}

test "only the last ten reports are shown, but the usual prices are from them all" {
  var played = Game(15)
  lines = played.respond("prices home").lines()
  expect lines.size == 13
  expect lines[0] == "Prices at Aldermouth, from 59 reports since 2 Jan:"
  expect lines[2] == " 1 Mar    115     95      178    148    234     344 "
  expect lines[11] == "20 Feb    123     91      160    152    274     299 "
  expect lines[12] == " Usual    115     93      149    159    273     339 "
}

test "a report is kept though nobody looked" {
  var played = Game(15)
  _ = played.respond("wait 20")
  expect played.respond("prices jorrow").lines() == [
    "Prices at Jorrow, from 5 reports since 2 Jan:",
    " Dated  grain   salt   timber   wool   wine   spice ",
    " 1 Mar    153     89      330!   163    217     276 ",
    " 6 Feb    181     69      127    155    200     380 ",
    "19 Jan    166     73      132    154    215     382 ",
    "17 Jan    165     49      132    149    218     381 ",
    " 2 Jan    162     48      127    160    210     386 ",
    " Usual    165     69      132    155    215     381 ",
  ]
}

// A slow model of the book, in a game where no ship has been sent: each report that was the house's
// latest on any day, oldest first.
pub fn reports_heard(seed: Int, today: Day) -> List<Report> {
  var sea = World(seed), heard = Set<Report>()
  while sea.today < today {
    _ = sea.pass_day()
    heard.extend(sea.home_news().reports.values())
  }

  heard.keys()
}

// The lowest price that at least half of the reports are at or below.
pub fn middle_price(reports: [Report], good: Good) -> Int {
  prices = reports.map(it => Int(it.price(good)))
  prices.filter(price => prices.count(it => it <= price) * 2 >= prices.size).min()
    else panic("there are no reports")
}

type Days = Int where 1 <= it <= 60

test "each page shows just the reports that were ever the latest, and their middle prices" (
  seed: u16,
  days: Days,
) {
  set_time_limit(120s)
  var played = Game(seed)
  _ = played.respond("wait {days}")
  heard = reports_heard(seed, world_of(played).today)
  for place in Port.all {
    reports = heard.filter(it => it.place == place)
    lines = played.respond("prices {place}").lines()
    since = calendar.date(reports[0].day)
    expect lines[0]
      == "Prices at {place.title}, from {reports.size.with_noun("report")} since {since}:"
    expect lines.size == min(reports.size, 10) + 3

    for at, line in lines[2..lines.size - 1] {
      report = reports[reports.size - 1 - at]
      words = line.words().list()
      expect words[..2].join(" ") == calendar.date(report.day)
      expect words[2..].map(it => number(it.trim_chars(ascii_set("!~"))))
        == report.prices.map(it => Int(it))
    }

    expect lines[lines.size - 1].words().list()[1..].map(number)
      == Good.all.map(good => middle_price(reports, good))
  }
}
