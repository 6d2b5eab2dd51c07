// The news in a port that has just posted its own report.
fn news_on(place: Port, day: Day) -> News {
  var news = News(place)
  for _ in 0..day { news.pass_day() }
  news.post_report(Market(place), [])
  news
}

test "a ship carries on the news that other ships brought, with its first date" {
  var corvessa = news_on(:corvessa, 10), aldermouth = news_on(:aldermouth, 13)
  corvessa.receive(news_on(:hespera, 2).send(:corvessa, 0))
  expect not aldermouth.reports.has(:hespera)

  aldermouth.receive(corvessa.send(:aldermouth, 0))
  expect aldermouth.reports[:hespera].day == 2 and aldermouth.reports[:corvessa].day == 10
}

test "a slow ship's old news doesn't replace a quicker one's" {
  var aldermouth = news_on(:aldermouth, 10)
  aldermouth.receive(news_on(:fennick, 6).send(:aldermouth, 0))
  aldermouth.receive(news_on(:fennick, 5).send(:aldermouth, 2))
  expect aldermouth.reports[:fennick].day == 6
}

test "what happens after a ship has sailed isn't in its mail" {
  var fennick = news_on(:fennick, 1), aldermouth = news_on(:aldermouth, 4)
  passage = fennick.send(:aldermouth, 0)
  fennick.pass_day()
  fennick.post_report(Market(:fennick), [])

  aldermouth.receive(passage)
  expect passage.due == 4 and aldermouth.reports[:fennick].day == 1
}

test "a captain's earlier letter doesn't replace a later one that overtook it" {
  var jorrow = news_on(:jorrow, 1), ilvane = news_on(:ilvane, 6), home = news_on(:aldermouth, 13)
  jorrow.post_letter(:wren, [])
  ilvane.post_letter(:wren, [])
  home.receive(ilvane.send(:aldermouth, 0))
  home.receive(jorrow.send(:aldermouth, 3))
  expect home.letters[:wren] == Letter { place: :ilvane, day: 6, entries: [] }
}

test "a glut is two thirds of the base price, or less" {
  price: Price = each(110, 111)  // Grain's base price at Corvessa is 165.
  report = Report { place: :corvessa, day: 0, prices: [price; 6], shortage: none, cleared: [] }
  expect report.is_glutted(:grain) == (price == 110)
}
