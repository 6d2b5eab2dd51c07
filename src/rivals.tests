import ./news { Passage }

// Word of a famine in Corvessa, on its way to Fennick.
fn famine_rumor() -> Passage {
  var corvessa = Market(:corvessa), news = News(:corvessa)
  corvessa.run_short(:grain, 30)
  news.post_report(corvessa, [])
  news.send(:fennick, 0)
}

test "every merchant who hears of a famine sails there with grain, however late" (seed: u32) {
  var news = News(:fennick), rng = random.new(seed)
  for _ in 0..each(4, 200) { news.pass_day() }
  news.receive(famine_rumor())

  var rival = Rival {}, market = Market(:fennick)
  expect rival.trade(edit market, news, edit rng) == :corvessa
  expect rival.cargo == Consignment { good: :grain, lots: 50 }
}

test "a merchant who has heard nothing sells, and sails on empty" (seed: u32) {
  var rival = Rival { cargo: Consignment { good: :salt, lots: 10 } }
  var market = Market(:fennick), rng = random.new(seed)
  expect rival.trade(edit market, News(:fennick), edit rng) != :fennick
  expect rival.cargo is none and market.price(:salt) < Market(:fennick).price(:salt)
}

test "a merchant won't give a cargo away in a glut" (seed: u32) {
  var rival = Rival { cargo: Consignment { good: :grain, lots: 50 } }
  var market = Market(:fennick), rng = random.new(seed)
  _ = rival.trade(edit market, News(:fennick), edit rng)
  expect market.price(:grain) == 44 and rival.cargo == Consignment { good: :grain, lots: 34 }
}
