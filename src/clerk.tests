import ./news { Report }

// A slow model of the clerk's guess, from every report that the house has heard.
pub fn guess(heard: [Report], place: Port, good: Good, day: Int) -> Int {
  latest = latest_of(heard, place)
  faded(usual_of(heard, place, good), latest.price(good), day - latest.day)
}

pub fn latest_of(heard: [Report], place: Port) -> Report {
  heard.filter(it => it.place == place).max_by(it => it.day) else panic("there's no word of it")
}

pub fn usual_of(heard: [Report], place: Port, good: Good) -> Int {
  price_book.middle_price(heard.filter(it => it.place == place), good)
}

// Steps from the usual price toward the latest, as far as it can without passing the exact figure.
pub fn faded(usual: Int, latest: Int, age: Int) -> Int {
  var crowns = 0
  while (crowns + 1) * 30 <= (latest - usual).abs() * (30 - age) { crowns += 1 }
  usual + crowns * (latest - usual).sign()
}
