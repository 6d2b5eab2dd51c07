import ./game { Game }
import ./news { Report }

test "the help tells of the price book and the clerk, and how he guesses" {
  var played = Game(1)
  help = played.respond("help")
  for phrase in [
    "prices [PORT]",
    "estimate SHIP CROWNS",
    "ventures SHIP [PORT]",
    "30 days old",
    "takes her to be empty",
  ] {
    expect help.contains(phrase)
  }
}

test "asking the clerk changes nothing" {
  var played = Game(15)
  _ = played.respond("order wren buy wool; sail ilv or bri to sell wool; sell wool")
  var untouched = copy played
  for line in ["prices ilvane", "ventures wren", "ventures petrel jor", "estimate wren 9000"] {
    expect played.respond(line).lines().size > 2
  }

  for line in ["estimate wren 9000", "send wren 9000", "wait 30", "prices", "ventures wren ilv"] {
    expect played.respond(line) == untouched.respond(line) and played.prompt() == untouched.prompt()
  }
}

// A slow model of the clerk's guess, from every report that the house has heard.
pub fn guess(heard: [Report], place: Port, good: Good, day: Int) -> Int {
  latest = latest_of(heard, place)
  faded(usual_of(heard, place, good), latest.price(good), day - latest.day)
}

pub fn latest_of(heard: [Report], place: Port) -> Report {
  heard.filter(it => it.place == place).max_by(it => it.day) else panic("there's no word of it")
}

pub fn usual_of(heard: [Report], place: Port, good: Good) -> Int {
  price_book.middle_price(heard.filter(it => it.place == place), good)
}

// Steps from the usual price toward the latest, as far as it can without passing the exact figure.
pub fn faded(usual: Int, latest: Int, age: Int) -> Int {
  var crowns = 0
  while (crowns + 1) * 30 <= (latest - usual).abs() * (30 - age) { crowns += 1 }
  usual + crowns * (latest - usual).sign()
}
