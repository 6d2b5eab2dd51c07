// Reads the names and numbers in what the player types.
import ./atlas { Good, Port, Ship }

// Something that the player asked for and can't have. It leaves the game as it was.
pub data Mistake { message: Text }

// Any beginning of a name will do, as long as only one of the names begins that way.
pub fn pick<T: Copy>(word: Str, noun: Str, choices: [T], name: fn(T) -> Text) -> T {
  if choices.first_where(choice => name(choice) == word) is some(exact) { return exact }

  matches = choices.filter(choice => name(choice).starts_with(word))
  if matches is [only] { return only }

  if matches.is_empty() {
    fail Mistake { message: "That isn't {noun}. Choose from {choices.map(name).join(", ")}." }
  }

  fail Mistake { message: "Do you mean {matches.map(name).join(" or ")}?" }
}

pub fn read_port(word: Str) -> Port {
  if word == "home" { return atlas.home }
  pick(word, "a port", Port.all, it => it.name)
}

pub fn read_ship(word: Str) -> Ship { pick(word, "one of your ships", Ship.all, it => it.name) }

pub fn read_good(word: Str) -> Good { pick(word, "a good", Good.all, it => it.name) }

// Commas may mark the thousands, and one may follow the number. Any other is refused, since 99,5
// doesn't mean 995.
pub fn read_number(word: Str, least: Int) -> Int {
  digits = word.trim_suffix(",")
  if digits.replace(",", "").to_int() is some(number) and number >= least {
    if not digits.has(',') or digits == number.with_commas() { return number }
  }

  fail Mistake { message: "That needs a whole number, {least} or more." }
}

expect read_number("4,000", 0) == 4000
expect read_number(each("0", "-1", "x", "99999999999999999999"), 1) fails Mistake { .. }
expect read_port("home") == :aldermouth and read_port("h") == :hespera
expect read_port("atlantis") fails Mistake { .. }

expect read_good("w") fails Mistake { message: "Do you mean wool or wine?" }
