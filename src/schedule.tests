// The dates that the player is shown are tested in due.tests and lateness.tests.
import ./orders { parse_all }

expect planned_days(parse_all("buy wool")) == 0

expect planned_days(parse_all("sail fen; sell wool else jor; sail cor or jor to buy wine"))
  == 3 + 4 + 3
