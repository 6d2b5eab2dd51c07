import ./helpers { typed }

fn reworded(text: Str) -> Text { typed(parse_all(text)) }

test reworded {
  "sail to fen"                    => "sail Fennick"
  "sail to c or d to buy wine"     => "sail Corvessa or Dunmarrow to buy wine"
  "sail home;; buy wool;"          => "sail Aldermouth; buy all wool"
  "buy 20 g max 90"                => "buy 20 grain max 90"
  "sell all wine min 1,200"        => "sell all wine min 1200"
  "buy g max 90, else fen"         => "buy all grain max 90 else Fennick max 90"
  "sail c or d or k to sell grain" => "sail Corvessa or Dunmarrow or Kestrand to sell grain"
}

test "a fallback keeps the limit before it, unless it has its own" {
  expect reworded("sell g min 200 else c else d min 90 else e else f any")
    == "sell all grain min 200 else Corvessa min 200 else Dunmarrow min 90 else Eskholm min 90 "
      + "else Fennick any"
}

test "an instruction that's unclear is refused, and not guessed at" {
  text = each(
    "buy",
    "buy 0 grain",
    "buy -3 grain",
    "buy 5",
    "buy grain min 90",
    "sell grain max 90",
    "sell grain min 0",
    "sell grain 90",
    "buy wine max 99,5",
    "buy wine max 110,00",
    "sell 1,2 grain",
    "sell grain else",
    "sell else fennick",
    "sell w",
    "sail",
    "sail to",
    "sail fennick to sell grain",
    "sail fennick or to sell grain",
    "sail fennick or jorrow",
    "sail fennick or jorrow to sell",
    "sail fennick or jorrow to eat grain",
    "sail fennick; dance",
  )

  expect parse_all(text) fails Mistake { .. }
}

test "an instruction reads back as it's shown" (instruction: Instruction) {
  expect parse_all(instruction.text().lower_ascii()) == [instruction]
}
