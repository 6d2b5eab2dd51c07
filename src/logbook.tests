import ./account { Deed, Step }
import ./atlas { Port }
import ./news { Quote }

// What's written of a deed at Corvessa on 9 March, after which the ship was bound for `next`.
fn written(deed: Deed, next: Port = :corvessa) -> List<Text> {
  entries([Entry { step: Step { line: 0, fallback: 0 }, day: 67, place: :corvessa, deed, next }])
}

const bought = Deal { good: :wine, lots: 9, crowns: 1073, price_before: 115, price_after: 128 }
const sold = Deal { good: :grain, lots: 22, crowns: 3102, price_before: 164, price_after: 120 }
const no_deal = Deal { good: :salt, lots: 0, crowns: 0, price_before: 90, price_after: 90 }

test trade {
  :buy, bought, :finished   => "Bought 9 wine for 1,073 (price 115 to 128)."
  :buy, bought, :price      => "Bought 9 wine for 1,073 (price 115 to 128). Too dear."
  :buy, bought, :purse      => "Bought 9 wine for 1,073 (price 115 to 128). Purse spent."
  :buy, bought, :hold       => "Bought 9 wine for 1,073 (price 115 to 128). Hold full."
  :buy, no_deal, :finished  => "Bought no salt (price 90). Hold full."
  :sell, sold, :finished    => "Sold 22 grain for 3,102 (price 164 to 120)."
  :sell, no_deal, :price    => "Sold no salt (price 90). Too cheap."
  :sell, no_deal, :finished => "Sold no salt (price 90). None aboard."
}

test "each line begins with the day and the port of its entry" {
  expect written(:traded(:sell, sold, :price), next: :dunmarrow) == [
    "   9 Mar  Corvessa    Sold 22 grain for 3,102 (price 164 to 120). Too cheap.",
    "   9 Mar  Corvessa    Fell back on Dunmarrow.",
  ]

  expect written(:sailed, next: :fennick) == ["   9 Mar  Corvessa    Sailed for Fennick."]
  expect written(:sailed).is_empty()
}

test "a price that was only heard of keeps its own port and day" {
  heard = Quote { good: :grain, price: 330, place: :jorrow, day: 40 }
  expect written(:chose([heard]), next: :jorrow) == [
    "   9 Mar  Corvessa    Had word of grain 330 at Jorrow on 10 Feb.",
    "   9 Mar  Corvessa    Chose Jorrow, and sailed.",
  ]

  expect written(:chose([])) == [
    "   9 Mar  Corvessa    Had no word of any of those ports.",
    "   9 Mar  Corvessa    Chose to stay.",
  ]
}
