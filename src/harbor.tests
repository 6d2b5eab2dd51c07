import ./atlas { Ship }
import ./orders

fn ours(ship: Ship, instructions: Str) -> Vessel {
  voyage = Voyage(ship, orders.parse_all(instructions), 2000, [0; 6])
  Vessel { name: ship.title, business: :ours(voyage), passage: News(home).send(home, 1) }
}

// The home port, on the eve of the day that a packet from Corvessa brings word of a famine.
fn before_the_packet() -> (Harbor, Vessel) {
  var corvessa = Market(:corvessa), word = News(:corvessa), harbor = Harbor(home, 1)
  corvessa.run_short(:grain, 30)
  word.post_report(corvessa, [])
  passage = word.send(home, 0)
  while harbor.news.day + 1 < passage.due { _ = harbor.run_day([]) }
  (harbor, Vessel { name: "the packet", business: :packet([home, :corvessa]), passage })
}

test "captains and rivals act on a ship's news on the day that it lands, and not before" {
  var (harbor, packet) = before_the_packet()
  has_landed = each(false, true)
  var arrivals: List<Vessel> = [
    ours(:wren, "sail fen or cor to sell grain"),
    Vessel { name: "the Gannet", business: :rival(Rival {}), passage: News(home).send(home, 1) },
  ]

  if has_landed { arrivals.push(packet) }

  sailed = harbor.run_day(arrivals).sailed
  expect sailed[0].passage.to == if has_landed { :corvessa } else { :fennick }
  expect harbor.cleared.map(it => (it.good, it.lots, it.to))
    == if has_landed { [(Good.grain, 50, Port.corvessa)] } else { [] }
  expect harbor.cleared.all(it => it.day == harbor.news.day and it.ship == "the Gannet")
}

test "a captain's letter has all that he did in that port, and leaves with his own ship" {
  var harbor = Harbor(home, 1), fennick = Harbor(:fennick, 1)
  first_call = harbor.run_day([ours(:wren, "buy 2 wool; sail fen; sell wool; buy 3 grain")]).sailed
  while fennick.news.day + 1 < first_call[0].passage.due { _ = fennick.run_day([]) }

  [vessel] = fennick.run_day(first_call).sailed else panic("the Wren sails for home")
  :ours(voyage) = vessel.business else panic("it's the same ship")
  letter = fennick.news.letters[:wren]
  expect letter.place == :fennick and letter.day == fennick.news.day
  expect letter.entries.size == 3 and letter.entries == voyage.account.entries[2..]
  expect vessel.passage == fennick.news.send(home, Size(vessel.passage.due - letter.day - 3))
}
