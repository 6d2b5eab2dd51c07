// The cargoes that the counting house has read of in the shipping lists. They're remembered after
// they've dropped off those lists, and no ship carries them away as news.
import ./atlas { Good, Port, sailing_days }
import ./news { Clearance, News }

data Shipment { from: Port, clearance: Clearance }

pub type Tally { shipments: Set<Shipment> = Set() }

pub fn Tally.new() -> Tally { Tally {} }

// Takes in a day's lists, and leaves out whatever could have landed by the latest word from the
// port that it sailed for. That word only gets later, so such a cargo would never count again.
pub fn Tally.update(edit self, news: News) {
  // No cargo is forgotten or missed unless it could have landed, and none comes from anywhere else.
  claim every cargo: Shipment {
    @shipments.has(cargo)
      == (((old @shipments).has(cargo) or is_listed(cargo, news)) and is_still_due(cargo, news))
  }

  @shipments.retain(it => not could_have_landed(it.from, it.clearance, news))
  for from, report in news.reports {
    invariant every cargo: Shipment {
      is_read = is_listed(cargo, news) and not _rest.has(cargo.from)
      @shipments.has(cargo)
        == (((old @shipments).has(cargo) or is_read) and is_still_due(cargo, news))
    }

    spec earlier = @shipments
    for at, clearance in report.cleared {
      invariant every cargo: Shipment {
        is_read = cargo.from == from and report.cleared[..at].has(cargo.clearance)
        @shipments.has(cargo) == (earlier.has(cargo) or (is_read and is_still_due(cargo, news)))
      }

      if not could_have_landed(from, clearance, news) {
        @shipments.add(Shipment { from, clearance })
      }
    }
  }
}

fn could_have_landed(from: Port, clearance: Clearance, news: News) -> Bool {
  news.reports.get(clearance.to) is some(report)
    and clearance.day + sailing_days(from, clearance.to) <= report.day
}

pub fn Tally.bound_for(self, place: Port, good: Good) -> List<Clearance> {
  @shipments.map(it => it.clearance).filter(it => it.to == place and it.good == good)
}

spec fn is_listed(cargo: Shipment, news: News) -> Bool {
  news.reports.get(cargo.from) is some(list) and list.cleared.has(cargo.clearance)
}

spec fn is_still_due(cargo: Shipment, news: News) -> Bool {
  report = news.reports.get(cargo.clearance.to) else return true
  report.day - cargo.clearance.day < sailing_days(cargo.from, report.place)
}
