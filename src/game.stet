// Answers the player's lines. It uses no input or output of its own.
import ./advice
import ./atlas { Ship }
import ./bank { Reckoning }
import ./calendar { date }
import ./chart
import ./closing { are_closing_figures }
import ./commands { Command }
import ./diary { WriteUp }
import ./estimates
import ./fleet
import ./guide
import ./house { House, Settlement }
import ./lateness
import ./logbook
import ./market_news
import ./price_book { PriceBook }
import ./schedule
import ./tally { Tally }
import ./words { Mistake }
import ./world { World }

pub type Game {
  world: World,
  house: House,
  tally: Tally,
  price_book: PriceBook,
  pub readonly is_over: Bool = false,
}
  claim @price_book.today == @world.today

pub fn Game.new(seed: Int) -> Game {
  var world = World(seed), price_book = PriceBook()
  while world.today < calendar.opening_day {
    _ = world.pass_day()
    price_book.update(world.home_news())
  }

  var tally = Tally()
  tally.update(world.home_news())
  Game { world, house: House(), tally, price_book }
}

pub fn Game.prompt(self) -> Text {
  "-- {atlas.home.title}, {date(@world.today)}. Strongbox: {@house.cash.with_noun("crown")}. --"
}

pub fn Game.respond(edit self, line: Str) -> Text {
  @obey(commands.parse(line)) catch Mistake(mistake) { mistake.message }
}

fn Game.obey(edit self, command: Command) -> Text {
  claim if fails { identical(self, old self) }

  // Asking the clerk, or when the ships are due, changes nothing.
  claim if command is :price_history(_) | :estimate(_, _) | :ventures(_, _) | :due {
    identical(self, old self)
  }

  // A ship that might be late, if sent now, is as she was before this command and on the same day,
  // or else this reply ends with her warning. So `send` never gives the first one.
  claim every ship: Ship {
    if lateness.day_to_warn_of(@house, ship, @world.today) is not none
        and not @stands_as_in(old self, ship) {
      succeeds and match command {
        :order(named, _) | :strike(named, _) | :again(named) =>
          named == ship and result.ends_with(lateness.ship_warning(@house, ship, @world.today))
        :wait(_) => result.ends_with(lateness.fleet_warnings(@house, @world.today))
        else => false
      }
    }
  }

  // There's no verdict but the one on the true closing figures.
  claim never uses Reckoning.text except [Game.close_books]

  match command {
    :prices => market_news.price_table(@world.home_news())
    :price_history(place) => market_news.price_history(@price_book, place)
    :news => market_news.rumors(@world.home_news(), @tally)
    :shipping(place) => market_news.shipping_list(@world.home_news(), place)
    :ventures(ship, from) => advice.best_cargoes(@price_book, ship, @house.berth(ship), from)
    :order(ship, instructions) => {
      @house.write(ship, instructions)
      @read_over(ship)
    }
    :strike(ship, line) => {
      @house.strike(ship, line)
      @read_over(ship)
    }
    :again(ship) => {
      @house.write_again(ship)
      @read_over(ship)
    }
    :fleet => fleet.overview(@house, @world.home_news())
    :due => fleet.due(@house, @world.home_news())
    :estimate(ship, purse) => @estimate(ship, purse)
    :send(ship, purse) => @send(ship, purse)
    :account(ship) => logbook.settlement(@house.last_voyage(ship))
    :wait(days) => @wait(days)
    :retire => @retire()
    :chart(from) => "{chart.map()}\n\n{chart.trades(from)}"
    :help => guide.help()
    :quit => {
      @is_over = true
      "You lock the counting house and walk away."
    }
  }
}

spec fn Game.stands_as_in(self, earlier: Game, ship: Ship) -> Bool {
  @world.today == earlier.world.today and @house.berth(ship) == earlier.house.berth(ship)
}

fn Game.read_over(self, ship: Ship) -> Text {
  fleet.draft(@house, ship) + lateness.ship_warning(@house, ship, @world.today)
}

fn Game.check_ships_may_leave(self) {
  if @world.today >= bank.due_day {
    fail Mistake { message: "The note is due, and the bank will let no ship leave." }
  }
}

fn Game.estimate(self, ship: Ship, purse: Int) -> Text {
  claim fails == @house.would_refuse(ship, purse, @world.today)

  @check_ships_may_leave()

  reckoned = estimates.work_through(@price_book, @house.plan_voyage(ship, purse))
  advice.estimate(@price_book, reckoned) + lateness.ship_warning(@house, ship, @world.today)
}

fn Game.send(edit self, ship: Ship, purse: Int) -> Text {
  claim fails == (old @house).would_refuse(ship, purse, old @world.today)

  // She's now due on the date that's given here, which counts from the next morning.
  spec due = old @world.today + 1 + schedule.planned_days((old @house).berth(ship).draft)
  claim if succeeds {
    @house.berth(ship).away is some(departure)
      and schedule.day_due(ship, departure, @world.home_news()) == due
      and date(due) called
  }

  @check_ships_may_leave()

  expected = @world.today + 1 + schedule.planned_days(@house.berth(ship).draft)
  warning = lateness.ship_warning(@house, ship, @world.today)
  @world.launch(@house.send(ship, purse, @world.today))

  "{ship.captain} takes your instructions and {purse.with_noun("crown")}, and begins in the morning.\n"
    + "With fair winds and no change of plan, expect him on {date(expected)}."
    + lateness.remark(expected)
    + warning
}

fn Game.retire(edit self) -> Text {
  claim succeeds == ((old @house).is_fleet_home() and old @house.cash >= 50_000)
  claim if succeeds { @is_over } else { identical(self, old self) }

  // Nobody who is allowed to retire early turns out to be bankrupt.
  claim before Reckoning.text(figures, _) {
    if figures.is_solvent() returns is_solvent { is_solvent or figures.day > 303 }
  }

  if not @house.is_fleet_home() {
    fail Mistake { message: "You can't close the books until every ship is home." }
  }

  if @house.cash < bank.note {
    lacking = (bank.note - @house.cash).with_noun("crown")
    fail Mistake { message: "The strongbox is {lacking} short of the note. To give up, type quit." }
  }

  @close_books()
}

fn Game.close_books(edit self) -> Text {
  proved require @house.is_fleet_home()

  claim @is_over and @world.today == old @world.today and identical(@house, old @house)
  claim last Reckoning.text returned told and told == result
  claim before Reckoning.text(figures, _) { are_closing_figures(figures, old @world, old @house) }

  @is_over = true
  closing.reckon(edit @world, @house).text(atlas.home.title)
}

// This stops when a ship comes home or the note falls due, and with no number of days, at word of a
// new shortage too.
fn Game.wait(edit self, days: Int?) -> Text {
  // A wait ends the game just if it finishes with the note due and every ship home.
  claim if not old @is_over and @world.today > old @world.today {
    @is_over == (@world.today >= 303 and @house.is_fleet_home())
  }

  before = copy @world.home_news()
  var lines = List<Text>()
  while @world.today - before.day != days {
    day = @pass_day()
    lines.extend(day.lines)
    if @world.today >= bank.due_day and @house.is_fleet_home() {
      lines.push(@close_books())
      return lines.join("\n")
    }

    if @world.today == bank.due_day {
      lines.push(lateness.notice_of_fees())
      break
    }

    if day.has_homecoming or (days is none and day.has_new_shortage) { break }
  }

  lines.push(market_news.fresh_prices(before, @world.home_news()))
  lines.join("\n") + lateness.fleet_warnings(@house, @world.today)
}

fn Game.pass_day(edit self) -> WriteUp {
  yesterday = copy @world.home_news()
  seen = @world.pass_day()
  @tally.update(@world.home_news())
  @price_book.update(@world.home_news())

  var homecomings = List<Settlement>()
  for account in seen.accounts { homecomings.push(@house.settle(account, @world.today)) }

  diary.write_up(yesterday, @world.home_news(), @tally, @house, seen.arrivals, homecomings)
}
