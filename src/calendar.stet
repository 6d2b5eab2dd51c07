// Days since 1 January of the year in which the game is played. There are no leap years.
pub type Day = Size

pub const opening_day = 59  // 1 March. The world runs from New Year, so that there is news by then.

const first_year = 1721

table Month | title: Str | days: Int {
  january   | "Jan"      | 31
  february  | "Feb"      | 28
  march     | "Mar"      | 31
  april     | "Apr"      | 30
  may       | "May"      | 31
  june      | "Jun"      | 30
  july      | "Jul"      | 31
  august    | "Aug"      | 31
  september | "Sep"      | 30
  october   | "Oct"      | 31
  november  | "Nov"      | 30
  december  | "Dec"      | 31
}

// The year is left out until it would be in doubt.
pub fn date(day: Day) -> Text {
  year = if day < 365 { "" } else { " {first_year + day / 365}" }
  var left = day % 365
  for month in Month.all {
    if left < month.days { return "{left + 1} {month.title}{year}" }
    left -= month.days
  }

  panic("the months add up to 365 days")
}

test date {
  0   => "1 Jan"
  58  => "28 Feb"
  59  => "1 Mar"
  90  => "1 Apr"
  120 => "1 May"
  151 => "1 Jun"
  181 => "1 Jul"
  212 => "1 Aug"
  243 => "1 Sep"
  273 => "1 Oct"
  304 => "1 Nov"
  334 => "1 Dec"
  364 => "31 Dec"
  365 => "1 Jan 1722"
}
