// Calendar months. Magazines plan by the month, so the whole schedule does.
import time

// Months are numbered from January of the year 0, so that they can be compared and added to.
pub type Month = Int where 0 <= it < 120_000

const names: [Str] = [
  "January", "February", "March", "April", "May", "June",
  "July", "August", "September", "October", "November", "December",
]

pub fn of(date: time.Date) -> Month {
  claim result / 12 == date.year and result % 12 + 1 == date.month

  Int(date.year) * 12 + Int(date.month) - 1
}

// January is 1.
pub fn in_year(calendar_year: Int, month_of_year: Int) -> Month {
  require 0 <= calendar_year <= 9999 and 1 <= month_of_year <= 12

  calendar_year * 12 + month_of_year - 1
}

// Gives the month in UTC.
pub fn at(moment: Moment) -> Month {
  // The rules about past months and the code that they check both call this.
  claim result / 12 == time.date(moment).year and result % 12 + 1 == time.date(moment).month

  of(time.date(moment))
}

pub fn year(month: Int) -> Int { month.floor_div(12) }

pub fn is_january(month: Int) -> Bool { month.floor_mod(12) == 0 }

// As in "June 2027".
pub fn name(month: Int) -> Text { "{names[month.floor_mod(12)]} {year(month)}" }

// As in "June" for 6.
pub fn name_in_year(month_of_year: Int) -> Text { names[month_of_year - 1] }

// As in "Jun".
pub fn abbreviation(month: Int) -> Text { names[month.floor_mod(12)].first_bytes(3) }

// As in "Jun 2027".
pub fn short_name(month: Int) -> Text { "{abbreviation(month)} {year(month)}" }

// Names the months from `first` through `last`, as in "June to August 2027".
pub fn span_name(first: Int, last: Int) -> Text {
  if first == last { return name(first) }
  if year(first) == year(last) { return "{names[first.floor_mod(12)]} to {name(last)}" }
  "{name(first)} to {name(last)}"
}
