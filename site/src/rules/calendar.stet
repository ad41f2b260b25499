// The world's time, which is counted in hours from the first of March in year 1.

pub type Hour = Int

pub const hours_per_day = 24
const days_per_month = 30
pub const hours_per_month = days_per_month * hours_per_day
pub const hours_per_year = 12 * hours_per_month

// `evaporation` is how far deep water falls in an hour, in microns. This is the southern
// hemisphere, so it falls fastest in January.
pub table Month | title: Str  | evaporation: Int {
  march         | "March"     | 480
  april         | "April"     | 410
  may           | "May"       | 340
  june          | "June"      | 300
  july          | "July"      | 300
  august        | "August"    | 350
  september     | "September" | 430
  october       | "October"   | 510
  november      | "November"  | 570
  december      | "December"  | 610
  january       | "January"   | 620
  february      | "February"  | 560
}

pub fn month_of(hour: Hour) -> Month { Month.all[hour.floor_div(hours_per_month).floor_mod(12)] }

// The years are counted from March, when the world begins.
pub fn year_of(hour: Hour) -> Int { hour.floor_div(hours_per_year) + 1 }

pub fn month_and_year(hour: Hour) -> Text { "{month_of(hour).title}, year {year_of(hour)}" }

pub fn date(hour: Hour) -> Text {
  "{hour.floor_div(hours_per_day).floor_mod(days_per_month) + 1} {month_and_year(hour)}"
}

expect date(0) == "1 March, year 1"
expect date(30 * 24 - 1) == "30 March, year 1"
expect date(hours_per_year + 31 * 24) == "2 April, year 2"
