// Simulated time, which moves a minute at a time.

pub const minutes_per_hour = 60
pub const minutes_per_day = 24 * minutes_per_hour
pub const minutes_per_week = 7 * minutes_per_day

// A time on the plant's clock. Minute 0 is midnight at the start of January 1.
pub type Minute = Int where it >= 0

// A length of time that a command may name. The limit keeps one command's work short.
pub type Span = Int where 1 <= it <= minutes_per_week

pub fn hour_of_day(minute: Minute) -> Int { minute % minutes_per_day / minutes_per_hour }

// The first day is day 1.
pub fn day(minute: Minute) -> Int { minute / minutes_per_day + 1 }

pub fn time_of_day(minute: Minute) -> Text {
  "{hour_of_day(minute).zero_pad(2)}:{(minute % minutes_per_hour).zero_pad(2)}"
}

expect (day(1439), time_of_day(1439)) == (1, "23:59")
expect (day(1440), time_of_day(1440)) == (2, "00:00")
