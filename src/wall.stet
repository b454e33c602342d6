// Times as a wall clock shows them, and the moments that they stand for in a time zone.
import time { Date, DayNumber }
import zone { LocalTime, Zone }

const day_seconds = 86_400

pub type SecondOfDay = Int where 0 <= it < day_seconds

// A number of seconds, with room for the distance between any two times in the years 0 to 9999.
pub type Shift = Int where -500_000_000_000 <= it <= 500_000_000_000

// `day` counts from 1 January 1970. It isn't a Date, since an event on the last day of the year
// 9999 ends after it.
pub data WallTime { day: Int, second: SecondOfDay = 0 }
pub WallTime is Ordered

// No zone's day is further than this from the day in UTC. (The library allows offsets of a week.)
pub const max_days_from_utc = 8

pub fn utc_day(moment: Moment) -> Int { moment.seconds().floor_div(day_seconds) }

pub fn utc_midnight(day: Int) -> Moment { Moment.from_seconds(day * day_seconds) }

// These are long before and after the years 0 to 9999.
pub const distant_past = Moment.from_seconds(-500_000_000_000)
pub const distant_future = Moment.from_seconds(500_000_000_000)

pub fn WallTime.at(moment: Moment, zone: Zone) -> WallTime {
  seconds = moment.seconds() + zone.offset_at(moment).seconds
  WallTime { day: seconds.floor_div(day_seconds), second: seconds.floor_mod(day_seconds) }
}

// As RFC 5545 (3.3.5) says, a time that the clocks show twice means the first of them, and a time
// that they skip is read with the offset from before the change.
pub fn WallTime.moment_in(self, zone: Zone) -> Moment {
  claim (utc_day(result) - @day).abs() <= max_days_from_utc

  as_utc = Moment.from_seconds(@day * day_seconds + @second)

  // These two differ only outside the years 0 to 9999.
  nearest = LocalTime { date: time.date(as_utc), time: time.time_of_day(as_utc) }
  beyond = as_utc - nearest.date.at(nearest.time)
  match zone.to_moment(nearest) {
    :unique(moment) | :ambiguous(moment, _) | :skipped(_, moment) => moment + beyond
  }
}

// None outside the years 0 to 9999.
pub fn WallTime.date(self) -> Date? { Date.from_day_number(try DayNumber.of(@day)) }

pub fn WallTime.plus_days(self, days: Int) -> WallTime { WallTime { ..self, day: @day + days } }

pub fn WallTime.plus_seconds(self, seconds: Shift) -> WallTime {
  claim result.seconds_after(self) == seconds

  total = @second + seconds
  WallTime { day: @day + total.floor_div(day_seconds), second: total.floor_mod(day_seconds) }
}

// As the clock shows it, even if it was changed in between.
pub fn WallTime.seconds_after(self, other: WallTime) -> Int {
  (@day - other.day) * day_seconds + @second - other.second
}
