// Short ways to write dates and times in tests.
import time { Date, DayNumber }
import tzdata
import zone { Zone }
import ./wall { WallTime }

pub fn day_of(date: Str) -> DayNumber { (Date.parse(date) else panic("not a date")).day_number() }

// Reads a time such as "2027-01-06 09:30" as UTC.
pub fn utc(text: Str) -> Moment { time.parse("{text}:00Z") else panic("not a time") }

pub fn wall_time(text: Str) -> WallTime { WallTime.at(utc(text), Zone.new_utc()) }

pub fn zone_named(name: Str) -> Zone { tzdata.load(name) else panic("no such zone") }
