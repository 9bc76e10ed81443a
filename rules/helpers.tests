import time
import ./clock { Time, TimeZone }
import ./schedule { Hours, every_day }

// Reads a time in UTC, such as "2027-01-06 09:30".
pub fn at(text: Str) -> Time {
  (time.parse("{text.replace(" ", "T")}:00Z") else panic("bad time")).seconds()
}

pub fn utc() -> TimeZone { TimeZone.new("UTC0") }

pub fn pacific() -> TimeZone { TimeZone.new("PST8PDT,M3.2.0,M11.1.0") }

pub fn daily(start_hour: i32, end_hour: i32) -> Hours {
  Hours { days: every_day, start: start_hour * 60, end: end_hour * 60 }
}
