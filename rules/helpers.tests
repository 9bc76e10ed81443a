import time
import ./clock { Time }

// Reads a time in UTC, such as "2027-01-06 09:30".
pub fn at(text: Str) -> Time {
  (time.parse("{text.replace(" ", "T")}:00Z") else panic("bad time")).seconds()
}
