// The small caller's block, which is written out here as hosts/c/parkhere.c has it.

import /curb { Curb, Soonest }
import /rules/helpers { at }
import /rules/schedule { Hours, Schedule, first_week, saturday, third_week, tuesday, weekdays }
import /rules/sign { Sign }
import /rules/stretch { Stretch }
import /rules/visit { Stay }

// A time in January 2027 by San Francisco's clocks, such as "06 09:00", which is a Wednesday.
pub fn january(text: Str) -> Int { at("2027-01-{text}") + 8 * 3600 }

pub const resident = 0
pub const commercial = 1
pub const mover = 2

pub const two_hours = 0
pub const loading = 1
pub const sweeping = 2
pub const closure = 3

pub const block = Curb {
  length: 8000,
  signs: [
    Sign {
      rule: :limit(120),
      from: 0,
      to: 6000,
      precedence: 1,
      schedule: Schedule { hours: [Hours { days: weekdays, start: 8 * 60, end: 18 * 60 }] },
      lifted_by: [resident],
    },
    Sign {
      rule: :no_parking,
      from: 0,
      to: 1200,
      precedence: 3,
      schedule: Schedule {
        hours: [Hours { days: weekdays | saturday, start: 7 * 60, end: 13 * 60 }],
      },
      lifted_by: [commercial],
    },
    Sign {
      rule: :no_parking,
      from: 0,
      to: 8000,
      precedence: 3,
      schedule: Schedule {
        hours: [
          Hours { days: tuesday, start: 6 * 60, end: 8 * 60, only_weeks: first_week | third_week },
        ],
      },
    },
    Sign {
      rule: :no_parking,
      from: 3000,
      to: 4500,
      precedence: 4,
      schedule: Schedule { starts: january("09 08:00"), ends: january("09 17:00") },
      lifted_by: [mover],
    },
    Sign {
      rule: :free,
      from: 0,
      to: 8000,
      precedence: 2,
      schedule: Schedule { starts: january("18 00:00"), ends: january("19 00:00") },
    },
  ],
}

pub fn until(when: Str, sign: Size) -> Stay { Stay { departure: january(when), sign } }

pub fn soonest(start: Int, position: Int, from: Int, to: Int, stay: Stay) -> Soonest {
  Soonest { start, stretch: Stretch { from, to, position, stay } }
}
