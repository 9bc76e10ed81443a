// Signs whose dates have ended play no part in an answer, but they're still on the caller's list.

import /curb { Answer, BadSign, Curb, Here, Offers, Query, Soonest }
import /rules/helpers { pacific }
import /rules/schedule { Hours, Schedule, weekdays }
import /rules/sign { Sign }
import /rules/stretch { Stretch }
import ./block { january, until }

const arrival = january("06 09:00")
const car = Query { position: 1000, length: 450, arrival, horizon: arrival + 30 * 86_400 }
const ban = Sign { rule: :no_parking, from: 0, to: 8000 }
const closure = Sign { ..ban, precedence: 4, schedule: Schedule { ends: arrival } }
const later_ban = Sign { ..ban, precedence: 3, schedule: Schedule { starts: january("07 09:00") } }

const two_hours = Sign {
  rule: :limit(120),
  from: 0,
  to: 6000,
  precedence: 1,
  schedule: Schedule { hours: [Hours { days: weekdays, start: 8 * 60, end: 18 * 60 }] },
}

test "ended signs keep their places in the list" {
  curb = Curb { length: 8000, signs: [closure, closure, two_hours, later_ban] }
  stretch = Stretch { from: 6000, to: 8000, position: 6000, stay: until("07 09:00", 3) }
  expect curb.check(pacific(), car) == Answer { stay: until("06 11:00", 2), longer: stretch }
  expect curb.search(pacific(), car, 180, []) == Offers {
    soonest: Soonest { start: arrival, stretch },
    here: Here { start: january("06 16:00"), stay: until("07 08:00", 2) },
  }
}

test "an ended sign is still checked" {
  curb = Curb { length: 8000, signs: [closure, Sign { ..closure, to: 0 }, two_hours, later_ban] }
  expect curb.check(pacific(), car) fails :bad_sign(BadSign { index: 1, flaw: :empty_extent })
  expect curb.search(pacific(), car, 180, []) fails :bad_sign(BadSign {
    index: 1,
    flaw: :empty_extent,
  })
}
