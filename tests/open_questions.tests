// What the library answers today in cases that NOTES.md puts to the owner. If one is decided the
// other way, change its test.

import /curb { Curb, Query }
import /rules/clock { max_time }
import /rules/helpers { at, daily, utc }
import /rules/schedule { Hours, Schedule, weekdays }
import /rules/sign { Sign }

const resident = 1
const ban = Sign { rule: :no_parking, from: 0, to: 8000 }
const two_hours = Sign { ..ban, rule: :limit(120), lifted_by: [resident] }

// 6 January 2027 is a Wednesday.
fn leave_by(signs: [Sign], arrival: Str, permits: [Int] = []) -> Int {
  car = Query { position: 0, length: 450, permits, arrival: at(arrival), horizon: max_time }
  Curb { length: 8000, signs }.check(utc(), car).stay.departure
}

test "a limit that's ranked above street sweeping switches it off" {
  sweeping = Sign { ..ban, schedule: Schedule { hours: [daily(9, 11)] } }
  signs = [sweeping, Sign { ..two_hours, precedence: 1 }]
  expect leave_by(signs, "2027-01-06 09:00") == at("2027-01-06 11:00")
  expect leave_by(signs, "2027-01-06 09:00", [resident]) == max_time
}

test "a limit is counted for each point, and not for the whole vehicle" {
  free = Sign { ..ban, rule: :free, precedence: 1 }
  front = Sign { ..free, from: 200, schedule: Schedule { hours: [daily(9, 10)] } }
  back = Sign { ..free, to: 200, schedule: Schedule { hours: [daily(10, 11)] } }
  expect leave_by([two_hours, front, back], "2027-01-06 09:00") == at("2027-01-06 12:00")
}

test "a sign that can never apply is accepted" {
  weekdays_on_a_saturday = Schedule {
    hours: [Hours { ..daily(8, 17), days: weekdays }],
    starts: at("2027-01-09 00:00"),
    ends: at("2027-01-10 00:00"),
  }

  closure =
    each(Sign { ..ban, schedule: weekdays_on_a_saturday }, Sign { ..ban, from: 8000, to: 9000 })
  expect leave_by([closure], "2027-01-09 09:00") == max_time
}
