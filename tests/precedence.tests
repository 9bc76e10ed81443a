// What a driver is told where one sign is ranked above another, and sets it aside.

import /curb { Curb, Query }
import /rules/clock { max_time }
import /rules/helpers { at, daily, utc }
import /rules/schedule { Schedule }
import /rules/sign { Sign }

const resident = 1
const ban = Sign { rule: :no_parking, from: 0, to: 8000 }
const two_hours = Sign { ..ban, rule: :limit(120), lifted_by: [resident] }

// 6 January 2027 is a Wednesday.
fn leave_by(signs: [Sign], arrival: Str, permits: [Int] = []) -> Int {
  car = Query { position: 0, length: 450, permits, arrival: at(arrival), horizon: max_time }
  Curb { length: 8000, signs }.check(utc(), car).stay.departure
}

test "a limit that's ranked above street sweeping switches it off" {
  sweeping = Sign { ..ban, schedule: Schedule { hours: [daily(9, 11)] } }
  signs = [sweeping, Sign { ..two_hours, precedence: 1 }]
  expect leave_by(signs, "2027-01-06 09:00") == at("2027-01-06 11:00")
  expect leave_by(signs, "2027-01-06 09:00", [resident]) == max_time
}

test "a holiday that's ranked above a hydrant switches it off, and one below it doesn't" {
  holiday = Sign { ..ban, rule: :free, schedule: Schedule { ends: at("2027-01-07 00:00") } }
  arrival = "2027-01-06 09:00"
  expect leave_by([ban, Sign { ..holiday, precedence: 1 }], arrival) == at("2027-01-07 00:00")
  expect leave_by([Sign { ..ban, precedence: 1 }, holiday], arrival) == at(arrival)
}

test "a limit is counted for each point, and not for the whole vehicle" {
  free = Sign { ..ban, rule: :free, precedence: 1 }
  front = Sign { ..free, from: 200, schedule: Schedule { hours: [daily(9, 10)] } }
  back = Sign { ..free, to: 200, schedule: Schedule { hours: [daily(10, 11)] } }
  expect leave_by([two_hours, front, back], "2027-01-06 09:00") == at("2027-01-06 12:00")
}
