// Rules that SPEC.md leaves open and the owner has settled, as NOTES.md gives them.

import /curb { Curb, Query }
import /rules/clock { max_time }
import /rules/helpers { at, daily, utc }
import /rules/schedule { Hours, Schedule, weekdays }
import /rules/sign { Sign }

const resident = 1
const ban = Sign { rule: :no_parking, from: 0, to: 8000 }
const two_hours = Sign { ..ban, rule: :limit(120), lifted_by: [resident] }

// 6 January 2027 is a Wednesday.
fn leave_by(signs: [Sign], arrival: Str, permits: [Int] = []) -> Int {
  car = Query { position: 0, length: 450, permits, arrival: at(arrival), horizon: max_time }
  Curb { length: 8000, signs }.check(utc(), car).stay.departure
}

test "a limit that's ranked above street sweeping switches it off" {
  sweeping = Sign { ..ban, schedule: Schedule { hours: [daily(9, 11)] } }
  signs = [sweeping, Sign { ..two_hours, precedence: 1 }]
  expect leave_by(signs, "2027-01-06 09:00") == at("2027-01-06 11:00")
  expect leave_by(signs, "2027-01-06 09:00", [resident]) == max_time
}

test "a holiday that's ranked above a hydrant switches it off, and one below it doesn't" {
  holiday = Sign { ..ban, rule: :free, schedule: Schedule { ends: at("2027-01-07 00:00") } }
  arrival = "2027-01-06 09:00"
  expect leave_by([ban, Sign { ..holiday, precedence: 1 }], arrival) == at("2027-01-07 00:00")
  expect leave_by([Sign { ..ban, precedence: 1 }, holiday], arrival) == at(arrival)
}

test "a limit's count doesn't start again each day" {
  daytime = Sign { ..two_hours, schedule: Schedule { hours: [daily(8, 18)] } }
  expect leave_by([daytime], "2027-01-06 17:00") == at("2027-01-07 09:00")
}

test "the farthest horizon isn't refused" { expect leave_by([], "2027-01-06 09:00") == max_time }

test "a stretch that allows one second longer is offered" {
  noon = at("2027-01-06 12:00")
  here = Sign { ..ban, to: 4000, schedule: Schedule { starts: noon } }
  there = Sign { ..ban, from: 4000, schedule: Schedule { starts: noon + 1 } }
  car = Query { position: 0, length: 450, arrival: noon - 3600, horizon: max_time }
  answer = Curb { length: 8000, signs: [here, there] }.check(utc(), car)
  expect answer.stay.departure == noon and answer.longer?.stay.departure == noon + 1
}

test "a limit is counted for each point, and not for the whole vehicle" {
  free = Sign { ..ban, rule: :free, precedence: 1 }
  front = Sign { ..free, from: 200, schedule: Schedule { hours: [daily(9, 10)] } }
  back = Sign { ..free, to: 200, schedule: Schedule { hours: [daily(10, 11)] } }
  expect leave_by([two_hours, front, back], "2027-01-06 09:00") == at("2027-01-06 12:00")
}

test "a sign that can never apply is accepted" {
  weekdays_on_a_saturday = Schedule {
    hours: [Hours { ..daily(8, 17), days: weekdays }],
    starts: at("2027-01-09 00:00"),
    ends: at("2027-01-10 00:00"),
  }

  closure =
    each(Sign { ..ban, schedule: weekdays_on_a_saturday }, Sign { ..ban, from: 8000, to: 9000 })
  expect leave_by([closure], "2027-01-09 09:00") == max_time
}
