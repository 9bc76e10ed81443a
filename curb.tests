import ./rules/clock { max_time }
import ./rules/helpers { at, daily, pacific, utc }
import ./rules/schedule { Hours, Schedule, weekdays }

const noon = at("2027-01-06 12:00")
const two_hours = Sign { rule: :limit(120), from: 0, to: 3000 }
const ban = Sign { rule: :no_parking, from: 0, to: 5000 }
const street = Curb { length: 5000, signs: [two_hours] }
const car = Query { position: 0, length: 500, arrival: noon, horizon: max_time }

test "an arrival partway through a minute gets the whole limit" {
  answer = street.check(utc(), Query { ..car, arrival: noon + 59 })
  expect answer.stay == Stay { departure: noon + 7259, sign: 0 }
}

test "a limit's count doesn't start again each day" {
  signs = [Sign { ..two_hours, schedule: Schedule { hours: [daily(8, 18)] } }]
  answer = Curb { ..street, signs }.check(utc(), Query { ..car, arrival: at("2027-01-06 17:00") })
  expect answer.stay.departure == at("2027-01-07 09:00")
}

test "a sign that can never apply is accepted" {
  weekdays_on_a_saturday = Schedule {
    hours: [Hours { ..daily(8, 17), days: weekdays }],
    starts: at("2027-01-09 00:00"),
    ends: at("2027-01-10 00:00"),
  }

  signs = [
    each(Sign { ..ban, schedule: weekdays_on_a_saturday }, Sign { ..ban, from: 5000, to: 6000 }),
  ]
  answer = Curb { ..street, signs }.check(utc(), Query { ..car, arrival: at("2027-01-09 09:00") })
  expect answer.stay.departure == max_time
}

test "a curb with a bad sign is refused, even if that's far from the vehicle" {
  curb = Curb { ..street, signs: [two_hours, Sign { ..two_hours, from: 4000 }] }
  expect curb.problem() == :bad_sign(BadSign { index: 1, flaw: :empty_extent })
  expect curb.check(utc(), car) fails :bad_sign(BadSign { index: 1, flaw: :empty_extent })
  expect Curb { ..street, length: each(0, Int.min_value()) }.check(utc(), car) fails :bad_curb
}

test "the first bad sign is the one that's named, with its first flaw" {
  twice_wrong = Sign { ..two_hours, rule: :limit(0), to: 0 }
  var signs = List.filled(4, two_hours)
  signs[3] = Sign { ..two_hours, rule: :limit(0) }
  index = each(0..3)
  signs[index] = twice_wrong

  curb = Curb { ..street, signs }
  expect curb.problem() == :bad_sign(BadSign { index, flaw: :empty_extent })
  expect curb.check(utc(), car) fails :bad_sign(BadSign { index, flaw: :empty_extent })
}

test "a refusal blames the curb's length, then its signs, then the vehicle, and then the times" {
  signs = [Sign { ..two_hours, rule: :limit(0) }]
  hopeless = Query { ..car, length: 0, horizon: 0 }
  expect Curb { length: 0, signs }.check(utc(), hopeless) fails :bad_curb
  expect Curb { ..street, signs }.check(utc(), hopeless) fails :bad_sign(_)
  expect street.check(utc(), hopeless) fails :bad_vehicle
}

test "a vehicle has to be on the curb" {
  expect street.check(utc(), Query { ..car, position: 4500 }).stay.departure == max_time
  expect street.check(utc(), Query {
    ..car,
    position: each(-1, 4501, Int.max_value()),
  }) fails :bad_vehicle

  expect street.check(utc(), Query {
    ..car,
    length: each(0, 5001, Int.min_value(), Int.max_value()),
  }) fails :bad_vehicle
}

test "times have to be in range and in order" {
  expect street.check(utc(), Query {
    ..car,
    arrival: each(-1, max_time, noon * 1000),
  }) fails :bad_times

  expect street.check(utc(), Query { ..car, horizon: each(0, noon, max_time + 1) }) fails :bad_times
  expect street.check(utc(), Query { ..car, arrival: max_time - 1 }).stay.departure == max_time
}

test "the farthest horizon isn't refused" {
  expect Curb { ..street, signs: [] }.check(utc(), car).stay.departure == max_time
}

test "a longer stretch is offered only if a sign ends the stay" {
  stay = Stay { departure: max_time, sign: none }
  expect street.check(utc(), car).longer == Stretch { from: 3000, to: 5000, position: 3000, stay }
  expect street.check(utc(), Query { ..car, position: 3000 }) == Answer { stay, longer: none }
}

test "a stretch that allows one second longer is offered" {
  here = Sign { ..ban, to: 4000, schedule: Schedule { starts: noon } }
  there = Sign { ..ban, from: 4000, schedule: Schedule { starts: noon + 1 } }
  answer =
    Curb { ..street, signs: [here, there] }.check(utc(), Query { ..car, arrival: noon - 3600 })
  expect answer.stay.departure == noon and answer.longer?.stay.departure == noon + 1
}

test "a bay that's closed only in the middle of a long stay isn't offered" {
  daytime = Schedule { hours: [Hours { days: weekdays, start: 8 * 60, end: 18 * 60 }] }
  bay = Sign { rule: :free, from: 0, to: 600, precedence: 1, schedule: daytime }
  closure = Sign { ..ban, to: 600, precedence: 4 }
  one_minute = Schedule { starts: 1_816_534_800, ends: 1_816_534_860 }
  signs = [
    Sign { ..ban, to: 3000, schedule: daytime },
    bay,
    Sign { ..bay, from: 1000, to: 1600 },
    Sign { ..bay, from: 2000, to: 2600 },
    Sign { ..closure, schedule: Schedule { starts: 1_833_814_800 } },
    Sign { ..closure, from: 1000, to: 1600, schedule: one_minute },
  ]

  arrival = 1_799_254_800
  query = Query { position: 0, length: 450, arrival, horizon: arrival + 500 * 86_400 }
  stay = Stay { departure: 1_833_814_800, sign: 4 }
  open_ended = Stay { departure: query.horizon, sign: none }
  expect Curb { length: 3000, signs }.check(pacific(), query)
    == Answer { stay, longer: Stretch { from: 2000, to: 2600, position: 2000, stay: open_ended } }
  expect Curb { length: 3000, signs: signs[..5] }.check(pacific(), query)
    == Answer { stay, longer: Stretch { from: 1000, to: 1600, position: 1000, stay: open_ended } }
}

test "the largest positions don't overflow" {
  far = Int.max_value()
  curb = Curb { length: far, signs: [Sign { ..two_hours, from: Int.min_value(), to: far - 500 }] }
  expect curb.check(utc(), car).longer?.position == far - 500
  expect curb.check(utc(), Query { ..car, length: far }).longer is none
}
