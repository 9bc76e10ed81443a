import ./clock { max_time }
import ./helpers { at, daily, utc }
import ./schedule { Schedule }

const resident = 1
const commercial = 2
const noon = at("2027-01-06 12:00")
const horizon = at("2027-01-13 12:00")

const two_hours = Sign { rule: :limit(120), from: 0, to: 5000, lifted_by: [resident] }

const loading = Sign {
  rule: :no_parking,
  from: 1000,
  to: 2000,
  precedence: 5,
  lifted_by: [commercial],
}

fn stay_under(
  signs: [Sign],
  position: Int = 1000,
  permits: [Int] = [],
  passes: [Pass] = [],
) -> Stay {
  zone = utc()
  Visit { signs, zone, permits, passes, arrival: noon }.stay(position, position + 500, horizon)
}

fn hours(count: Int, sign: Size) -> Stay { Stay { departure: noon + count * 3600, sign } }

test "with no sign in the way, a stay lasts to the horizon" {
  expect stay_under([], 0) == Stay { departure: horizon, sign: none }
  expect stay_under([two_hours], 5000) == Stay { departure: horizon, sign: none }
  expect stay_under([Sign { ..two_hours, rule: :limit(7 * 1440) }], 0).sign is none
}

test "a bumper may touch a zone, but not reach a centimeter into it" {
  expect stay_under([two_hours, loading], each(500, 2000)) == hours(2, 0)
  expect stay_under([two_hours, loading], each(501, 1999)) == hours(0, 1)
}

test "a short zone under the middle of a vehicle counts" {
  expect stay_under([Sign { ..loading, from: 250, to: 251 }], 0) == hours(0, 0)
}

test "a sign is only set aside where the other one reaches" {
  bay = Sign { rule: :free, from: 1000, to: 1500, precedence: 9 }
  expect stay_under([loading, bay], 1000).sign is none
  expect stay_under([loading, bay], 1001) == hours(0, 0)
}

test "a permit lifts the signs that name it, and not those beneath them" {
  sweeping = Sign {
    rule: :no_parking,
    from: 0,
    to: 5000,
    schedule: Schedule { hours: [daily(17, 18)] },
  }

  signs = [two_hours, loading, sweeping]
  expect stay_under(signs, 1200, [resident]) == hours(0, 1)
  expect stay_under(signs, 1200, [commercial]) == hours(2, 0)
  expect stay_under(signs, 1200, [commercial, resident]) == hours(5, 2)
}

test "a lifted limit still sets aside the ban beneath it" {
  signs = [loading, Sign { ..two_hours, precedence: 9 }]
  expect stay_under(signs, 1200) == hours(2, 1)
  expect stay_under(signs, 1200, [resident]).sign is none
}

test "of signs that end a stay together, the highest precedence is named, and then the first" {
  front = Sign { ..loading, from: 1400 }
  expect stay_under([loading, Sign { ..front, precedence: 6 }], 1000) == hours(0, 1)
  expect stay_under([front, loading], 1000) == hours(0, 0)
  expect stay_under([loading, front], 1000) == hours(0, 0)
}

test "a sign is found on either side of each point at which the search looks further" {
  zone = utc()
  starts = noon + seconds_per_week * 16.pow(each(0..5)) + each(-1, 0, 1)
  signs = [Sign { ..loading, schedule: Schedule { starts } }]
  visit = Visit { signs, zone, permits: [], arrival: noon }
  expect visit.stay(1000, 1500, max_time) == Stay { departure: starts, sign: 0 }
  expect visit.stay(1000, 1500, starts) == Stay { departure: starts, sign: none }
}

test "a sign that comes down a second after the arrival counts, and one that has done doesn't" {
  closure = Sign { ..loading, schedule: Schedule { ends: noon + 1 } }
  holiday = Sign { ..closure, rule: :free, precedence: 9, lifted_by: [] }
  expect stay_under([closure, two_hours], 1200) == hours(0, 0)
  expect stay_under([holiday, loading], 1200) == Stay { departure: noon + 1, sign: 1 }

  over = Schedule { ends: noon }
  expect stay_under([Sign { ..closure, schedule: over }, two_hours], 1200) == hours(2, 1)
  expect stay_under([Sign { ..holiday, schedule: over }, loading], 1200) == hours(0, 1)
}

test "a point is allowed until just when a stay there would end, wherever in a long one that is" {
  zone = utc()
  departure = noon + 300 * seconds_per_week
  weeks = seconds_per_week * each(0, 1, 16, 150, 256, 284, 299, 300)
  starts = noon + weeks + each(-1, 0, 1)
  ends = starts + each(1, 7200, 7201)
  sign = Sign { ..each(loading, two_hours), schedule: Schedule { starts, ends } }
  visit = Visit { signs: [sign], zone, permits: [], arrival: noon }
  expect visit.allows(1000, departure) == (visit.stay(1000, 1001, departure).sign is none)
}

fn pass_for(count: Int, permit: Int) -> Pass { Pass { permit, runs_out: noon + count * 3600 } }

test "a pass lifts the signs that name it until it runs out, and buys no fresh allowance" {
  expect stay_under([loading], passes: [pass_for(1, commercial)]) == hours(1, 0)
  expect stay_under([two_hours], passes: [pass_for(5, resident)]) == hours(5, 0)
  expect stay_under([two_hours], passes: [pass_for(5, commercial)]) == hours(2, 0)
  expect stay_under([two_hours], passes: [pass_for(7 * 24, resident)]).sign is none
}

test "a pass that runs out before the limit does leaves the driver the whole limit" {
  expect stay_under([two_hours], passes: [pass_for(each(-1, 0, 1, 2), resident)]) == hours(2, 0)
}

test "after a pass runs out, the stay lasts while the sign isn't posted, or is set aside" {
  daytime = Sign { ..two_hours, schedule: Schedule { hours: [daily(8, 18)] } }
  expect stay_under([daytime], passes: [pass_for(each(6, 12, 20), resident)]) == hours(20, 0)

  free = Sign { rule: :free, from: 0, to: 5000, precedence: 1 }
  evening = Sign { ..free, schedule: Schedule { hours: [daily(16, 19)] } }
  expect stay_under([two_hours, evening], passes: [pass_for(5, resident)]) == hours(7, 0)
}

test "a sign is lifted until the last of its permits runs out" {
  either = Sign { ..loading, lifted_by: [resident, commercial] }
  other = pass_for(3, each(resident, commercial))
  expect stay_under([either], passes: [other, pass_for(5, resident)]) == hours(5, 0)
  expect stay_under([either], passes: [pass_for(5, resident), other]) == hours(5, 0)
  expect stay_under([either], 1000, [resident], [other]).sign is none
}

test "signs whose passes run out together tie as any others do" {
  passes = [pass_for(3, resident), pass_for(3, commercial)]
  expect stay_under([two_hours, loading], passes: passes) == hours(3, 1)
  expect stay_under([two_hours, Sign { ..loading, precedence: 0 }], passes: passes) == hours(3, 0)
}
