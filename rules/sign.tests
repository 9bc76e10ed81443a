import ./clock { max_time }
import ./helpers { at, daily, pacific, utc }
import ./schedule { Hours, saturday, weekdays }

fn sign(rule: Rule, hours: [Hours] = [], precedence: Int = 0) -> Sign {
  Sign { rule, from: 0, to: 1000, precedence, schedule: Schedule { hours } }
}

// Returns the first sign's deadline. 6 January 2027 is a Wednesday.
fn leave_by(signs: [Sign], arrival: Str, zone: TimeZone = utc()) -> Time {
  signs[0].deadline(signs, zone, at(arrival), max_time)
}

const working_day = [Hours { days: weekdays, start: 8 * 60, end: 18 * 60 }]

test "a ban ends a stay when it starts, or at once" {
  ban = sign(:no_parking, working_day)
  expect leave_by([ban], "2027-01-06 07:00") == at("2027-01-06 08:00")
  expect leave_by([ban], "2027-01-06 17:59") == at("2027-01-06 17:59")
  expect leave_by([ban], "2027-01-08 18:00") == at("2027-01-11 08:00")
}

test "a limit counts only the minutes during which it's in force" {
  limit = sign(:limit(120), working_day)
  expect leave_by([limit], "2027-01-06 09:00") == at("2027-01-06 11:00")
  expect leave_by([limit], "2027-01-06 05:00") == at("2027-01-06 10:00")
  expect leave_by([limit], "2027-01-06 17:00") == at("2027-01-07 09:00")
  expect leave_by([limit], "2027-01-08 17:30") == at("2027-01-11 09:30")
}

test "a 72-hour limit counts real hours, and only those on its days" {
  three_days = Rule.limit(72 * 60)
  expect leave_by([sign(three_days)], "2027-01-08 17:30") == at("2027-01-11 17:30")
  expect leave_by([sign(three_days)], "2027-03-13 12:00", pacific()) == at("2027-03-16 12:00")

  whole_weekdays = [Hours { days: weekdays, start: 0, end: 1440 }]
  expect leave_by([sign(three_days, whole_weekdays)], "2027-01-08 17:30") == at("2027-01-13 17:30")

  // That's seven working days of ten hours, and two hours of the eighth.
  expect leave_by([sign(three_days, working_day)], "2027-01-08 07:00") == at("2027-01-19 10:00")
}

test "the longest limit lasts for thousands of years" {
  longest = sign(:limit(2_147_483_647))
  expect leave_by([longest], "2027-01-06 09:00") == at("2027-01-06 09:00") + 2_147_483_647 * 60
}

test "a limit that runs out just as its hours end allows the night" {
  expect leave_by([sign(:limit(120), working_day)], "2027-01-06 16:00") == at("2027-01-07 08:00")
}

test "the lines of one sign share a count, and a minute in two of them counts once" {
  lines = [daily(8, 10), daily(9, 11), Hours { days: saturday, start: 12 * 60, end: 14 * 60 }]
  expect leave_by([sign(:limit(240), lines)], "2027-01-09 08:00") == at("2027-01-09 13:00")
}

test "a limit doesn't count while it's set aside" {
  lunch = [daily(12, 14)]
  signs = [sign(:limit(120), working_day), sign(each(Rule.free, Rule.limit(121)), lunch, 1)]
  expect leave_by(signs, "2027-01-06 11:00") == at("2027-01-06 15:00")
}

test "a sign isn't set aside by one that's as strict, or doesn't have a higher precedence" {
  other = each(
    sign(:no_parking, precedence: 1),
    sign(:limit(30), precedence: 1),
    sign(:limit(120), precedence: 1),
    sign(:free, precedence: 0),
    sign(:free, precedence: -1),
  )
  expect leave_by([sign(:limit(120)), other], "2027-01-06 11:00") == at("2027-01-06 13:00")
}

test "a limit counts real time when the clocks change" {
  expect leave_by([sign(:limit(120))], "2027-03-14 09:30", pacific()) == at("2027-03-14 11:30")

  // The clocks show 1:00 to 2:00 twice, from 8:00 UTC.
  night = [daily(1, 2)]
  expect leave_by([sign(:limit(90), night)], "2027-11-07 07:00", pacific())
    == at("2027-11-07 09:30")
}

test "hours that the clocks skip aren't posted, and those that they jump into are" {
  skipped = [daily(2, 3)]
  entered = [Hours { ..daily(2, 4), start: 150 }]
  arrival = "2027-03-14 08:00"  // This is midnight. At 10:00 UTC the clocks go from 2:00 to 3:00.
  expect leave_by([sign(:no_parking, skipped)], arrival, pacific()) == at("2027-03-15 09:00")
  expect leave_by([sign(:no_parking, entered)], arrival, pacific()) == at("2027-03-14 10:00")
}

test "a closure that's centuries away is found, and one that's over is not" {
  closure = Sign { ..sign(:no_parking), schedule: Schedule { starts: at("9000-01-01 00:00") } }
  expect leave_by([closure], "2027-01-06 12:00", pacific()) == at("9000-01-01 00:00")

  over = Sign { ..closure, schedule: Schedule { ends: at("2027-01-06 12:00") } }
  expect leave_by([over], "2027-01-06 12:00", pacific()) == max_time
}
