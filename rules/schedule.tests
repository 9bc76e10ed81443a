import ./helpers { at, daily, pacific }

fn is_on(hours: Hours, when: Str) -> Bool { Schedule { hours: [hours] }.is_posted(at(when), 0) }

// Returns the days of a month on which the hours include noon.
fn days_on(hours: Hours, month: Str) -> List<Int> {
  first = time.Date.parse("{month}-01") else panic("bad month")
  dates = first.through(first.year_month().last_day())
  dates.filter(date => is_on(hours, "{date} 12:00")).map(date => Int(date.day))
}

test "hours include their start and not their end" {
  hours = Hours { days: wednesday, start: 8 * 60, end: 10 * 60 }
  expect not is_on(hours, "2027-01-06 07:59")
  expect is_on(hours, "2027-01-06 08:00") and is_on(hours, "2027-01-06 09:59")
  expect not is_on(hours, "2027-01-06 10:00")
}

test "each day's bit is that day" {
  bits = [monday, tuesday, wednesday, thursday, friday, saturday, sunday]
  index = each(0..7)
  expect days_on(Hours { days: bits[index], start: 0, end: 1440 }, "2027-02")
    == [index + 1, index + 8, index + 15, index + 22]
}

test "each week's bit is that week, and the weekdays are Monday to Friday" {
  bits = [first_week, second_week, third_week, fourth_week, fifth_week]
  index = each(0..5)
  fridays = Hours { days: friday, start: 0, end: 1440, only_weeks: bits[index] }
  expect days_on(fridays, "2027-01") == [1 + 7 * index]
  expect days_on(Hours { ..fridays, days: weekdays, only_weeks: first_week }, "2027-02")
    == [1, 2, 3, 4, 5]
}

test "hours past midnight belong to the day, the week and the month in which they start" {
  hours = Hours { days: sunday, start: 22 * 60, end: 6 * 60, only_weeks: last_week, only_months: 1 }
  expect not is_on(hours, "2027-01-31 05:00")
  expect is_on(hours, "2027-01-31 22:00") and is_on(hours, "2027-02-01 05:59")
  expect not is_on(hours, "2027-02-01 06:00") and not is_on(hours, "2027-02-01 22:00")
}

test "sweeping in some weeks of the month" {
  tuesdays = Hours { days: tuesday, start: 0, end: 1440 }
  expect days_on(Hours { ..tuesdays, only_weeks: first_week | third_week }, "2027-01") == [5, 19]
  expect days_on(Hours { ..tuesdays, only_weeks: second_week | fourth_week }, "2027-09") == [14, 28]
  expect days_on(Hours { ..tuesdays, only_weeks: fifth_week }, "2027-01") == []
  expect days_on(Hours { ..tuesdays, only_weeks: fifth_week }, "2028-02") == [29]
  expect days_on(Hours { ..tuesdays, only_weeks: last_week }, "2028-02") == [29]
  expect days_on(Hours { ..tuesdays, only_weeks: last_week }, "2022-02") == [22]
}

test "the last week is the last seven days of a month of any length" {
  hours = Hours { days: every_day, start: 0, end: 1440, only_weeks: last_week }
  for index, first in [25, 22, 25, 24, 25, 24, 25, 25, 24, 25, 24, 25] {
    expect days_on(hours, "2027-{(index + 1).zero_pad(2)}") == List.filled_by(7, i => first + i)
  }

  expect days_on(Hours { ..hours, days: saturday }, "2027-04") == [24]
  expect days_on(hours, "2100-02").first() == 22 and days_on(hours, "2400-02").first() == 23
}

test "sweeping in some months" {
  hours = Hours { days: friday, start: 0, end: 1440, only_months: 1 << 11 }
  expect days_on(hours, "2027-11") == []
  expect days_on(hours, "2027-12") == [3, 10, 17, 24, 31]
}

test "hours are local, even before the clocks reached 1970" {
  schedule = Schedule { hours: [Hours { days: wednesday, start: 16 * 60, end: 17 * 60 }] }
  expect schedule.is_posted(0, -8 * 3600) and not schedule.is_posted(0, 0)
  expect schedule.steady_until(0, -8 * 3600) == 3600
}

test "a temporary sign is posted from when it goes up until it comes down" {
  schedule = Schedule { starts: 100, ends: 200 }
  expect [99, 100, 199, 200].map(now => schedule.is_posted(now, 0)) == [false, true, true, false]
  expect [99, 100, 199, 200].map(now => schedule.steady_until(now, 0)) == [100, 200, 200, max_time]
}

test "a timeline follows the clocks, runs over midnight, and stops at the ends of its period" {
  period = Span { from: at("2027-03-13 12:00"), to: at("2027-03-15 06:00") }
  expect Schedule { hours: [daily(22, 6)] }.timeline(pacific(), period).spans == [
    Span { from: period.from, to: at("2027-03-13 14:00") },
    Span { from: at("2027-03-14 06:00"), to: at("2027-03-14 13:00") },
    Span { from: at("2027-03-15 05:00"), to: period.to },
  ]
}
