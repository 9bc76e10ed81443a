// Says what a sign's dates, days, weeks, months and hours mean. It's the part of the law that
// rules/schedule.stet is proved against, so it uses none of that module's functions or constants.

import time
import ./schedule { Hours, Schedule }

// `offset` is how far the city's clocks are ahead of UTC at that time.
pub spec fn is_posted(schedule: Schedule, now: Int, offset: Int) -> Bool {
  (if schedule.starts is some(starts) { starts <= now })
    and (if schedule.ends is some(ends) { now < ends })
    and (schedule.hours.is_empty() or any hours in schedule.hours { are_on(hours, now + offset) })
}

// `local` is what the clocks show, in seconds since they showed the start of 1970.
pub spec fn are_on(hours: Hours, local: Int) -> Bool {
  today = local.floor_div(86_400)
  run_from(hours, today, local) or run_from(hours, today - 1, local)
}

// The hours start on this day, and are running at `local`, which may be after midnight.
pub spec fn run_from(hours: Hours, day: Int, local: Int) -> Bool {
  end_day = if hours.end < hours.start { day + 1 } else { day }
  is_chosen(hours, day)
    and day * 86_400 + hours.start * 60 <= local < end_day * 86_400 + hours.end * 60
}

// `day` is counted from 1 January 1970.
pub spec fn is_chosen(hours: Hours, day: Int) -> Bool {
  date = time.date_of_epoch_day(day)
  is_in_a_week = any week in 1..=5 {
    has_bit(hours.only_weeks, week) and 7 * week - 6 <= date.day <= 7 * week
  }

  is_the_last = time.date_of_epoch_day(day + 7).month != date.month
  has_bit(hours.days, time.weekday_of(date))
    and (hours.only_months == 0 or has_bit(hours.only_months, date.month))
    and (hours.only_weeks == 0 or is_in_a_week or (has_bit(hours.only_weeks, 6) and is_the_last))
}

// The lowest bit is the first.
pub spec fn has_bit(bits: u16, nth: Int) -> Bool { nth >= 1 and (bits >> (nth - 1)) % 2 == 1 }

// Hours that start or end outside their day have no meaning, and are refused.
pub spec fn are_in_range(hours: Hours) -> Bool {
  0 <= hours.start < 24 * 60 and 0 <= hours.end <= 24 * 60
}

// ---- Lemmas ----

// A date is in its month's last seven days just if a week later is in another month.
pub proof fn a_week_later(day: Int) {
  require -719_528 <= day <= 2_932_896 - 7

  spec date = time.date_of_epoch_day(day)
  claim (time.date_of_epoch_day(day + 7).month != date.month)
    == (date.day + 7 > time.month_length(date.year, date.month))

  // A week later is in the same month, the next month or the next year. Each case writes that date
  // out, and no two dates have the same number.
  time.date_round_trip_from_day(day + 7)
  left = date.day + 7 - time.month_length(date.year, date.month)
  if left <= 0 {
    time.epoch_day_round_trip(time.Date { ..date, day: date.day + 7 })
  } else if date.month < 12 {
    time.epoch_day_round_trip(time.Date { year: date.year, month: date.month + 1, day: left })
  } else {
    time.epoch_day_round_trip(time.Date { year: date.year + 1, month: 1, day: left })
  }
}
