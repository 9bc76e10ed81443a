// Finds mistakes in a city's signs. Most would make a sign apply to nobody, and so cost a driver a
// ticket.

must only panic explicitly

import ./clock { Time }
import ./schedule { Hours, every_day, last_week }
import ./sign { Sign }

pub type Flaw =
  // `to` isn't past `from`.
  | empty_extent
  // The limit isn't at least a minute.
  | bad_limit
  // A free sign names permits. For "permit holders only", use a `no_parking` that they lift.
  | nothing_to_lift
  // `starts` or `ends` isn't from 0 to `max_time`, or the sign doesn't end after it starts.
  | bad_dates
  // `days` is 0, or it or `only_weeks` or `only_months` has a bit that means nothing.
  | bad_days
  // `start` or `end` is out of range, or they're equal. A whole day is from 0 to 1440.
  | bad_hours

pub fn find_flaw(sign: Sign) -> Flaw? {
  if sign.to <= sign.from { return :empty_extent }
  if sign.rule is :limit(minutes) and minutes < 1 { return :bad_limit }
  if sign.rule is :free and not sign.lifted_by.is_empty() { return :nothing_to_lift }
  if not are_dates(sign.schedule.starts, sign.schedule.ends) { return :bad_dates }
  if not sign.schedule.hours.all(has_real_days) { return :bad_days }
  if not sign.schedule.hours.all(has_real_times) { return :bad_hours }
  none
}

fn are_dates(starts: Int?, ends: Int?) -> Bool {
  first = Time.of(starts else 0) else return false
  last = ends else return true
  Time.of(last) is not none and first < last
}

fn has_real_days(hours: Hours) -> Bool {
  1 <= hours.days <= every_day and hours.only_weeks < 2 * last_week and hours.only_months < 1 << 12
}

fn has_real_times(hours: Hours) -> Bool {
  0 <= hours.start < 1440 and 0 <= hours.end <= 1440 and hours.start != hours.end
}
