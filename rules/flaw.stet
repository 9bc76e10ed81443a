// Finds mistakes in a city's signs. Most would make a sign apply to nobody, and so cost a driver a
// ticket.

must only panic explicitly

import ./calendar
import ./clock { Time, max_time }
import ./schedule { Hours, Schedule, every_day, last_week }
import ./sign { Sign }

pub type Flaw =
  // `to` isn't past `from`.
  | empty_extent
  // The limit isn't at least a minute.
  | bad_limit
  // A free sign names permits. For "permit holders only", use a `no_parking` that they lift.
  | nothing_to_lift
  // `starts` or `ends` isn't from 0 to `max_time`, or the sign doesn't end after it starts. With no
  // `starts`, it starts at 0.
  | bad_dates
  // `days` is 0, or it or `only_weeks` or `only_months` has a bit that means nothing.
  | bad_days
  // `start` or `end` is out of range, or they're equal. A whole day is from 0 to 1440.
  | bad_hours

// Says what each flaw means. It shares no helper with `find_flaw`, which is proved against it.
pub spec fn has_flaw(sign: Sign, flaw: Flaw) -> Bool {
  Schedule { hours: lines, starts, ends } = sign.schedule
  match flaw {
    :empty_extent => sign.to <= sign.from
    :bad_limit => sign.rule is :limit(minutes) and minutes <= 0
    :nothing_to_lift => sign.rule is :free and sign.lifted_by.size > 0
    :bad_dates => (starts is some(first) and not 0 <= first <= max_time)
      or (ends is some(last) and not (starts else 0) < last <= max_time)
    :bad_days => any hours in lines {
      hours.days == 0
        or hours.days >= 1 << 7
        or hours.only_weeks >= 1 << 6
        or hours.only_months >= 1 << 12
    }
    :bad_hours => any hours in lines {
      not calendar.are_in_range(hours) or hours.start == hours.end
    }
  }
}

pub spec fn is_flawless(sign: Sign) -> Bool {
  every flaw: Flaw { not has_flaw(sign, flaw) }
}

// The sign has this flaw, and none that's listed before it.
pub spec fn is_first_flaw(sign: Sign, flaw: Flaw) -> Bool {
  has_flaw(sign, flaw) and every other: Flaw {
    if Int(other) < Int(flaw) { not has_flaw(sign, other) }
  }
}

pub fn find_flaw(sign: Sign) -> Flaw? {
  claim (result is none) == is_flawless(sign)
  claim if result is some(flaw) { is_first_flaw(sign, flaw) }

  if sign.to <= sign.from { return :empty_extent }
  if sign.rule is :limit(minutes) and minutes < 1 { return :bad_limit }
  if sign.rule is :free and not sign.lifted_by.is_empty() { return :nothing_to_lift }
  if not are_dates(sign.schedule.starts, sign.schedule.ends) { return :bad_dates }
  if not sign.schedule.hours.all(has_real_days) { return :bad_days }
  if not sign.schedule.hours.all(has_real_times) { return :bad_hours }
  none
}

fn are_dates(starts: Int?, ends: Int?) -> Bool {
  first = Time.of(starts else 0) else return false
  last = ends else return true
  Time.of(last) is not none and first < last
}

fn has_real_days(hours: Hours) -> Bool {
  1 <= hours.days <= every_day and hours.only_weeks < 2 * last_week and hours.only_months < 1 << 12
}

fn has_real_times(hours: Hours) -> Bool {
  0 <= hours.start < 1440 and 0 <= hours.end <= 1440 and hours.start != hours.end
}
