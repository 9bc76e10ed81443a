import ./clock { max_time }
import ./helpers { daily }
import ./schedule { Schedule }
import ./sign { Rule }

const ban = Sign { rule: :no_parking, from: -1, to: 0 }
const morning = daily(8, 10)

fn flaw_in_hours(hours: Hours) -> Flaw? {
  find_flaw(Sign { ..ban, schedule: Schedule { hours: [morning, hours] } })
}

fn flaw_in_dates(starts: Int?, ends: Int?) -> Flaw? {
  find_flaw(Sign { ..ban, schedule: Schedule { starts, ends } })
}

test "extents and rules" {
  expect find_flaw(Sign { ..ban, rule: each(Rule.no_parking, Rule.limit(1), Rule.free) }) is none
  expect find_flaw(Sign { ..ban, to: each(-1, -2) }) == :empty_extent
  expect find_flaw(Sign { ..ban, rule: :limit(each(0, -1)) }) == :bad_limit
  expect find_flaw(Sign { ..ban, rule: :free, lifted_by: [1] }) == :nothing_to_lift
}

test "dates" {
  expect flaw_in_dates(0, max_time) is none
  expect flaw_in_dates(5, none) is none and flaw_in_dates(none, 5) is none
  expect flaw_in_dates(5, each(4, 5, max_time + 1)) == :bad_dates
  expect flaw_in_dates(each(-1, 1_799_236_800_000), none) == :bad_dates
}

test "a sign that comes down at 0 is never posted, even with no start" {
  expect flaw_in_dates(none, 1) is none
  expect flaw_in_dates(none, each(0, -1)) == :bad_dates
}

test "days" {
  expect flaw_in_hours(Hours { ..morning, only_weeks: 63, only_months: 4095 }) is none
  expect flaw_in_hours(Hours { ..morning, days: each(0, 128) }) == :bad_days
  expect flaw_in_hours(Hours { ..morning, only_weeks: 64 }) == :bad_days
  expect flaw_in_hours(Hours { ..morning, only_months: 4096 }) == :bad_days
}

test "hours" {
  expect flaw_in_hours(each(daily(0, 24), daily(22, 6), daily(22, 0))) is none
  expect flaw_in_hours(each(daily(8, 8), daily(-1, 8), daily(24, 8), daily(8, 25), daily(8, -1)))
    == :bad_hours
}

test "hours may reach the ends of the day, and not a minute further" {
  expect flaw_in_hours(Hours { ..morning, start: each(0, 1439), end: each(1, 1440) }) is none
  expect flaw_in_hours(Hours { ..morning, start: each(-1, 1440) }) == :bad_hours
  expect flaw_in_hours(Hours { ..morning, end: each(-1, 1441) }) == :bad_hours
}

test "dates that miss all of a sign's hours aren't a flaw" {
  expect find_flaw(Sign { ..ban, schedule: Schedule { hours: [morning], ends: 3600 } }) is none
}
