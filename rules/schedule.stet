// Says when a sign is posted: between which dates, and at which hours of which days.

must only panic explicitly

import time
import zone { OffsetSeconds }
import ./calendar
import ./clock { Reading, Time, TimeZone, max_time }
import ./timeline { Span, Timeline }

// The bits of `Hours.days`.
export const monday: u8 = 1
export const tuesday: u8 = 2
export const wednesday: u8 = 4
export const thursday: u8 = 8
export const friday: u8 = 16
export const saturday: u8 = 32
export const sunday: u8 = 64
export const weekdays: u8 = 31
export const every_day: u8 = 127

// The bits of `Hours.only_weeks`. The second week is the 8th to the 14th, so it has the month's
// second Tuesday, and the last week is the month's last seven days.
export const first_week: u8 = 1
export const second_week: u8 = 2
export const third_week: u8 = 4
export const fourth_week: u8 = 8
export const fifth_week: u8 = 16
export const last_week: u8 = 32

const seconds_per_day = 86_400

// One line of a sign, such as "8 to 10 on the first and third Tuesday", by the city's clocks.
pub data Hours {
  // The days on which the hours start, such as `monday | thursday`.
  days: u8,
  // Minutes after midnight, from 0 to 1439.
  start: i32,
  // Minutes after midnight, from 0 to 1440. If it's less than `start`, it's on the next day.
  end: i32,
  // Weeks of the month, such as `first_week | third_week`, or 0 for all of them.
  only_weeks: u8 = 0,
  // A bit for each month, from 1 << 0 for January to 1 << 11 for December, or 0 for all of them.
  only_months: u16 = 0,
}

pub data Schedule {
  // The sign is posted during any of these. If there are none, it's posted around the clock.
  hours: [Hours] = [],
  // The Unix time at which a temporary sign goes up.
  starts: Int? = none,
  // The Unix time at which a temporary sign comes down.
  ends: Int? = none,
}

pub fn Schedule.has_ended(self, now: Time) -> Bool { @ends is some(ends) and now >= ends }

fn Schedule.is_in_dates(self, now: Time) -> Bool {
  (@starts else now) <= now and not @has_ended(now)
}

// `offset` is how far the city's clocks are ahead of UTC at that time.
pub fn Schedule.is_posted(self, now: Time, offset: OffsetSeconds) -> Bool {
  claim if every hours in @hours { calendar.are_in_range(hours) } {
    result == calendar.is_posted(self, now, offset)
  }

  if not @is_in_dates(now) { return false }
  @hours.is_empty() or @hours.any(hours => hours.include(now + offset))
}

// Returns a time before which `is_posted` stays as it is now, unless the clocks are changed.
pub fn Schedule.steady_until(self, now: Time, offset: OffsetSeconds) -> Int {
  claim now < result or now == max_time
  claim every later: Time {
    if now <= later < result { @is_posted(later, offset) == @is_posted(now, offset) }
  }

  if @starts is some(starts) and now < starts { return starts }
  var until = @ends else max_time
  if now >= until { return max_time }
  for hours in @hours {
    until = min(until, hours.steady_until(now + offset) - offset)
  }

  until
}

// Returns a time before which the sign stays posted, or not, as it is now. Outside its dates, a
// change of the clocks makes no difference.
pub inline fn Schedule.next_change(self, now: Time, clocks: Reading) -> Int {
  until = @steady_until(now, clocks.offset)
  min(until, if @is_in_dates(now) { clocks.until } else { max_time })
}

// Returns the seconds of a period during which the sign is posted.
pub fn Schedule.timeline(self, city: TimeZone, period: Span) -> Timeline {
  proved require every hours in @hours { calendar.are_in_range(hours) }
  claim every second: Time {
    result.has(second)
      == (period.from <= second < period.to
        and calendar.is_posted(self, second, city.offset_at(second)))
  }

  var posted = Timeline.new(), now = period.from
  while now < period.to {
    decreases period.to - now
    invariant period.from <= now and (now <= period.to or now == period.from)

    clocks = city.reading(now)
    until = min(@next_change(now, clocks), period.to)

    if @is_posted(now, clocks.offset) { posted.add(now, until) }
    now = until
  }

  posted
}

// What the city's clocks show, in seconds since they showed the start of 1970.
type LocalTime = Int where -10 * seconds_per_day <= it <= max_time + 10 * seconds_per_day

fn Hours.include(self, local: LocalTime) -> Bool {
  claim if calendar.are_in_range(self) { result == calendar.are_on(self, local) }

  day = local.floor_div(seconds_per_day)
  second = local.floor_mod(seconds_per_day)
  has_started = second >= Int(@start) * 60
  has_ended = second >= Int(@end) * 60
  if @start <= @end { return has_started and not has_ended and @start_on(day) }
  (has_started and @start_on(day)) or (not has_ended and @start_on(day - 1))
}

// Returns the next time at which the hours may start or end, or else the next midnight.
fn Hours.steady_until(self, local: LocalTime) -> Int {
  claim local < result <= local + seconds_per_day
  claim every later: LocalTime {
    if local <= later < result { @include(later) == @include(local) }
  }

  second = local.floor_mod(seconds_per_day)
  var next = seconds_per_day
  if second < Int(@start) * 60 { next = min(next, Int(@start) * 60) }
  if second < Int(@end) * 60 { next = min(next, Int(@end) * 60) }
  local - second + next
}

fn Hours.start_on(self, day: time.DayNumber) -> Bool {
  proved require day <= 2_932_896 - 7
  claim result == calendar.is_chosen(self, day)

  weekday = (day + 3).floor_mod(7)  // Day 0 was a Thursday.

  // The steps show that each mask tests the bit that the calendar names.
  proof time.date_round_trip_from_day(day)
  prove ((@days & (monday << weekday)) != 0) == calendar.has_bit(@days, weekday + 1) by {
    cases weekday
  }

  if (@days & (monday << weekday)) == 0 { return false }

  date = time.Date.from_day_number(day)
  var weeks = first_week << ((date.day - 1) / 7)
  if date.day + 7 > time.days_in_month(date.year, date.month) { weeks |= last_week }
  month = u16(1) << (date.month - 1)
  prove ((@only_months & month) != 0) == calendar.has_bit(@only_months, date.month)

  proof calendar.a_week_later(day)
  spec week = (date.day - 1) / 7 + 1
  prove ((@only_weeks & weeks) != 0)
    == (calendar.has_bit(@only_weeks, week)
      or (calendar.has_bit(@only_weeks, 6)
        and date.day + 7 > time.month_length(date.year, date.month)))

  (@only_weeks == 0 or (@only_weeks & weeks) != 0)
    and (@only_months == 0 or (@only_months & month) != 0)
}
