// A slow model of a check, which walks a stay in small steps at every centimeter of a tiny curb. It
// shares only types with the library, and reads the clocks by the zone library.

import time
import zone
import /curb { Answer, Curb, Query }
import /rules/schedule { Hours, Schedule }
import /rules/sign { Pass, Sign }
import /rules/stretch { Stretch }
import /rules/visit { Stay }

fn is_chosen(hours: Hours, date: time.Date) -> Bool {
  same_weekdays = date.with_day(1).through(date).count(each => each.weekday() == date.weekday())
  is_last = date.plus_days(7)?.month != date.month
  has_bit(hours.days, date.weekday())
    and (hours.only_months == 0 or has_bit(hours.only_months, date.month))
    and (hours.only_weeks == 0
      or has_bit(hours.only_weeks, same_weekdays)
      or (is_last and has_bit(hours.only_weeks, 6)))
}

fn has_bit(bits: Int, nth: Int) -> Bool { bits / 2.pow(nth - 1) % 2 == 1 }

fn is_up(schedule: Schedule, clocks: zone.Zone, now: Int) -> Bool {
  if not (schedule.starts else now) <= now < (schedule.ends else now + 1) { return false }

  wall = clocks.to_local(Moment.from_seconds(now))
  minute = wall.time.hour * 60 + wall.time.minute
  yesterday = wall.date.plus_days(-1) else panic("no such day")
  schedule.hours.is_empty() or schedule.hours.any(hours => {
    end = if hours.end < hours.start { hours.end + 1440 } else { hours.end }
    (hours.start <= minute < end and is_chosen(hours, wall.date))
      or (minute + 1440 < end and is_chosen(hours, yesterday))
  })
}

fn seconds_allowed(sign: Sign) -> Int {
  match sign.rule {
    :no_parking => 0
    :limit(minutes) => Int(minutes) * 60
    :free => Int.max_value()
  }
}

// A part of a stay, which signs are posted during it, and which permits are good.
data Step { start: Int, seconds: Int, is_posted: List<Bool>, permits: List<Int> }

// Cuts a stay at each multiple of `grain` seconds, where a sign goes up or comes down, and where a
// pass runs out. The signs' hours and the changes of the clocks have to fall on those multiples.
fn steps_of(
  signs: [Sign],
  clocks: zone.Zone,
  query: Query,
  passes: [Pass],
  grain: Int,
) -> List<Step> {
  var cuts: List<Int> = [query.arrival, query.horizon]
  for now in query.arrival.round_up(grain)..query.horizon by grain { cuts.push(now) }
  cuts.extend(signs.filter_map(sign => sign.schedule.starts))
  cuts.extend(signs.filter_map(sign => sign.schedule.ends))
  cuts.extend(passes.map(pass => pass.runs_out))
  cuts.retain(now => query.arrival <= now <= query.horizon)
  cuts.sort()
  cuts.dedup()

  List.filled_by(cuts.size - 1, i => Step {
    start: cuts[i],
    seconds: cuts[i + 1] - cuts[i],
    is_posted: signs.map(sign => is_up(sign.schedule, clocks, cuts[i])),
    permits: query.permits
      + passes.filter(pass => cuts[i] < pass.runs_out).map(pass => pass.permit),
  })
}

// Returns the first illegal second at a point for each sign that's broken in the first bad step.
fn offenses_at(signs: [Sign], steps: [Step], point: Int) -> List<Stay> {
  var counted = List.filled(signs.size, 0), offenses = List<Stay>()
  for step in steps {
    up = List.filled_by(signs.size, i => signs[i].from <= point < signs[i].to and step.is_posted[i])
    for i, sign in signs {
      if not up[i] { continue }

      var is_in_force = true
      for j, other in signs {
        is_above = up[j] and other.precedence > sign.precedence
        if is_above and seconds_allowed(other) > seconds_allowed(sign) { is_in_force = false }
      }

      if not is_in_force { continue }

      // The count runs while a sign is lifted, so there's no fresh allowance afterward.
      counted[i] += step.seconds
      if step.permits.any(permit => sign.lifted_by.has(permit)) { continue }

      excess = min(counted[i] - seconds_allowed(sign), step.seconds)
      if excess > 0 {
        offenses.push(Stay { departure: step.start + step.seconds - excess, sign: i })
      }
    }

    if not offenses.is_empty() { break }
  }

  offenses
}

fn first_of(offenses: [List<Stay>], signs: [Sign], horizon: Int) -> Stay {
  first = offenses.flat_map(each => each).min_by(stay => {
    index = stay.sign else panic("an offense has a sign")
    (stay.departure, -signs[index].precedence, index)
  })

  first else Stay { departure: horizon, sign: none }
}

pub fn model(
  curb: Curb,
  clocks: zone.Zone,
  query: Query,
  grain: Int,
  passes: [Pass] = [],
) -> Answer {
  steps = steps_of(curb.signs, clocks, query, passes, grain)
  offenses = List.filled_by(curb.length, point => offenses_at(curb.signs, steps, point))
  stay =
    first_of(offenses[query.position..query.position + query.length], curb.signs, query.horizon)
  is_better =
    offenses.map(each => first_of([each], curb.signs, query.horizon).departure > stay.departure)

  var options = List<Stretch>()
  for position in 0..=curb.length - query.length {
    there = first_of(offenses[position..position + query.length], curb.signs, query.horizon)
    if there.departure <= stay.departure { continue }

    var from = position, to = position
    while is_better.get(from - 1) == true { from -= 1 }
    while is_better.get(to) == true { to += 1 }
    options.push(Stretch { from, to, position, stay: there })
  }

  longer = options.min_by(each => ((each.position - query.position).abs(), -each.stay.departure))
  Answer { stay, longer }
}
