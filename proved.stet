// Harms that never come to a driver. The claims here are about the exported calls and the signs as
// they were given, so they'd catch a mistake in rules/law.stet, which only their proofs use.
// They do rely on rules/calendar.stet for when a sign is posted.

import ./curb { Curb, Query }
import ./rules/calendar
import ./rules/clock { Time, TimeZone, max_time }
import ./rules/contract { CheckCall, SearchCall }
import ./rules/law
import ./rules/obstacle { Space }
import ./rules/schedule { Schedule }
import ./rules/sign { Pass, Sign }
import ./rules/visit { Visit }

// The calls that take no passes answer as the others do when they're given none. So what follows
// holds of them too.
pub proof fn passes_are_optional(
  curb: Curb,
  zone: TimeZone,
  query: Query,
  minutes: Int,
  taken: [Space],
) {
  claim if curb.check(zone, query) returns answer {
    curb.check_with_passes(zone, query, []) == answer
  }

  claim if curb.search(zone, query, minutes, taken) returns offers {
    curb.search_with_passes(zone, query, minutes, taken, []) == offers
  }
}

// Showing more permits, or passes that last longer, never shortens a stay. Nor does leaving out a
// pass that has run out by the arrival.
pub proof fn a_permit_never_hurts(
  curb: Curb,
  zone: TimeZone,
  query: Query,
  passes: [Pass],
  more: [Int],
  more_passes: [Pass],
) {
  require every permit in query.permits { more.has(permit) }
  require every pass in more_passes { 0 <= pass.runs_out <= max_time }
  require every pass in passes {
    pass.runs_out <= query.arrival or more.has(pass.permit) or any other in more_passes {
      other.permit == pass.permit and other.runs_out >= pass.runs_out
    }
  }

  claim if curb.check_with_passes(zone, query, passes) returns without {
    curb.check_with_passes(zone, Query { ..query, permits: more }, more_passes).stay.departure
      >= without.stay.departure
  }

  if curb.check_with_passes(zone, query, passes) returns without {
    other = Query { ..query, permits: more }
    departure = without.stay.departure
    before = visit_of(curb, zone, query, passes)
    after = visit_of(curb, zone, other, more_passes)
    to = query.position + query.length

    // Whatever was lifted still is, so the same stay is still legal.
    prove every sign in curb.signs {
      every now in query.arrival..departure {
        if law.is_lifted(before, sign, now) { law.is_lifted(after, sign, now) }
      }
    }

    prove law.is_legal(after, query.position, to, departure)
    stay = curb.check_with_passes(zone, other, more_passes).stay
    law.is_latest(after, query.position, to, stay, query.horizon, departure)
  }
}

// Whatever other permits it has, no part of a vehicle is left for one second under a ban that names
// none of them, unless a sign that's above the ban, and isn't one itself, is posted at that point.
// A pass that names the ban is no help from the second that it runs out.
pub proof fn nobody_is_towed(
  curb: Curb,
  zone: TimeZone,
  query: Query,
  passes: [Pass],
  ban: Size,
  point: Int,
  now: Time,
) {
  require ban < curb.signs.size, curb.signs[ban].rule is :no_parking
  require every permit in query.permits { not curb.signs[ban].lifted_by.has(permit) }
  require every pass in passes {
    pass.runs_out <= now or not curb.signs[ban].lifted_by.has(pass.permit)
  }

  require query.position <= point < query.position + query.length, query.arrival <= now
  require is_up(curb.signs[ban], zone, point, now)
  require every other in curb.signs {
    other.precedence <= curb.signs[ban].precedence
      or other.rule is :no_parking
      or not is_up(other, zone, point, now)
  }

  claim if curb.check_with_passes(zone, query, passes) returns answer {
    answer.stay.departure <= now
  }

  if curb.check_with_passes(zone, query, passes) returns answer and now < answer.stay.departure {
    visit = visit_of(curb, zone, query, passes)
    law.leaving_early_is_legal(visit, point, now + 1, answer.stay.departure)
  }
}

// No part of a vehicle is left for longer than a limit that names none of its permits, if that's
// posted all the while and no sign is above it. Passes that name it put that off until they've run
// out, and no longer: `due` is any time by which both they and the limit have.
pub proof fn nobody_overstays(
  curb: Curb,
  zone: TimeZone,
  query: Query,
  passes: [Pass],
  limit: Size,
  minutes: i32,
  point: Int,
  due: Int,
) {
  require limit < curb.signs.size, curb.signs[limit].rule == :limit(minutes)
  require every permit in query.permits { not curb.signs[limit].lifted_by.has(permit) }
  require every pass in passes {
    pass.runs_out <= due or not curb.signs[limit].lifted_by.has(pass.permit)
  }

  require query.arrival + minutes * 60 <= due
  require query.position <= point < query.position + query.length
  require every now: Time {
    if query.arrival <= now <= due { is_up(curb.signs[limit], zone, point, now) }
  }

  require every other in curb.signs { other.precedence <= curb.signs[limit].precedence }
  claim if curb.check_with_passes(zone, query, passes) returns answer {
    answer.stay.departure <= due
  }

  end = due + 1
  if curb.check_with_passes(zone, query, passes) returns answer and end <= answer.stay.departure {
    neighbors = law.signs_at(curb.signs, point)
    law.count_over_phase(
      curb.signs[limit],
      neighbors,
      zone,
      query.arrival,
      query.arrival,
      end,
      true,
    )
  }
}

// A driver who moves to the stretch that's offered, and asks again, is given the stay that it
// promised.
pub proof fn nobody_moves_for_nothing(curb: Curb, zone: TimeZone, query: Query, passes: [Pass]) {
  claim if curb.check_with_passes(zone, query, passes) returns here
      and here.longer is some(stretch) {
    curb.check_with_passes(zone, Query { ..query, position: stretch.position }, passes).stay
        == stretch.stay
      and stretch.stay.departure > here.stay.departure
  }

  if curb.check_with_passes(zone, query, passes) returns here and here.longer is some(stretch) {
    visit = visit_of(curb, zone, query, passes)
    there = curb.check_with_passes(zone, Query { ..query, position: stretch.position }, passes).stay
    to = stretch.position + query.length
    law.is_latest(visit, stretch.position, to, there, query.horizon, stretch.stay.departure)
    law.is_latest(visit, stretch.position, to, stretch.stay, query.horizon, there.departure)
  }
}

// The sign that sends a driver away is posted at that time, and names none of their permits,
// apart from passes that have run out. If it's a limit, they've had at least that long.
pub proof fn nobody_is_hurried(curb: Curb, zone: TimeZone, query: Query, passes: [Pass]) {
  claim if curb.check_with_passes(zone, query, passes) returns answer
      and answer.stay.sign is some(index) {
    sign = curb.signs[index]
    departure = answer.stay.departure
    calendar.is_posted(sign.schedule, departure, zone.offset_at(departure))
      and (every permit in query.permits { not sign.lifted_by.has(permit) })
      and (every pass in passes {
        pass.runs_out <= departure or not sign.lifted_by.has(pass.permit)
      })
      and (if sign.rule is :limit(minutes) { departure - query.arrival >= minutes * 60 })
  }
}

// No part of an accepted sign is empty, which would cost a driver the ticket that it warns of. Its
// extent holds a point, its dates hold a second, and each line of its hours names a real weekday,
// week and month, and comes on when it says. The sign may still never apply, since that point can
// be off the curb, and its dates can miss its hours (README.md).
pub proof fn no_sign_is_blank(curb: Curb, index: Size) {
  require curb.problem() is none, index < curb.signs.size

  spec sign = curb.signs[index]
  spec dates = Schedule { ..sign.schedule, hours: [] }
  claim any point: Int { sign.from <= point < sign.to }
  claim any now: Time { calendar.is_posted(dates, now, 0) }
  claim every hours in sign.schedule.hours {
    (any weekday in 1..=7 { calendar.has_bit(hours.days, weekday) })
      and (hours.only_weeks == 0 or any week in 1..=6 { calendar.has_bit(hours.only_weeks, week) })
      and (hours.only_months == 0
        or any month in 1..=12 { calendar.has_bit(hours.only_months, month) })
  }

  claim every hours in sign.schedule.hours {
    every day: Int {
      if calendar.is_chosen(hours, day) { calendar.are_on(hours, day * 86_400 + hours.start * 60) }
    }
  }
}

// The clocks never change on a date that the city didn't give. Only a zone's file, which starts
// with "TZif", or what follows a comma in a TZ string, can hold a date.
pub proof fn no_date_is_guessed(definition: [u8], now: Time, later: Time) {
  require not definition.starts_with("TZif"), not definition.has(',')
  claim if TimeZone.new(definition) returns zone { zone.offset_at(now) == zone.offset_at(later) }
}

// A driver who parks where and when a search offers finds the space free. If they then ask `check`,
// they're given the stay that was promised, which holds all of their need.
pub proof fn every_offer_is_kept(
  curb: Curb,
  zone: TimeZone,
  query: Query,
  minutes: Int,
  taken: [Space],
  passes: [Pass],
) {
  claim if curb.search_with_passes(zone, query, minutes, taken, passes) returns offers
      and offers.soonest is some(soonest) {
    there = Query { ..query, position: soonest.stretch.position, arrival: soonest.start }
    query.arrival <= soonest.start
      and can_park(curb, zone, there, minutes, taken, passes)
      and curb.check_with_passes(zone, there, passes).stay == soonest.stretch.stay
  }

  claim if curb.search_with_passes(zone, query, minutes, taken, passes) returns offers
      and offers.here is some(here) {
    there = Query { ..query, arrival: here.start }
    query.arrival <= here.start
      and can_park(curb, zone, there, minutes, taken, passes)
      and curb.check_with_passes(zone, there, passes).stay == here.stay
  }

  if curb.search_with_passes(zone, query, minutes, taken, passes) returns offers {
    if offers.soonest is some(soonest) {
      serves_as_checked(
        curb, zone, query, minutes, taken, passes, soonest.stretch.position, soonest.start,
      )
    }

    if offers.here is some(here) {
      serves_as_checked(curb, zone, query, minutes, taken, passes, query.position, here.start)
    }
  }
}

// Wherever and whenever a driver could park for their need, a search offers them that start or an
// earlier one. If it's that start, they walk no further.
pub proof fn nobody_waits_or_walks_for_nothing(
  curb: Curb,
  zone: TimeZone,
  query: Query,
  minutes: Int,
  taken: [Space],
  passes: [Pass],
  position: Int,
  start: Time,
) {
  require query.arrival <= start
  require can_park(curb, zone, Query { ..query, position, arrival: start }, minutes, taken, passes)
  claim if curb.search_with_passes(zone, query, minutes, taken, passes) returns offers {
    offers.soonest is some(soonest)
      and soonest.start <= start
      and if soonest.start == start {
        (soonest.stretch.position - query.position).abs() <= (position - query.position).abs()
      }
  }

  claim if curb.search_with_passes(zone, query, minutes, taken, passes) returns offers
      and position == query.position {
    offers.here is some(here) and here.start <= start
  }

  if curb.search_with_passes(zone, query, minutes, taken, passes) returns _ {
    serves_as_checked(curb, zone, query, minutes, taken, passes, position, start)
  }
}

// At the query's position and arrival, the vehicle overlaps no space that's still taken, and
// `check` allows it the whole need.
spec fn can_park(
  curb: Curb,
  zone: TimeZone,
  query: Query,
  minutes: Int,
  taken: [Space],
  passes: [Pass],
) -> Bool {
  is_free = every space in taken {
    space.to <= query.position
      or query.position + query.length <= space.from
      or (space.free_at is some(free_at) and free_at <= query.arrival)
  }

  is_free
    and curb.check_with_passes(zone, query, passes) returns answer
    and answer.stay.departure >= query.arrival + minutes * 60
}

spec fn is_up(sign: Sign, zone: TimeZone, point: Int, now: Time) -> Bool {
  sign.from <= point < sign.to and calendar.is_posted(sign.schedule, now, zone.offset_at(now))
}

spec fn visit_of(curb: Curb, zone: TimeZone, query: Query, passes: [Pass]) -> Visit {
  require Time.of(query.arrival) is not none

  Visit { signs: curb.signs, zone, permits: query.permits, passes, arrival: query.arrival }
}

// ---- Lemmas ----

// The law's word for a position that serves means what a driver does.
proof fn serves_as_checked(
  curb: Curb,
  zone: TimeZone,
  query: Query,
  minutes: Int,
  taken: [Space],
  passes: [Pass],
  position: Int,
  start: Time,
) {
  spec call = SearchCall { check: CheckCall { curb, zone, query, passes }, minutes, taken }

  require call.is_sensible()
  require 0 <= position <= curb.length - query.length

  spec search = call.search()
  spec there = Query { ..query, position, arrival: start }
  claim law.serves(search, position, position + query.length, start)
    == can_park(curb, zone, there, minutes, taken, passes)

  to = position + query.length
  if start + search.need <= query.horizon {
    law.is_latest(
      visit_of(curb, zone, there, passes),
      position,
      to,
      curb.check_with_passes(zone, there, passes).stay,
      query.horizon,
      start + search.need,
    )
    prove every space in taken {
      if law.serves(search, position, to, start) and space.from < to {
        law.is_open(search, max(position, space.from), start) or space.to <= position
      }
    }
  }
}
