// Says what's legal, one second and one point of the curb at a time. This is what the claims mean,
// and none of it is built. It calls none of the code, so a slip there can't change it too.

import ./calendar
import ./clock { Time, TimeZone, max_time }
import ./obstacle { Search, Space }
import ./sign { Pass, Sign }
import ./stretch { Stretch }
import ./visit { Stay, Visit }

pub spec fn is_posted(sign: Sign, zone: TimeZone, now: Time) -> Bool {
  calendar.is_posted(sign.schedule, now, zone.offset_at(now))
}

pub spec fn allows_longer(a: Sign, b: Sign) -> Bool {
  match b.rule {
    :no_parking => a.rule is not :no_parking
    :limit(shorter) => a.rule is :free or (a.rule is :limit(minutes) and minutes > shorter)
    :free => false
  }
}

// `neighbors` are the signs that cover the point in question.
pub spec fn is_in_force(sign: Sign, neighbors: [Sign], zone: TimeZone, now: Time) -> Bool {
  is_posted(sign, zone, now) and not any other in neighbors {
    other.precedence > sign.precedence
      and allows_longer(other, sign)
      and is_posted(other, zone, now)
  }
}

// Counts the seconds of a stay during which a sign is in force.
pub spec fn counted(
  sign: Sign,
  neighbors: [Sign],
  zone: TimeZone,
  arrival: Time,
  departure: Time,
) -> Int {
  claim 0 <= result <= max(0, departure - arrival)

  if departure <= arrival { return 0 }
  counted(sign, neighbors, zone, arrival, departure - 1)
    + Int(is_in_force(sign, neighbors, zone, departure - 1))
}

pub spec fn obeys(
  sign: Sign,
  neighbors: [Sign],
  zone: TimeZone,
  arrival: Time,
  departure: Time,
) -> Bool {
  match sign.rule {
    :no_parking => counted(sign, neighbors, zone, arrival, departure) == 0
    :limit(minutes) => counted(sign, neighbors, zone, arrival, departure) <= minutes * 60
    :free => true
  }
}

pub spec fn signs_at(signs: [Sign], point: Int) -> [Sign] {
  signs.filter(sign => sign.from <= point < sign.to)
}

pub spec fn is_lifted(visit: Visit, sign: Sign, now: Int) -> Bool {
  (any permit in visit.permits { sign.lifted_by.has(permit) })
    or any pass in visit.passes { sign.lifted_by.has(pass.permit) and now < pass.runs_out }
}

// The stay is more than the sign allows, counted from the arrival whatever the permits. And for
// some second of it, the sign is in force and no permit lifts it.
pub spec fn offends(visit: Visit, sign: Sign, neighbors: [Sign], departure: Time) -> Bool {
  not obeys(sign, neighbors, visit.zone, visit.arrival, departure)
    and any now in visit.arrival..departure {
      is_in_force(sign, neighbors, visit.zone, now) and not is_lifted(visit, sign, now)
    }
}

pub spec fn breaks(visit: Visit, sign: Sign, point: Int, departure: Time) -> Bool {
  sign.from <= point < sign.to and offends(visit, sign, signs_at(visit.signs, point), departure)
}

pub spec fn is_legal_at(visit: Visit, point: Int, departure: Time) -> Bool {
  every sign in visit.signs { not breaks(visit, sign, point, departure) }
}

pub spec fn is_legal(visit: Visit, from: Int, to: Int, departure: Time) -> Bool {
  every point in from..to { is_legal_at(visit, point, departure) }
}

// The stay lasts to the horizon, or else one more second would break the sign that it names.
pub spec fn is_forced(visit: Visit, from: Int, to: Int, stay: Stay, horizon: Time) -> Bool {
  index = stay.sign else return stay.departure == horizon
  stay.departure < horizon
    and index < visit.signs.size
    and any point in from..to { breaks(visit, visit.signs[index], point, stay.departure + 1) }
}

// The sign at index `a` is the one to name, if it ends a stay together with the one at `b`.
pub spec fn comes_first(signs: [Sign], a: Int, b: Int) -> Bool {
  0 <= a < signs.size
    and 0 <= b < signs.size
    and (signs[a].precedence > signs[b].precedence
      or (signs[a].precedence == signs[b].precedence and a <= b))
}

// Of the signs that one more second would break at this point, none comes before the one that's
// named.
pub spec fn names_the_first_at(visit: Visit, point: Int, stay: Stay) -> Bool {
  named = stay.sign else return true
  stay.departure < max_time and every index, sign in visit.signs {
    if breaks(visit, sign, point, stay.departure + 1) { comes_first(visit.signs, named, index) }
  }
}

pub spec fn names_the_first(visit: Visit, from: Int, to: Int, stay: Stay) -> Bool {
  every point in from..to { names_the_first_at(visit, point, stay) }
}

// The stretch's stay is the right one for its position.
pub spec fn is_the_stay_at(visit: Visit, stretch: Stretch, length: Int, horizon: Time) -> Bool {
  Stretch { position, stay, .. } = stretch
  stay.departure <= horizon
    and is_legal(visit, position, position + length, stay.departure)
    and is_forced(visit, position, position + length, stay, horizon)
    and names_the_first(visit, position, position + length, stay)
}

// The stretch is on the curb, and is all of a run that's legal until `wanted`. A vehicle fits at
// its position, and the stay that it gives is the right one for that position.
pub spec fn is_offer(
  visit: Visit,
  stretch: Stretch,
  length: Int,
  curb_length: Int,
  wanted: Time,
  horizon: Time,
) -> Bool {
  Stretch { from, to, position, stay } = stretch
  0 <= from <= position
    and position + length <= to <= curb_length
    and is_legal(visit, from, to, wanted)
    and (from == 0 or not is_legal_at(visit, from - 1, wanted))
    and (to == curb_length or not is_legal_at(visit, to, wanted))
    and wanted <= stay.departure
    and is_the_stay_at(visit, stretch, length, horizon)
}

// The stretch takes no longer a move from `asked` than `other` does.
pub spec fn is_as_near(offer: Stretch?, asked: Int, other: Int) -> Bool {
  offer is some(stretch) and (stretch.position - asked).abs() <= (other - asked).abs()
}

// If `other` takes the same move from `asked` as the stretch does, it allows no longer, and if it's
// nearer the curb's start, it allows less.
pub spec fn wins_a_tie(
  visit: Visit,
  stretch: Stretch,
  length: Int,
  asked: Int,
  other: Int,
  horizon: Time,
) -> Bool {
  if other == stretch.position or (stretch.position - asked).abs() != (other - asked).abs() {
    return true
  }

  to_win = stretch.stay.departure + Int(other > stretch.position)
  to_win > horizon or not is_legal(visit, other, other + length, to_win)
}

// Any other sign is refused before a stay is worked out.
pub spec fn is_sound(sign: Sign) -> Bool {
  (if sign.rule is :limit(minutes) { minutes > 0 })
    and every hours in sign.schedule.hours { calendar.are_in_range(hours) }
}

pub spec fn is_sound_pass(pass: Pass) -> Bool { 0 <= pass.runs_out <= max_time }

// ---- Searches ----

pub spec fn is_taken(spaces: [Space], point: Int, now: Int) -> Bool {
  any space in spaces {
    space.from <= point < space.to and (if space.free_at is some(free_at) { now < free_at })
  }
}

// The point isn't taken at `start`, and a vehicle that arrives then may stay until `departure`.
pub spec fn is_open_until(search: Search, point: Int, start: Time, departure: Time) -> Bool {
  not is_taken(search.taken, point, start)
    and is_legal_at(Visit { ..search.visit, arrival: start }, point, departure)
}

// A vehicle may stand over this point for the whole need from `start`, which ends by the horizon.
pub spec fn is_open(search: Search, point: Int, start: Time) -> Bool {
  start + search.need <= search.horizon and is_open_until(search, point, start, start + search.need)
}

pub spec fn serves(search: Search, from: Int, to: Int, start: Time) -> Bool {
  every point in from..to { is_open(search, point, start) }
}

// A vehicle of this length is served somewhere from `from` up to `to`.
pub spec fn serves_somewhere(search: Search, from: Int, to: Int, length: Int, start: Time) -> Bool {
  any position in from..=to - length { serves(search, position, position + length, start) }
}

// The stretch is on the curb, and is all of a run that serves at `start`. A vehicle fits at its
// position, and the stay that it gives is the right one for that position and start.
pub spec fn is_served_stretch(
  search: Search,
  stretch: Stretch,
  length: Int,
  curb_length: Int,
  start: Time,
) -> Bool {
  Stretch { from, to, position, stay } = stretch
  0 <= from <= position
    and position + length <= to <= curb_length
    and serves(search, from, to, start)
    and (from == 0 or not is_open(search, from - 1, start))
    and (to == curb_length or not is_open(search, to, start))
    and start + search.need <= stay.departure
    and is_the_stay_at(Visit { ..search.visit, arrival: start }, stretch, length, search.horizon)
}

// If any position serves at `start`, there's an offer. None that serves is nearer to `asked`, or as
// near and deserves to win the tie.
pub spec fn is_nearest_served(
  search: Search,
  offer: Stretch?,
  asked: Int,
  length: Int,
  curb_length: Int,
  start: Time,
) -> Bool {
  visit = Visit { ..search.visit, arrival: start }
  every other in 0..=curb_length - length {
    if serves(search, other, other + length, start) {
      is_as_near(offer, asked, other)
        and offer is some(stretch)
        and wins_a_tie(visit, stretch, length, asked, other, search.horizon)
    }
  }
}

// Any other search is refused before it begins.
pub spec fn is_sound_search(search: Search) -> Bool {
  search.need > 0
    and (every sign in search.visit.signs { is_sound(sign) })
    and every space in search.taken { is_sound_space(space) }
}

pub spec fn is_sound_space(space: Space) -> Bool {
  space.from < space.to and if space.free_at is some(free_at) { 0 <= free_at <= max_time }
}

// ---- Lemmas ----

pub spec fn has_ended(sign: Sign, now: Int) -> Bool {
  sign.schedule.ends is some(ends) and ends <= now
}

// Each list has all of the other's signs, apart from those that have ended by `now`.
pub spec fn are_same_from(ours: [Sign], theirs: [Sign], now: Int) -> Bool {
  (every sign in ours { has_ended(sign, now) or theirs.has(sign) })
    and every sign in theirs { has_ended(sign, now) or ours.has(sign) }
}

pub proof fn count_over_phase(
  sign: Sign,
  neighbors: [Sign],
  zone: TimeZone,
  arrival: Time,
  start: Time,
  end: Time,
  is_on: Bool,
) {
  require arrival <= start <= end
  require every now: Time {
    if start <= now < end { is_in_force(sign, neighbors, zone, now) == is_on }
  }

  claim counted(sign, neighbors, zone, arrival, end)
    == counted(sign, neighbors, zone, arrival, start) + if is_on { end - start } else { 0 }

  if start < end {
    count_over_phase(sign, neighbors, zone, arrival, start, end - 1, is_on)
  }
}

// With no passes, a permit lifts the signs that name it for good, and all others have to be obeyed.
pub proof fn permits_last_for_good(visit: Visit, sign: Sign, point: Int, departure: Time) {
  require visit.passes.size == 0, is_sound(sign)

  spec neighbors = signs_at(visit.signs, point)
  claim breaks(visit, sign, point, departure)
    == (sign.from <= point < sign.to
      and (every permit in visit.permits { not sign.lifted_by.has(permit) })
      and not obeys(sign, neighbors, visit.zone, visit.arrival, departure))
}

pub proof fn leaving_early_is_legal(visit: Visit, point: Int, early: Time, late: Time) {
  require early <= late
  claim every sign in visit.signs {
    if breaks(visit, sign, point, early) { breaks(visit, sign, point, late) }
  }
}

// If a stay is legal, so is one that begins later and ends with it.
pub proof fn arriving_late_is_legal(visit: Visit, point: Int, late: Time, departure: Time) {
  require visit.arrival <= late
  claim every sign in visit.signs {
    if breaks(Visit { ..visit, arrival: late }, sign, point, departure) {
      breaks(visit, sign, point, departure)
    }
  }
}

// Neighbors that have ended by the arrival make no difference to a sign.
pub proof fn same_among(visit: Visit, sign: Sign, ours: [Sign], theirs: [Sign], departure: Time) {
  require are_same_from(ours, theirs, visit.arrival)
  claim offends(visit, sign, ours, departure) == offends(visit, sign, theirs, departure)

  counts_same_among(sign, ours, theirs, visit.zone, visit.arrival, departure)
}

proof fn counts_same_among(
  sign: Sign,
  ours: [Sign],
  theirs: [Sign],
  zone: TimeZone,
  arrival: Time,
  departure: Time,
) {
  require are_same_from(ours, theirs, arrival)
  claim counted(sign, ours, zone, arrival, departure)
    == counted(sign, theirs, zone, arrival, departure)

  if arrival < departure {
    counts_same_among(sign, ours, theirs, zone, arrival, departure - 1)
  }
}

// The law at a point comes down to the signs there that haven't ended by the arrival.
pub proof fn ended_signs_play_no_part(visit: Visit, point: Int, neighbors: [Sign]) {
  require are_same_from(neighbors, signs_at(visit.signs, point), visit.arrival)
  claim every sign in visit.signs {
    every departure: Time {
      breaks(visit, sign, point, departure)
        == (sign.from <= point < sign.to
          and not has_ended(sign, visit.arrival)
          and offends(visit, sign, neighbors, departure))
    }
  } by {
    same_among(visit, sign, neighbors, signs_at(visit.signs, point), departure)
  }
}

pub proof fn same_without_ended_signs(visit: Visit, signs: [Sign], point: Int, departure: Time) {
  require are_same_from(signs, visit.signs, visit.arrival)
  claim is_legal_at(Visit { ..visit, signs }, point, departure)
    == is_legal_at(visit, point, departure)

  ended_signs_play_no_part(visit, point, signs_at(signs, point))
}

// The law is the same from `start` up to `end` if only ended signs have an edge between them.
pub proof fn same_between_edges(visit: Visit, start: Int, end: Int, departure: Time) {
  require every sign in visit.signs {
    has_ended(sign, visit.arrival) or (not start < sign.from < end and not start < sign.to < end)
  }

  claim every point in start..end {
    is_legal_at(visit, point, departure) == is_legal_at(visit, start, departure)
      and every sign in visit.signs {
        breaks(visit, sign, point, departure) == breaks(visit, sign, start, departure)
      }
  } by {
    ended_signs_play_no_part(visit, point, signs_at(visit.signs, start))
  }
}

// A stay that's legal and forced is the longest: exactly the departures up to it are legal.
pub proof fn is_latest(
  visit: Visit,
  from: Int,
  to: Int,
  stay: Stay,
  horizon: Time,
  departure: Time,
) {
  require is_legal(visit, from, to, stay.departure), is_forced(visit, from, to, stay, horizon)
  require departure <= horizon
  claim is_legal(visit, from, to, departure) == (departure <= stay.departure)
}

// Comparing two stretches' departures settles a tie between them.
pub proof fn longer_wins_a_tie(
  visit: Visit,
  best: Stretch?,
  next: Stretch,
  length: Int,
  asked: Int,
  horizon: Time,
) {
  require is_the_stay_at(visit, next, length, horizon)
  require if best is some(found) {
    is_the_stay_at(visit, found, length, horizon) and found.position < next.position
  }

  claim if best is some(found) {
    if next.stay.departure > found.stay.departure {
      wins_a_tie(visit, next, length, asked, found.position, horizon)
    } else {
      wins_a_tie(visit, found, length, asked, next.position, horizon)
    }
  }

  if best is some(found) {
    is_latest(
      visit,
      found.position,
      found.position + length,
      found.stay,
      horizon,
      next.stay.departure,
    )
    is_latest(
      visit,
      next.position,
      next.position + length,
      next.stay,
      horizon,
      min(found.stay.departure + 1, horizon),
    )
  }
}
