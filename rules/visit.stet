// How long a vehicle may stay on a part of the curb, under all of its signs.

must only panic explicitly

import ./clock { Time, TimeZone, max_time }
import ./law
import ./sign { Pass, Sign }

const seconds_per_week = 7 * 86_400

// All that decides a stay, apart from where the vehicle stands.
pub data Visit {
  signs: [Sign],
  zone: read TimeZone,
  permits: [Int],
  passes: [Pass] = [],
  arrival: Time,
}

pub data Stay {
  // The latest Unix time at which the vehicle may leave. It's the arrival if it may not park at
  // all.
  departure: Time,
  // The index of the sign that forces that. If there's none, the departure is just the horizon.
  sign: Size?,
}

// A sign that's always set aside has to be followed day by day, as far as it's asked to be. So a
// visit looks a week ahead, and further only while no sign ends the stay. This gives the seconds to
// look ahead after a look of `span`, which is 0 at first.
//
// Each look starts again from the arrival. With sixteen, the earlier looks add only a fifteenth to
// a whole one, where doubling would add as much again. A larger factor would save little more, and
// would look further past the end of a short stay.
fn next_span(span: Int) -> Int {
  proved require 0 <= span <= max_time

  max(seconds_per_week, 16 * span)
}

// Returns the stay of a vehicle that reaches from `from` up to `to`.
pub fn Visit.stay(self, from: Int, to: Int, horizon: Time) -> Stay {
  proved require @arrival <= horizon, every sign in @signs { law.is_sound(sign) }
  claim @arrival <= result.departure <= horizon
  claim law.is_legal(self, from, to, result.departure)
  claim law.is_forced(self, from, to, result, horizon)
  claim law.names_the_first(self, from, to, result)

  var span = next_span(0)
  loop {
    decreases horizon - @arrival - span

    until = min(@arrival + span, horizon)
    stay = @stay_until(from, to, until)
    if stay.sign is not none or until == horizon { return stay }
    span = next_span(span)
  }
}

// Returns the same as `stay`, but may follow a sign all the way to the horizon.
fn Visit.stay_until(self, from: Int, to: Int, horizon: Time) -> Stay {
  proved require @arrival <= horizon, every sign in @signs { law.is_sound(sign) }
  claim @arrival <= result.departure <= horizon
  claim law.is_legal(self, from, to, result.departure)
  claim law.is_forced(self, from, to, result, horizon)
  claim law.names_the_first(self, from, to, result)

  var stay = Stay { departure: horizon, sign: none }, point = from
  while point < to {
    invariant from <= point
      and (point <= to or point == from)
      and @arrival <= stay.departure <= horizon

    // The part of the vehicle that's been looked at is legal, and stays so as the stay gets
    // shorter.
    invariant law.is_legal(self, from, point, stay.departure)

    // No sign over that part should be named in place of this one.
    invariant law.names_the_first(self, from, point, stay)

    spec before = stay
    stay = @shorten(stay, point, horizon)
    edge = @next_edge(point, to)
    prove every done in from..point { law.is_legal_at(self, done, stay.departure) } by {
      law.leaving_early_is_legal(self, done, stay.departure, before.departure)
    }

    prove every done in from..point { law.names_the_first_at(self, done, stay) } by {
      if stay.departure < before.departure {
        law.leaving_early_is_legal(self, done, stay.departure + 1, before.departure)
      }
    }

    proof law.same_between_edges(self, point, edge, stay.departure)
    proof law.same_between_edges(self, point, edge, min(stay.departure + 1, horizon))
    point = edge
  }

  stay
}

// Whether a vehicle may stand over a point until `departure`.
pub fn Visit.allows(self, point: Int, departure: Time) -> Bool {
  proved require @arrival <= departure, every sign in @signs { law.is_sound(sign) }
  claim result == law.is_legal_at(self, point, departure)

  neighbors = @live_signs_at(point)
  proof law.ended_signs_play_no_part(self, point, neighbors)
  var span = next_span(0)
  loop {
    decreases departure - @arrival - span

    until = min(@arrival + span, departure)
    proof law.leaving_early_is_legal(self, point, until, departure)
    if @is_sent_away(neighbors, until) { return false }
    if until == departure { return true }

    // Before a long look, this tries just the end of the stay, where a far date shows without the
    // days before it being followed. A vehicle that couldn't stay even if it came that late can't
    // stay from the arrival.
    if next_span(span) <= departure - @arrival {
      late = Visit { ..self, arrival: departure - span }
      proof law.arriving_late_is_legal(self, point, late.arrival, departure)
      proof law.ended_signs_play_no_part(late, point, neighbors)
      if late.is_sent_away(neighbors, departure) { return false }
    }

    span = next_span(span)
  }
}

// Whether any of the signs at a point makes the vehicle leave before `departure`.
fn Visit.is_sent_away(self, neighbors: [Sign], departure: Time) -> Bool {
  proved require @arrival <= departure, every sign in neighbors { law.is_sound(sign) }
  claim result == any sign in neighbors { law.offends(self, sign, neighbors, departure) }

  neighbors.any(sign => @deadline(sign, neighbors, departure) < departure)
}

fn Visit.live_signs_at(self, point: Int) -> List<Sign> {
  @signs.filter(sign => sign.covers(point) and sign.is_live(@arrival))
}

// Returns the next point at which the live signs change, or `end` if there's none before that.
pub fn Visit.next_edge(self, point: Int, end: Int) -> Int {
  claim result <= end and (point < result or result == end)
  claim every sign in @signs {
    law.has_ended(sign, @arrival)
      or (not point < sign.from < result and not point < sign.to < result)
  }

  var edge = end
  for sign in @signs {
    if not sign.is_live(@arrival) { continue }
    if point < sign.from < edge { edge = sign.from }
    if point < sign.to < edge { edge = sign.to }
  }

  edge
}

// Returns what's left of a stay once it also obeys the signs at a point.
fn Visit.shorten(self, so_far: Stay, point: Int, horizon: Time) -> Stay {
  proved require @arrival <= so_far.departure <= horizon,
    every sign in @signs { law.is_sound(sign) }
  proved require (so_far.sign is none) == (so_far.departure == horizon)
  require so_far.sign is not some(named) or named < @signs.size
  claim @arrival <= result.departure <= so_far.departure
  claim law.is_legal_at(self, point, result.departure)
  claim law.names_the_first_at(self, point, result)
  claim if result.departure == so_far.departure and so_far.sign is some(earlier) {
    result.sign is some(named) and law.comes_first(@signs, named, earlier)
  }

  claim result == so_far
    or (result.sign is some(named)
      and named < @signs.size
      and result.departure < horizon
      and law.breaks(self, @signs[named], point, result.departure + 1))

  neighbors = @live_signs_at(point)
  proof law.ended_signs_play_no_part(self, point, neighbors)
  var stay = so_far
  for index, sign in @signs {
    invariant @arrival <= stay.departure <= so_far.departure
    invariant every done in @signs[..index] { not law.breaks(self, done, point, stay.departure) }
    invariant (stay.sign is none) == (stay.departure == horizon)
    invariant if stay.sign is some(named) {
      every done in 0..index {
        if law.breaks(self, @signs[done], point, stay.departure + 1) {
          law.comes_first(@signs, named, done)
        }
      }
    }

    if not (sign.covers(point) and sign.is_live(@arrival)) { continue }

    // This looks a second past the departure, to see a sign that ends the stay at the same time.
    far_enough = min(horizon, stay.departure + 1)
    deadline = @deadline(sign, neighbors, far_enough)
    proof law.leaving_early_is_legal(
      self,
      point,
      min(deadline, stay.departure),
      max(deadline, stay.departure),
    )
    if deadline == far_enough { continue }
    if deadline == stay.departure and stay.sign is some(named) and @outranks(named, index) {
      continue
    }

    proof law.leaving_early_is_legal(self, point, min(deadline + 1, stay.departure), stay.departure)
    stay = Stay { departure: deadline, sign: index }
  }

  stay
}

// Returns when a sign makes the vehicle leave a point, or `horizon` if it doesn't before then.
fn Visit.deadline(self, sign: Sign, neighbors: [Sign], horizon: Time) -> Time {
  proved require law.is_sound(sign), every other in neighbors { law.is_sound(other) }
  proved require @arrival <= horizon
  claim @arrival <= result <= horizon
  claim not law.offends(self, sign, neighbors, result)
  claim if result < horizon { law.offends(self, sign, neighbors, result + 1) }

  lifted_until = @lifted_until(sign)
  if lifted_until >= horizon { return horizon }

  // This comes first, so that a sign that's always set aside isn't followed while it's lifted.
  var earliest = @arrival
  if lifted_until > @arrival {
    earliest = sign.next_in_force(neighbors, @zone, lifted_until, horizon)
    if earliest == horizon { return horizon }
  }

  // A limit counts from the arrival, so a pass neither cuts it short nor buys a fresh allowance.
  max(earliest, sign.deadline(neighbors, @zone, @arrival, horizon))
}

// Returns when the last of the permits that lift a sign runs out, or 0 if none does lift it.
pub fn Visit.lifted_until(self, sign: Sign) -> Int {
  claim result >= 0
  claim every now in 0..max_time { law.is_lifted(self, sign, now) == (now < result) }

  if sign.names_any(@permits) { return max_time }
  var until = 0
  for pass in @passes {
    if sign.lifted_by.has(pass.permit) { until = max(until, pass.runs_out) }
  }

  until
}

fn Visit.outranks(self, a: Size, b: Size) -> Bool {
  require a < @signs.size, b < @signs.size

  if @signs[a].precedence == @signs[b].precedence { return a < b }
  @signs[a].precedence > @signs[b].precedence
}
