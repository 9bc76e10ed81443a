// Finds the nearest place on the curb at which a vehicle may stay longer.

must only panic explicitly

import ./clock { Time }
import ./law
import ./visit { Stay, Visit }

pub data Stretch {
  // The vehicle may stay longer, or for a search's need, anywhere from here up to `to`, and the
  // stretch reaches no further.
  from: Int,
  to: Int,
  // The position in the stretch that's nearest to the one that was asked about.
  position: Int,
  // The stay at that position. Elsewhere in the stretch it may end sooner or later.
  stay: Stay,
}

// Where a vehicle stands, on a curb that begins at 0.
pub data Spot { position: Int, length: Int, curb_length: Int }
  where 0 <= position and 0 < length <= curb_length and position <= curb_length - length

// A stretch whose stay hasn't been worked out. That can take far longer than finding the stretch
// does, so it's only done for the one that's offered, and to break a tie.
pub data Place { from: Int, to: Int, position: Int }

// Returns the nearest stretch in which the vehicle fits and may stay until at least `wanted`.
pub fn nearest_stretch(visit: Visit, spot: Spot, wanted: Time, horizon: Time) -> Stretch? {
  proved require visit.arrival <= wanted <= horizon,
    every sign in visit.signs { law.is_sound(sign) }
  claim if result is some(found) {
    law.is_offer(visit, found, spot.length, spot.curb_length, wanted, horizon)
  }

  claim every other in 0..=spot.curb_length - spot.length {
    if law.is_legal(visit, other, other + spot.length, wanted) {
      law.is_as_near(result, spot.position, other)
        and result is some(found)
        and law.wins_a_tie(visit, found, spot.length, spot.position, other, horizon)
    }
  }

  var best: Place? = none, from = 0
  while from < spot.curb_length {
    invariant from == 0 or from == spot.curb_length or not law.is_legal_at(visit, from - 1, wanted)

    // No position that's been passed is both legal and nearer than the best so far.
    invariant every other in 0..=spot.curb_length - spot.length {
      if other < from and law.is_legal(visit, other, other + spot.length, wanted) {
        best is some(found)
          and (found.position - spot.position).abs() <= (other - spot.position).abs()
      }
    }

    // Nor does one that's as near deserve to win the tie.
    invariant if best is some(found) {
      stretch = found.with_stay(visit, spot.length, horizon)
      found.position < from
        and law.is_offer(visit, stretch, spot.length, spot.curb_length, wanted, horizon)
        and every other in 0..=spot.curb_length - spot.length {
          if other < from and law.is_legal(visit, other, other + spot.length, wanted) {
            law.wins_a_tie(visit, stretch, spot.length, spot.position, other, horizon)
          }
        }
    }

    if best is some(found) and from - spot.position > spot.distance_to(found.position) { break }

    to = first_blocked(visit, from, spot.curb_length, wanted)
    if to - from >= spot.length {
      position = spot.position.clamp(from, to - spot.length)
      place = Place { from, to, position }
      spec next = place.with_stay(visit, spot.length, horizon)
      proof law.is_latest(visit, position, position + spot.length, next.stay, horizon, wanted)
      spec so_far = best.map(found => found.with_stay(visit, spot.length, horizon))
      proof law.longer_wins_a_tie(visit, so_far, next, spot.length, spot.position, horizon)
      if best is not some(found) or spot.prefers(place, found, visit, horizon) { best = place }
    }

    from = visit.next_edge(to, spot.curb_length)
    proof law.same_between_edges(visit, to, from, wanted)
  }

  (try best).with_stay(visit, spot.length, horizon)
}

pub fn Place.with_stay(self, visit: Visit, length: Int, horizon: Time) -> Stretch {
  proved require visit.arrival <= horizon, every sign in visit.signs { law.is_sound(sign) }
  proved require length > 0, @position + length <= @to

  stay = visit.stay(@position, @position + length, horizon)
  Stretch { from: @from, to: @to, position: @position, stay }
}

// Returns the first point from `from` on that has to be left before `wanted`, or else `end`.
fn first_blocked(visit: Visit, from: Int, end: Int, wanted: Time) -> Int {
  proved require visit.arrival <= wanted, every sign in visit.signs { law.is_sound(sign) }
  proved require from <= end
  claim from <= result <= end and law.is_legal(visit, from, result, wanted)
  claim result == end or not law.is_legal_at(visit, result, wanted)

  var point = from
  while point < end and visit.allows(point, wanted) {
    edge = visit.next_edge(point, end)
    proof law.same_between_edges(visit, point, edge, wanted)
    point = edge
  }

  point
}

fn Spot.distance_to(self, position: Int) -> Int {
  require position >= 0

  (position - @position).abs()
}

pub fn Spot.prefers(self, a: Place, b: Place, visit: Visit, horizon: Time) -> Bool {
  proved require visit.arrival <= horizon, every sign in visit.signs { law.is_sound(sign) }
  proved require 0 <= a.position <= a.to - @length, 0 <= b.position <= b.to - @length

  if @distance_to(a.position) == @distance_to(b.position) {
    return a.with_stay(visit, @length, horizon).stay.departure
      > b.with_stay(visit, @length, horizon).stay.departure
  }

  @distance_to(a.position) < @distance_to(b.position)
}
