// Finds the nearest place on the curb at which a vehicle may stay longer.

must only panic explicitly

import ./clock { Time }
import ./visit { Stay, Visit }

pub data Stretch {
  // The vehicle may stay longer anywhere from here up to `to`, and the stretch reaches no further.
  from: Int,
  to: Int,
  // The position in the stretch that's nearest to the one that was asked about.
  position: Int,
  // The stay at that position. Elsewhere in the stretch it may end sooner or later.
  stay: Stay,
}

// Where a vehicle stands, on a curb that begins at 0.
pub data Spot { position: Int, length: Int, curb_length: Int }
  where 0 <= position and 0 < length <= curb_length and position <= curb_length - length

// Returns the nearest stretch in which the vehicle fits and may stay until at least `wanted`.
pub fn nearest_stretch(visit: Visit, spot: Spot, wanted: Time, horizon: Time) -> Stretch? {
  var best: Stretch? = none, from = 0
  while from < spot.curb_length {
    if best is some(found) and from - spot.position > spot.distance_to(found.position) { break }

    to = first_blocked(visit, from, spot.curb_length, wanted)
    if to - from >= spot.length {
      position = spot.position.clamp(from, to - spot.length)
      stay = visit.stay(position, position + spot.length, horizon)
      stretch = Stretch { from, to, position, stay }
      if best is not some(found) or spot.prefers(stretch, found) { best = stretch }
    }

    from = visit.next_edge(to, spot.curb_length)
  }

  best
}

// Returns the first point from `from` on that has to be left before `wanted`, or else `end`.
fn first_blocked(visit: Visit, from: Int, end: Int, wanted: Time) -> Int {
  var point = from
  while point < end and visit.stay(point, point + 1, wanted).departure == wanted {
    point = visit.next_edge(point, end)
  }

  point
}

fn Spot.distance_to(self, position: Int) -> Int { (position - @position).abs() }

fn Spot.prefers(self, a: Stretch, b: Stretch) -> Bool {
  if @distance_to(a.position) == @distance_to(b.position) {
    return a.stay.departure > b.stay.departure
  }

  @distance_to(a.position) < @distance_to(b.position)
}
