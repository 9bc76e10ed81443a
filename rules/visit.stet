// How long a vehicle may stay on a part of the curb, under all of its signs.

must only panic explicitly

import ./clock { Time, TimeZone }
import ./sign { Sign }

// All that decides a stay, apart from where the vehicle stands.
pub data Visit { signs: [Sign], zone: read TimeZone, permits: [Int], arrival: Time }

pub data Stay {
  // The latest Unix time at which the vehicle may leave. It's the arrival if it may not park at
  // all.
  departure: Time,
  // The index of the sign that forces that. If there's none, the departure is just the horizon.
  sign: Size?,
}

// Returns the stay of a vehicle that reaches from `from` up to `to`.
pub fn Visit.stay(self, from: Int, to: Int, horizon: Time) -> Stay {
  var stay = Stay { departure: horizon, sign: none }, point = from
  while point < to {
    stay = @shorten(stay, point, horizon)
    point = @next_edge(point, to)
  }

  stay
}

// Returns the next point at which a sign begins or ends, or `end` if there's none before that.
pub fn Visit.next_edge(self, point: Int, end: Int) -> Int {
  var edge = end
  for sign in @signs {
    if point < sign.from < edge { edge = sign.from }
    if point < sign.to < edge { edge = sign.to }
  }

  edge
}

// Returns what's left of a stay once it also obeys the signs at a point.
fn Visit.shorten(self, so_far: Stay, point: Int, horizon: Time) -> Stay {
  neighbors = @signs.filter(sign => sign.covers(point))
  var stay = so_far
  for index, sign in @signs {
    if not sign.covers(point) or sign.is_lifted(@permits) { continue }

    // This looks a second past the departure, to see a sign that ends the stay at the same time.
    far_enough = min(horizon, stay.departure + 1)
    deadline = sign.deadline(neighbors, @zone, @arrival, far_enough)
    if deadline == far_enough { continue }
    if deadline == stay.departure and stay.sign is some(named) and @outranks(named, index) {
      continue
    }

    stay = Stay { departure: deadline, sign: index }
  }

  stay
}

fn Visit.outranks(self, a: Size, b: Size) -> Bool {
  if @signs[a].precedence == @signs[b].precedence { return a < b }
  @signs[a].precedence > @signs[b].precedence
}
