// Works out where and when a stay of a given length can't start.

must only panic explicitly

import ./clock { Time, max_time }
import ./sign { Sign }
import ./timeline { Seconds, Span, Timeline }
import ./visit { Visit }

// A part of the curb that's taken. No permit lifts it, and no sign sets it aside.
pub data Space {
  // It reaches from here up to `to`, in centimeters, and may reach past the curb's ends.
  from: Int,
  to: Int,
  // The Unix time from which it's free again. If there's none, it stays taken.
  free_at: Int? = none,
}

pub fn Space.is_valid(self) -> Bool { @from < @to and 0 <= (@free_at else 0) <= max_time }

// All that decides whether a stay can start. The visit's arrival is the first start that will do.
pub data Search { visit: Visit, need: Seconds, taken: [Space], horizon: Time }

pub fn Search.visit_from(self, start: Time) -> Visit { Visit { ..@visit, arrival: start } }

// A vehicle that overlaps the curb from `from` up to `to` can't start its stay during `starts`.
pub data Obstacle { from: Int, to: Int, starts: Span }

pub fn Obstacle.overlaps(self, from: Int, to: Int) -> Bool { @from < to and from < @to }

// Returns the obstacles from `from` up to `to`, as far as the signs that are posted during a period
// show them. A start whose stay would outlast the period may have others.
pub fn Search.obstacles(self, from: Int, to: Int, period: Span) -> List<Obstacle> {
  var obstacles = List<Obstacle>()
  for space in @taken {
    starts = Span { from: 0, to: space.free_at else max_time }
    obstacles.push(Obstacle { from: space.from, to: space.to, starts })
  }

  // Reading the calendar is the slow part, so it's done once for each sign.
  posted = @visit.signs.map(sign => {
    is_near = sign.from < to and from < sign.to
    if is_near { sign.schedule.timeline(@visit.zone, period) } else { Timeline.new() }
  })

  for index, sign in @visit.signs {
    allowance = sign.allowance() else continue
    if allowance >= @need or sign.is_lifted(@visit.permits) { continue }

    var point = max(from, sign.from)
    end = min(to, sign.to)
    while point < end {
      piece = piece_at(@visit.signs, posted, index, point, end)
      for starts in piece.in_force.starts_over(allowance, @need).spans {
        obstacles.push(Obstacle { from: point, to: piece.to, starts })
      }

      point = piece.to
    }
  }

  obstacles
}

// When a sign is in force at a point, which is the same from there up to `to`.
data Piece { to: Int, in_force: Timeline }

// `posted` has a timeline for each sign.
fn piece_at(signs: [Sign], posted: [Timeline], index: Size, point: Int, end: Int) -> Piece {
  var to = end, in_force = posted[index]
  for at, other in signs {
    if other.to <= point or not other.sets_aside(signs[index]) { continue }
    if point < other.from {
      to = min(to, other.from)
    } else {
      to = min(to, other.to)
      in_force = in_force.without(posted[at])
    }
  }

  Piece { to, in_force }
}
