// Finds when and where a vehicle can first stay for as long as it needs.

must only panic explicitly

import ./clock { Time, max_time }
import ./obstacle { Obstacle, Search }
import ./stretch { Place, Spot, Stretch }
import ./timeline { Span }

// A month's horizon takes one round of the search.
const first_round = 32 * 86_400

// Returns the earliest start, from `earliest` on, at which a vehicle is served somewhere from
// `from` up to `to`.
pub fn first_start(search: Search, from: Int, to: Int, length: Int, earliest: Time) -> Time? {
  // Each round reads the signs for a period, and skips the starts that they rule out. So the time
  // after the answer costs little, and only a long legal stay takes much memory.
  var start = earliest, span = first_round
  while start + search.need <= search.horizon {
    period = Span { from: start, to: min(start + span, search.horizon) }
    var obstacles = search.obstacles(from, to, period)
    obstacles.sort_by_int(obstacle => obstacle.starts.from)
    start = first_opening(obstacles, from, to, length, start)
    if start + search.need <= period.to { return start }

    // The period ended too soon to show whether that start serves.
    if start - period.from < span / 2 { span *= 2 }
  }

  none
}

// Returns the first start at which a vehicle is clear of the obstacles somewhere from `from` up to
// `to`, or else `max_time`. The obstacles are in the order in which they begin.
fn first_opening(obstacles: [Obstacle], from: Int, to: Int, length: Int, earliest: Time) -> Time {
  var best: Time = max_time, position = from
  while position <= to - length {
    // Moving on can't help until the vehicle is past one of the obstacles that it waited for.
    var start = earliest, next = to
    for obstacle in obstacles {
      if start < obstacle.starts.from { break }
      if start < obstacle.starts.to and obstacle.overlaps(position, position + length) {
        start = obstacle.starts.to
        next = min(next, obstacle.to)
      }
    }

    best = min(best, start)
    position = next
  }

  best
}

// Returns the position nearest to the spot that serves at `start`, and the stretch around it.
pub fn nearest_served(search: Search, spot: Spot, start: Time) -> Stretch? {
  period = Span { from: start, to: start + search.need }
  var obstacles = search.obstacles(0, spot.curb_length, period)
  obstacles.retain(obstacle => obstacle.starts.from <= start < obstacle.starts.to)

  visit = search.visit_from(start)
  var best = place_behind(obstacles, spot)
  if place_ahead(obstacles, spot) is some(ahead) and best != ahead {
    if best is not some(behind) or spot.prefers(ahead, behind, visit, search.horizon) {
      best = ahead
    }
  }

  (try best).with_stay(visit, spot.length, search.horizon)
}

// Backs the vehicle up from the spot until it's clear of the obstacles.
fn place_behind(obstacles: [Obstacle], spot: Spot) -> Place? {
  var position = spot.position
  while obstacles.first_where(each => each.overlaps(position, position + spot.length))
      is some(obstacle) {
    if obstacle.from < spot.length { return none }
    position = obstacle.from - spot.length
  }

  place_around(obstacles, position, spot.curb_length)
}

// Moves the vehicle on from the spot until it's clear of the obstacles.
fn place_ahead(obstacles: [Obstacle], spot: Spot) -> Place? {
  var position = spot.position
  while obstacles.first_where(each => each.overlaps(position, position + spot.length))
      is some(obstacle) {
    if obstacle.to > spot.curb_length - spot.length { return none }
    position = obstacle.to
  }

  place_around(obstacles, position, spot.curb_length)
}

// No obstacle covers the position, so each is either behind it or ahead.
fn place_around(obstacles: [Obstacle], position: Int, curb_length: Int) -> Place {
  var from = 0, to = curb_length
  for obstacle in obstacles {
    if obstacle.to <= position {
      from = max(from, obstacle.to)
    } else {
      to = min(to, obstacle.from)
    }
  }

  Place { from, to, position }
}
