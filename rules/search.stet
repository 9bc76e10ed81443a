// Finds when and where a vehicle can first stay for as long as it needs.

must only panic explicitly

import ./clock { Time, max_time }
import ./obstacle { Obstacle, Search }
import ./timeline { Span }

// A month's horizon takes one round of the search.
const first_round = 32 * 86_400

// Returns the earliest start, from `earliest` on, at which a vehicle is served somewhere from
// `from` up to `to`.
pub fn first_start(search: Search, from: Int, to: Int, length: Int, earliest: Time) -> Time? {
  // Each round reads the signs for a period, and skips the starts that they rule out. So the time
  // after the answer costs little, and only a long legal stay takes much memory.
  var start = earliest, span = first_round
  while start + search.need <= search.horizon {
    period = Span { from: start, to: min(start + span, search.horizon) }
    var obstacles = search.obstacles(from, to, period)
    obstacles.sort_by_int(obstacle => obstacle.starts.from)
    start = first_opening(obstacles, from, to, length, start)
    if start + search.need <= period.to { return start }

    // The period ended too soon to show whether that start serves.
    if start - period.from < span / 2 { span *= 2 }
  }

  none
}

// Returns the first start at which a vehicle is clear of the obstacles somewhere from `from` up to
// `to`, or else `max_time`. The obstacles are in the order in which they begin.
fn first_opening(obstacles: [Obstacle], from: Int, to: Int, length: Int, earliest: Time) -> Time {
  var best: Time = max_time, position = from
  while position <= to - length {
    // Moving on can't help until the vehicle is past one of the obstacles that it waited for.
    var start = earliest, next = to
    for obstacle in obstacles {
      if start < obstacle.starts.from { break }
      if start < obstacle.starts.to and obstacle.overlaps(position, position + length) {
        start = obstacle.starts.to
        next = min(next, obstacle.to)
      }
    }

    best = min(best, start)
    position = next
  }

  best
}
