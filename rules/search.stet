// Finds when and where a vehicle can first stay for as long as it needs.

must only panic explicitly

import ./clock { Time, max_time }
import ./law
import ./obstacle { Obstacle, Search, Survey }
import ./stretch { Place, Spot, Stretch }
import ./timeline { Span }

// A month's horizon takes one round of the search.
const first_round = 32 * 86_400

// Returns the earliest start, from `earliest` on, at which a vehicle is served somewhere from
// `from` up to `to`.
pub fn first_start(search: Search, from: Int, to: Int, length: Int, earliest: Time) -> Time? {
  proved require law.is_sound_search(search), 0 <= from, 0 < length <= to - from
  claim if result is some(start) {
    earliest <= start
      and start + search.need <= search.horizon
      and law.serves_somewhere(search, from, to, length, start)
  }

  claim every sooner in earliest..(result else max_time + 1) {
    not law.serves_somewhere(search, from, to, length, sooner)
  }

  // Each round reads the signs for a period, and skips the starts that they rule out. So the time
  // after the answer costs little, and only a long legal stay takes much memory.
  var start = earliest, span = first_round, survey = Survey(search, earliest)
  while start + search.need <= search.horizon {
    decreases (max_time - start, 4 * max_time - span)
    invariant span <= 2 * max_time or start + search.need > search.horizon

    // The survey is never past the start, so it has forgotten no sign that still matters.
    invariant identical(survey.search, search) and survey.now <= start

    // No start that's been skipped would have done.
    invariant every sooner in earliest..start {
      not law.serves_somewhere(search, from, to, length, sooner)
    }

    period = Span { from: start, to: min(start + span, search.horizon) }
    var obstacles = survey.obstacles(from, to, period)
    obstacles.sort_by_int(obstacle => obstacle.starts.from)
    start = first_opening(obstacles, from, to, length, start)

    // So the starts that it skipped don't serve, and this one does if the period holds its stay.
    prove every now in period.from..=min(start, max_time - 1) {
      every position in from..=to - length {
        (if law.serves(search, position, position + length, now) {
          is_clear(obstacles, position, position + length, now)
        })
          and (if now + search.need <= period.to
              and is_clear(obstacles, position, position + length, now) {
                law.serves(search, position, position + length, now)
              })
      }
    } by {
      clear_by_law(obstacles, search, period, position, position + length, now)
    }

    if start + search.need <= period.to { return start }

    // The period ended too soon to show whether that start serves.
    if start - period.from < span / 2 { span *= 2 }
  }

  none
}

// Returns the first start at which a vehicle is clear of the obstacles somewhere from `from` up to
// `to`, or else `max_time`. The obstacles are in the order in which they begin.
fn first_opening(obstacles: [Obstacle], from: Int, to: Int, length: Int, earliest: Time) -> Time {
  proved require 0 <= from, 0 < length <= to - from
  proved require every i in 0..obstacles.size {
    every j in i..obstacles.size { obstacles[i].starts.from <= obstacles[j].starts.from }
  }

  claim earliest <= result
  claim result == max_time or any position in from..=to - length {
    is_clear(obstacles, position, position + length, result)
  }

  claim every position in from..=to - length {
    every sooner in earliest..result {
      not is_clear(obstacles, position, position + length, sooner)
    }
  }

  var best: Time = max_time, position = from
  while position <= to - length {
    decreases to - position

    // Moving on can't help until the vehicle is past one of the obstacles that it waited for.
    var start = earliest, next = to
    for index, obstacle in obstacles {
      invariant earliest <= start and position < next <= to
      invariant every done in 0..index {
        obstacles[done].starts.to <= start
          or not obstacles[done].overlaps(position, position + length)
      }

      // Up to `next`, no position is clear any sooner than this one.
      invariant every other in position..next {
        every sooner in earliest..start { not is_clear(obstacles, other, other + length, sooner) }
      }

      if start < obstacle.starts.from { break }
      if start < obstacle.starts.to and obstacle.overlaps(position, position + length) {
        start = obstacle.starts.to
        next = min(next, obstacle.to)
      }
    }

    best = min(best, start)
    position = next
  }

  best
}

// No obstacle stops a vehicle that reaches from `from` up to `to` from starting then.
spec fn is_clear(obstacles: [Obstacle], from: Int, to: Int, start: Int) -> Bool {
  every obstacle in obstacles {
    not (obstacle.from < to
      and from < obstacle.to
      and obstacle.starts.from <= start < obstacle.starts.to)
  }
}

// Returns the position nearest to the spot that serves at `start`, and the stretch around it.
pub fn nearest_served(search: Search, spot: Spot, start: Time) -> Stretch? {
  proved require law.is_sound_search(search), start + search.need <= search.horizon
  claim if result is some(found) {
    law.is_served_stretch(search, found, spot.length, spot.curb_length, start)
  }

  claim law.is_nearest_served(search, result, spot.position, spot.length, spot.curb_length, start)

  period = Span { from: start, to: start + search.need }
  var survey = Survey(search, start)
  var obstacles = survey.obstacles(0, spot.curb_length, period)
  spec all = obstacles
  obstacles.retain(obstacle => obstacle.starts.from <= start < obstacle.starts.to)

  // The gaps between what's left are just where the vehicle is served.
  prove every point in 0..spot.curb_length {
    is_gap(obstacles, point, point + 1) == law.is_open(search, point, start)
  }

  prove every other in 0..=spot.curb_length - spot.length {
    if law.serves(search, other, other + spot.length, start) {
      is_gap(obstacles, other, other + spot.length)
    }
  } by {
    clear_by_law(all, search, period, other, other + spot.length, start)
  }

  visit = search.visit_from(start)
  var best = place_behind(obstacles, spot)
  proof if best is some(behind) { place_by_law(obstacles, search, behind, spot, start) }
  if place_ahead(obstacles, spot) is some(ahead) and best != ahead {
    spec so_far = best.map(behind => behind.with_stay(visit, spot.length, search.horizon))
    spec next = ahead.with_stay(visit, spot.length, search.horizon)
    proof if best is not some(behind) or behind.position < ahead.position {
      law.longer_wins_a_tie(visit, so_far, next, spot.length, spot.position, search.horizon)
    }

    if best is not some(behind) or spot.prefers(ahead, behind, visit, search.horizon) {
      best = ahead
    }
  }

  (try best).with_stay(visit, spot.length, search.horizon)
}

spec fn is_gap(obstacles: [Obstacle], from: Int, to: Int) -> Bool {
  every obstacle in obstacles { obstacle.to <= from or to <= obstacle.from }
}

// The vehicle fits at the place's position, and the place is all of the gap there.
spec fn is_whole_gap(obstacles: [Obstacle], place: Place, spot: Spot) -> Bool {
  Place { from, to, position } = place
  0 <= from <= position
    and position + spot.length <= to <= spot.curb_length
    and is_gap(obstacles, from, to)
    and (from == 0 or not is_gap(obstacles, from - 1, from))
    and (to == spot.curb_length or not is_gap(obstacles, to, to + 1))
}

// Backs the vehicle up from the spot until it's clear of the obstacles.
fn place_behind(obstacles: [Obstacle], spot: Spot) -> Place? {
  claim if result is some(place) {
    place.position <= spot.position and is_whole_gap(obstacles, place, spot)
  }

  claim every other in 0..=spot.position {
    if is_gap(obstacles, other, other + spot.length) {
      result is some(place) and other <= place.position
    }
  }

  var position = spot.position
  while obstacles.first_where(each => each.overlaps(position, position + spot.length))
      is some(obstacle) {
    decreases position
    invariant 0 <= position <= spot.position
    invariant every passed in position + 1..=spot.position {
      not is_gap(obstacles, passed, passed + spot.length)
    }

    if obstacle.from < spot.length { return none }
    position = obstacle.from - spot.length
  }

  place_around(obstacles, position, spot)
}

// Moves the vehicle on from the spot until it's clear of the obstacles.
fn place_ahead(obstacles: [Obstacle], spot: Spot) -> Place? {
  claim if result is some(place) {
    spot.position <= place.position and is_whole_gap(obstacles, place, spot)
  }

  claim every other in spot.position..=spot.curb_length - spot.length {
    if is_gap(obstacles, other, other + spot.length) {
      result is some(place) and place.position <= other
    }
  }

  var position = spot.position
  while obstacles.first_where(each => each.overlaps(position, position + spot.length))
      is some(obstacle) {
    decreases spot.curb_length - position
    invariant spot.position <= position <= spot.curb_length - spot.length
    invariant every passed in spot.position..position {
      not is_gap(obstacles, passed, passed + spot.length)
    }

    if obstacle.to > spot.curb_length - spot.length { return none }
    position = obstacle.to
  }

  place_around(obstacles, position, spot)
}

// No obstacle covers the position, so each is either behind it or ahead.
fn place_around(obstacles: [Obstacle], position: Int, spot: Spot) -> Place {
  proved require 0 <= position <= spot.curb_length - spot.length
  proved require is_gap(obstacles, position, position + spot.length)
  claim result.position == position and is_whole_gap(obstacles, result, spot)

  var from = 0, to = spot.curb_length
  for obstacle in obstacles {
    if obstacle.to <= position {
      from = max(from, obstacle.to)
    } else {
      to = min(to, obstacle.from)
    }
  }

  Place { from, to, position }
}

// ---- Lemmas ----

// Where a vehicle is served it's clear, and if its stay ends within the period, only there.
proof fn clear_by_law(
  obstacles: [Obstacle],
  search: Search,
  period: Span,
  from: Int,
  to: Int,
  start: Time,
) {
  require search.has_obstacles(obstacles, from, to, period), from < to
  require period.from <= start < max_time, period.to <= search.horizon
  claim if law.serves(search, from, to, start) { is_clear(obstacles, from, to, start) }
  claim if start + search.need <= period.to and is_clear(obstacles, from, to, start) {
    law.serves(search, from, to, start)
  }

  if law.serves(search, from, to, start) {
    prove every obstacle in obstacles {
      not obstacle.blocks(max(from, obstacle.from), start) or to <= obstacle.from
    }
  }
}

// A whole gap is a whole stretch that serves, and the stay in it holds the need.
proof fn place_by_law(
  obstacles: [Obstacle],
  search: Search,
  place: Place,
  spot: Spot,
  start: Time,
) {
  require law.is_sound_search(search), start + search.need <= search.horizon
  require is_whole_gap(obstacles, place, spot)
  require every point in 0..spot.curb_length {
    is_gap(obstacles, point, point + 1) == law.is_open(search, point, start)
  }

  spec visit = search.visit_from(start)
  spec stretch = place.with_stay(visit, spot.length, search.horizon)
  claim law.is_served_stretch(search, stretch, spot.length, spot.curb_length, start)

  law.is_latest(
    visit,
    place.position,
    place.position + spot.length,
    stretch.stay,
    search.horizon,
    start + search.need,
  )
}
