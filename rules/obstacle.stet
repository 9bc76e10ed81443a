// Works out where and when a stay of a given length can't start.

must only panic explicitly

import ./clock { Time, TimeZone, max_time }
import ./law
import ./sign { Sign }
import ./timeline { Seconds, Span, Timeline }
import ./visit { Visit }

// A part of the curb that's taken. No permit lifts it, and no sign sets it aside.
pub data Space {
  // It reaches from here up to `to`, in centimeters, and may reach past the curb's ends.
  from: Int,
  to: Int,
  // The Unix time from which it's free again. If there's none, it stays taken.
  free_at: Int? = none,
}

pub fn Space.is_valid(self) -> Bool { @from < @to and 0 <= (@free_at else 0) <= max_time }

// All that decides whether a stay can start. The visit's arrival is the first start that will do.
pub data Search { visit: Visit, need: Seconds, taken: [Space], horizon: Time }

pub fn Search.visit_from(self, start: Time) -> Visit { Visit { ..@visit, arrival: start } }

// A vehicle that overlaps the curb from `from` up to `to` can't start its stay during `starts`.
pub data Obstacle { from: Int, to: Int, starts: Span } where from < to

pub fn Obstacle.overlaps(self, from: Int, to: Int) -> Bool { @from < to and from < @to }

pub spec fn Obstacle.blocks(self, point: Int, start: Int) -> Bool {
  @from <= point < @to and @starts.from <= start < @starts.to
}

spec fn is_blocked(obstacles: [Obstacle], point: Int, start: Int) -> Bool {
  any obstacle in obstacles { obstacle.blocks(point, start) }
}

// They block just the starts at which a point is taken, or has to be left both before the need is
// met and before the period is over.
pub spec fn Search.has_obstacles(
  self,
  obstacles: [Obstacle],
  from: Int,
  to: Int,
  period: Span,
) -> Bool {
  every point in from..to {
    every start in period.from..max_time {
      is_blocked(obstacles, point, start)
        == not law.is_open_until(self, point, start, min(start + @need, period.to))
    }
  }
}

// Reads a search's signs for one period after another. It forgets each sign that's no longer live,
// so that the later periods don't even have to pass over it.
pub type Survey { pub readonly search: Search, pub readonly now: Time, live_signs: List<Sign> }
  claim law.is_sound_search(@search)
  claim every sign in @live_signs { law.is_sound(sign) }
  claim law.are_same_from(@live_signs, @search.visit.signs, @now)

pub fn Survey.new(search: Search, now: Time) -> Survey {
  proved require law.is_sound_search(search)

  Survey { search, now, live_signs: search.visit.signs.filter(sign => sign.is_live(now)) }
}

// Returns the obstacles from `from` up to `to`, as far as the signs that are posted during a period
// show them. A start whose stay would outlast the period may have others.
pub fn Survey.obstacles(edit self, from: Int, to: Int, period: Span) -> List<Obstacle> {
  proved require @now <= period.from
  claim @search.has_obstacles(result, from, to, period)
  claim @now == period.from and identical(@search, old @search)

  @now = period.from
  @live_signs.retain(sign => sign.is_live(period.from))
  live = Search { ..@search, visit: Visit { ..@search.visit, signs: @live_signs } }
  proof @search.same_among(@live_signs, period)

  var obstacles = List<Obstacle>()
  for index, space in live.taken {
    invariant every point in from..to {
      every start in period.from..max_time {
        is_blocked(obstacles, point, start) == law.is_taken(live.taken[..index], point, start)
      }
    }

    starts = Span { from: 0, to: space.free_at else max_time }
    obstacles.push(Obstacle { from: space.from, to: space.to, starts })
  }

  // Reading the calendar is the slow part, so it's done once for each sign.
  posted = @live_signs.map(sign => {
    is_near = sign.from < to and from < sign.to
    if is_near { sign.schedule.timeline(live.visit.zone, period) } else { Timeline.new() }
  })

  for index, sign in @live_signs {
    invariant every point in from..to {
      every start in period.from..max_time {
        is_blocked(obstacles, point, start)
          == (law.is_taken(live.taken, point, start)
            or any done in 0..index { live.is_broken(@live_signs[done], point, start, period) })
      }
    }

    live.add_sign(
      edit obstacles,
      index,
      posted,
      max(from, sign.from),
      min(to, sign.to),
      proof_only(period),
    )
  }

  obstacles
}

// A stay from `start` breaks the sign before the period is over.
spec fn Search.is_broken(self, sign: Sign, point: Int, start: Time, period: Span) -> Bool {
  law.breaks(Visit { ..@visit, arrival: start }, sign, point, min(start + @need, period.to))
}

// `posted` has a timeline for each sign, which is right for those that reach between `from` and
// `to`.
spec fn are_posted(posted: [Timeline], visit: Visit, from: Int, to: Int, period: Span) -> Bool {
  posted.size == visit.signs.size and every index, sign in visit.signs {
    if from < to and sign.from < to and from < sign.to {
      every now: Time {
        posted[index].has(now)
          == (period.from <= now < period.to and law.is_posted(sign, visit.zone, now))
      }
    }
  }
}

// Adds the obstacles that a sign makes from `from` up to `to`, all of which it covers.
fn Search.add_sign(
  self,
  edit obstacles: List<Obstacle>,
  index: Size,
  posted: [Timeline],
  from: Int,
  to: Int,
  period: ProofOnly<Span>,
) {
  proved require law.is_sound_search(self), are_posted(posted, @visit, from, to, period)
  proved require index < @visit.signs.size,
    @visit.signs[index].from <= from,
    to <= @visit.signs[index].to
  claim every point: Int {
    every start in period.from..max_time {
      is_blocked(obstacles, point, start)
        == (is_blocked(old obstacles, point, start)
          or (from <= point < to and @is_broken(@visit.signs[index], point, start, period)))
    }
  }

  sign = @visit.signs[index]
  allowance = sign.allowance() else return
  lifted_until = @visit.lifted_until(sign)
  if allowance >= @need or lifted_until >= max_time { return }

  var edge = from
  while edge < to {
    decreases to - edge
    invariant from <= edge and (edge <= to or edge == from)

    piece = piece_at(@visit.signs, posted, index, edge, to)

    // A stay that's too long only breaks the sign if it reaches a second that no permit lifts.
    if piece.in_force.first_from(lifted_until) is some(unlifted) {
      too_long = piece.in_force.starts_over(allowance, @need)
      block(edit obstacles, edge, piece.to, too_long, max(0, unlifted - @need + 1))
    }

    prove every point in edge..piece.to {
      every start in period.from..max_time {
        @is_broken(sign, point, start, period)
          == (piece.in_force.count(start, start + @need) > allowance
            and piece.in_force.first_from(lifted_until) is some(first)
            and first < start + @need)
      }
    } by {
      in_force_by_law(piece.in_force, @visit, posted, index, point, period)
      counts_by_law(
        piece.in_force,
        sign,
        law.signs_at(@visit.signs, point),
        @visit.zone,
        period,
        start,
        start + @need,
      )
    }

    edge = piece.to
  }
}

// Adds obstacles that block the curb from `from` up to `to` at each of the starts, apart from
// those before `earliest`.
fn block(edit obstacles: List<Obstacle>, from: Int, to: Int, starts: Timeline, earliest: Time) {
  proved require from < to
  claim every point: Int {
    every start: Time {
      is_blocked(obstacles, point, start)
        == (is_blocked(old obstacles, point, start)
          or (from <= point < to and earliest <= start and starts.has(start)))
    }
  }

  for index, span in starts.spans {
    invariant every point: Int {
      every start: Time {
        is_blocked(obstacles, point, start)
          == (is_blocked(old obstacles, point, start)
            or (from <= point < to
              and earliest <= start
              and any done in starts.spans[..index] { done.from <= start < done.to }))
      }
    }

    if span.to <= earliest { continue }
    obstacles.push(Obstacle { from, to, starts: Span { ..span, from: max(span.from, earliest) } })
  }
}

// When a sign is in force at a point, which is the same from there up to `to`.
data Piece { to: Int, in_force: Timeline }

// `posted` has a timeline for each sign.
fn piece_at(signs: [Sign], posted: [Timeline], index: Size, point: Int, end: Int) -> Piece {
  proved require index < signs.size, posted.size == signs.size, point < end
  claim point < result.to <= end
  claim every other in point..result.to {
    is_left(result.in_force, signs, posted, index, other, signs.size)
  }

  var to = end, in_force = posted[index]
  for at, other in signs {
    if other.to <= point or not other.sets_aside(signs[index]) { continue }
    if point < other.from {
      to = min(to, other.from)
    } else {
      to = min(to, other.to)
      in_force = in_force.without(posted[at])
    }
  }

  Piece { to, in_force }
}

// `left` is when the sign at `index` is posted, and none of the first `count` sets it aside at the
// point.
spec fn is_left(
  left: Timeline,
  signs: [Sign],
  posted: [Timeline],
  index: Size,
  point: Int,
  count: Size,
) -> Bool {
  index < signs.size and count <= signs.size and posted.size == signs.size and every now: Time {
    left.has(now)
      == (posted[index].has(now) and not any at in 0..count {
        signs[at].covers(point) and signs[at].sets_aside(signs[index]) and posted[at].has(now)
      })
  }
}

// ---- Lemmas ----

// Signs that have ended by the start of a period close no point during it.
proof fn Search.same_among(self, signs: [Sign], period: Span) {
  require law.are_same_from(signs, @visit.signs, period.from)

  spec fewer = Search { ..self, visit: Visit { ..@visit, signs } }
  claim every point: Int {
    every start in period.from..max_time {
      departure = min(start + @need, period.to)
      law.is_open_until(fewer, point, start, departure)
        == law.is_open_until(self, point, start, departure)
    }
  } by {
    law.same_without_ended_signs(@visit_from(start), signs, point, min(start + @need, period.to))
  }
}

proof fn in_force_by_law(
  left: Timeline,
  visit: Visit,
  posted: [Timeline],
  index: Size,
  point: Int,
  period: Span,
) {
  require every sign in visit.signs { law.is_sound(sign) }
  require is_left(left, visit.signs, posted, index, point, visit.signs.size)
  require visit.signs[index].covers(point), are_posted(posted, visit, point, point + 1, period)
  claim every now: Time {
    left.has(now)
      == (period.from <= now < period.to
        and law.is_in_force(visit.signs[index], law.signs_at(visit.signs, point), visit.zone, now))
  }
}

proof fn counts_by_law(
  in_force: Timeline,
  sign: Sign,
  neighbors: [Sign],
  zone: TimeZone,
  period: Span,
  start: Time,
  end: Int,
) {
  require period.from <= start <= end
  require every now: Time {
    in_force.has(now)
      == (period.from <= now < period.to and law.is_in_force(sign, neighbors, zone, now))
  }

  claim in_force.count(start, end) == law.counted(sign, neighbors, zone, start, min(end, period.to))
  decreases end - start

  if start < end {
    counts_by_law(in_force, sign, neighbors, zone, period, start, end - 1)
  }
}
