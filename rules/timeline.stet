// Sets of seconds, such as those during which a sign is posted.

must only panic explicitly

import ./clock { Time, max_time }

// The seconds from `from` up to `to`.
pub data Span { from: Time, to: Time }

pub type Timeline { pub readonly spans: List<Span> }
  // No span is empty, and they're in order.
  claim every span in @spans { span.from < span.to }
  claim every i in 0..@spans.size {
    every j in i + 1..@spans.size { @spans[i].to <= @spans[j].from }
  }

pub spec fn Timeline.has(self, now: Int) -> Bool {
  any span in @spans { span.from <= now < span.to }
}

pub spec fn Timeline.ends_by(self, now: Int) -> Bool {
  every span in @spans { span.to <= now }
}

// Counts its seconds from `from` up to `to`.
pub spec fn Timeline.count(self, from: Int, to: Int) -> Int {
  claim 0 <= result <= max(0, to - from)
  decreases max(0, to - from)

  if to <= from { return 0 }
  @count(from, to - 1) + Int(@has(to - 1))
}

// A length of time, in seconds.
pub type Seconds = Int where 0 <= it <= max_time

pub fn Timeline.new() -> Timeline { Timeline { spans: [] } }

// Adds the seconds from `from` up to `to`, if there are any. They come after all the others.
pub fn Timeline.add(edit self, from: Time, to: Time) {
  proved require @ends_by(from)
  claim @ends_by(max(from, to))
  claim every now: Time { @has(now) == ((old self).has(now) or from <= now < to) }

  if to <= from { return }
  if edit @spans.last() is some(last) and last.to == from {
    last.to = to
  } else {
    @spans.push(Span { from, to })
  }
}

// Returns the first of its seconds from `from` on.
pub fn Timeline.first_from(self, from: Time) -> Time? {
  claim if result is some(first) { from <= first and @has(first) }
  claim every sooner in from..(result else max_time) { not @has(sooner) }

  max(from, (try @spans.first_where(span => from < span.to)).from)
}

// Whether a second is on a timeline, which stays so until just before `until`. The first `passed`
// spans have ended by that second.
data Run { is_on: Bool, until: Int, passed: Size }

spec fn Timeline.has_passed(self, passed: Size, now: Int) -> Bool {
  passed <= @spans.size and every index in 0..passed { @spans[index].to <= now }
}

// `passed` comes from the run of an earlier second, so that a walk looks at each span once.
fn Timeline.run_at(self, now: Int, passed: Size) -> Run {
  proved require now <= 2 * max_time, @has_passed(passed, now)
  claim now < result.until <= 2 * max_time + 1
  claim every later in now..result.until { @has(later) == result.is_on }
  claim @has_passed(result.passed, now)

  for index in passed..@spans.size {
    span = @spans[index]
    if now < span.from { return Run { is_on: false, until: span.from, passed: index } }
    if now < span.to { return Run { is_on: true, until: span.to, passed: index } }
  }

  Run { is_on: false, until: 2 * max_time + 1, passed: @spans.size }
}

pub fn Timeline.without(self, other: Timeline) -> Timeline {
  claim every now: Time { result.has(now) == (@has(now) and not other.has(now)) }

  var rest = Timeline.new(), passed: Size = 0
  rest.spans.reserve(@spans.size)
  for index, span in @spans {
    spec done = if index == 0 { 0 } else { @spans[index - 1].to }

    invariant rest.ends_by(done)

    // What's been added is right up to the end of the last span.
    invariant every t: Time { rest.has(t) == (t < done and @has(t) and not other.has(t)) }

    var now = span.from
    while now < span.to {
      invariant every t: Time { rest.has(t) == (t < now and @has(t) and not other.has(t)) }

      run = other.run_at(now, passed)
      until = min(run.until, span.to)
      if not run.is_on { rest.add(now, until) }
      passed = run.passed
      now = until
    }
  }

  rest
}

// Returns the starts from which the next `length` seconds hold more than `allowance` of these.
pub fn Timeline.starts_over(self, allowance: Seconds, length: Seconds) -> Timeline {
  claim every start: Time {
    result.has(start) == (@count(start, start + length) > allowance)
  }

  // This slides a window along, from where it's still empty. While neither of its ends meets the
  // edge of a span, its count goes up by one each second, or down by one, or stays.
  var starts = Timeline.new(), start = -length, count = 0
  var back_passed: Size = 0, front_passed: Size = 0
  while start < max_time {
    decreases max_time - start
    invariant -length <= start <= max_time and count == @count(start, start + length)
    invariant every t: Time {
      starts.has(t) == (t < start and @count(t, t + length) > allowance)
    }

    back = @run_at(start, back_passed)
    front = @run_at(start + length, front_passed)
    next = min(min(back.until, front.until - length), max_time)
    proof @slide(start, next, length, back.is_on, front.is_on)
    var from = start, to = next
    if front.is_on == back.is_on {
      if count <= allowance { to = start }
    } else if front.is_on {
      from = max(start, start + allowance - count + 1)
      count += next - start
    } else {
      to = min(next, start + count - allowance)
      count -= next - start
    }

    // Of the starts that the window has just passed, those from `from` up to `to` are over.
    prove every t in start..next { (@count(t, t + length) > allowance) == (from <= t < to) }
    if max(from, 0) < to { starts.add(max(from, 0), to) }
    start = next
    back_passed = back.passed
    front_passed = front.passed
  }

  starts
}

// ---- Lemmas ----

// A window's count gains what its front passes, and loses what its back does.
proof fn Timeline.slide(self, start: Int, end: Int, length: Seconds, back: Bool, front: Bool) {
  require every now in start..end { @has(now) == back }
  require every now in start + length..end + length { @has(now) == front }
  claim every later in start..=end {
    @count(later, later + length)
      == @count(start, start + length)
        + (if front { later - start } else { 0 })
        - (if back { later - start } else { 0 })
  }
}
