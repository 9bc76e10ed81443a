// Sets of seconds, such as those during which a sign is posted.

must only panic explicitly

import ./clock { Time, max_time }

// The seconds from `from` up to `to`.
pub data Span { from: Time, to: Time }

// The spans are in order, and none is empty.
pub type Timeline { pub readonly spans: List<Span> }

// A length of time, in seconds.
pub type Seconds = Int where 0 <= it <= max_time

pub fn Timeline.new() -> Timeline { Timeline { spans: [] } }

// Adds the seconds from `from` up to `to`, if there are any. They come after all the others.
pub fn Timeline.add(edit self, from: Time, to: Time) {
  if to <= from { return }
  if edit @spans.last() is some(last) and last.to == from {
    last.to = to
  } else {
    @spans.push(Span { from, to })
  }
}

// Whether a second is on a timeline, which stays so until just before `until`. The first `passed`
// spans have ended by that second.
data Run { is_on: Bool, until: Int, passed: Size }

// `passed` comes from the run of an earlier second, so that a walk looks at each span once.
fn Timeline.run_at(self, now: Int, passed: Size) -> Run {
  for index in passed..@spans.size {
    span = @spans[index]
    if now < span.from { return Run { is_on: false, until: span.from, passed: index } }
    if now < span.to { return Run { is_on: true, until: span.to, passed: index } }
  }

  Run { is_on: false, until: 2 * max_time, passed: @spans.size }
}

pub fn Timeline.without(self, other: Timeline) -> Timeline {
  var rest = Timeline.new(), passed: Size = 0
  rest.spans.reserve(@spans.size)
  for span in @spans {
    var now = span.from
    while now < span.to {
      run = other.run_at(now, passed)
      until = min(run.until, span.to)
      if not run.is_on { rest.add(now, until) }
      passed = run.passed
      now = until
    }
  }

  rest
}

// Returns the starts from which the next `length` seconds hold more than `allowance` of these.
pub fn Timeline.starts_over(self, allowance: Seconds, length: Seconds) -> Timeline {
  // This slides a window along, from where it's still empty. While neither of its ends meets the
  // edge of a span, its count goes up by one each second, or down by one, or stays.
  var starts = Timeline.new(), start = -length, count = 0
  var back = @run_at(start, 0), front = @run_at(0, 0)
  while start < max_time {
    next = min(min(back.until, front.until - length), max_time)
    var from = start, to = next
    if front.is_on == back.is_on {
      if count <= allowance { to = start }
    } else if front.is_on {
      from = max(start, start + allowance - count + 1)
      count += next - start
    } else {
      to = min(next, start + count - allowance)
      count -= next - start
    }

    if max(from, 0) < to { starts.add(max(from, 0), to) }
    start = next
    back = @run_at(start, back.passed)
    front = @run_at(start + length, front.passed)
  }

  starts
}
