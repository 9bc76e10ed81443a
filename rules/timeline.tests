type Small = Int where 0 <= it <= 12

fn timeline_of(seconds: [Bool]) -> Timeline {
  var timeline = Timeline.new()
  for now, is_on in seconds {
    if is_on { timeline.add(now, now + 1) }
  }

  timeline
}

fn between(from: Time, to: Time) -> Timeline { Timeline { spans: [Span { from, to }] } }

test "seconds that follow each other make one span" {
  expect timeline_of([true, true, false, true]).spans
    == [Span { from: 0, to: 2 }, Span { from: 3, to: 4 }]
}

test "`without` leaves just the seconds that the other lacks" (
  ours: List<Bool>,
  theirs: List<Bool>,
) {
  rest = List.filled_by(ours.size, now => ours[now] and theirs.get(now) != true)
  expect timeline_of(ours).without(timeline_of(theirs)) == timeline_of(rest)
}

test "`first_from` agrees with looking at each second" (seconds: List<Bool>, from: Small) {
  on = List.filled_by(seconds.size, now => now).filter(now => seconds[now])
  expect timeline_of(seconds).first_from(from) == on.first_where(now => from <= now)
}

test "three hours hold over two of the ten from 8 to 18, if they start after 7 and before 16" {
  expect between(8 * 3600, 18 * 3600).starts_over(2 * 3600, 3 * 3600)
    == between(7 * 3600 + 1, 16 * 3600)
}

test "`starts_over` agrees with counting" (seconds: List<Bool>, allowance: Small, length: Small) {
  is_over = List.filled_by(seconds.size, start => {
    seconds[start..].first_items(length).count(is_on => is_on) > allowance
  })

  expect timeline_of(seconds).starts_over(allowance, length) == timeline_of(is_over)
}

test "the longest times don't overflow" {
  expect between(0, max_time).starts_over(60, max_time) == between(0, max_time - 60)
  expect between(0, max_time).starts_over(max_time, max_time).spans == []
}
