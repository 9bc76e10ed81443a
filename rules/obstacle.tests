import ./helpers { at, daily, utc }
import ./schedule { Schedule }
import ./sign { Pass }

const today = Span { from: at("2027-01-06 00:00"), to: at("2027-01-07 00:00") }

const two_hours = Sign {
  rule: :limit(120),
  from: 0,
  to: 6000,
  schedule: Schedule { hours: [daily(8, 18)] },
  lifted_by: [1],
}

fn obstacles_to(
  minutes: Int,
  signs: [Sign],
  permits: [Int] = [],
  taken: [Space] = [],
  passes: [Pass] = [],
) -> List<Obstacle> {
  zone = utc()
  visit = Visit { signs, zone, permits, passes, arrival: today.from }
  var survey = Survey(Search { visit, need: minutes * 60, taken, horizon: max_time }, today.from)
  survey.obstacles(1000, 5000, today)
}

// The starts that are after one hour of today, and before another.
fn between(first: Int, last: Int) -> Span {
  Span { from: today.from + first * 3600 + 1, to: today.from + last * 3600 }
}

test "a limit is in the way of a longer stay that would use it up" {
  expect obstacles_to(180, [two_hours])
    == [Obstacle { from: 1000, to: 5000, starts: between(7, 16) }]
  expect obstacles_to(120, [two_hours]) == []
  expect obstacles_to(180, [two_hours], [1]) == []
}

test "a ban is in the way of any stay that reaches it" {
  ban = Sign { ..two_hours, rule: :no_parking, to: 2000 }
  expect obstacles_to(180, [ban]) == [Obstacle { from: 1000, to: 2000, starts: between(5, 18) }]
}

test "a sign is less in the way just where another sets it aside" {
  afternoon = Schedule { hours: [daily(12, 18)] }
  free = Sign { rule: :free, from: 2000, to: 3000, precedence: 1, schedule: afternoon }
  expect obstacles_to(180, [two_hours, free]) == [
    Obstacle { from: 1000, to: 2000, starts: between(7, 16) },
    Obstacle { from: 2000, to: 3000, starts: between(7, 10) },
    Obstacle { from: 3000, to: 5000, starts: between(7, 16) },
  ]
}

test "a taken space is in the way until it's free, whatever the signs and permits" {
  free = Sign { rule: :free, from: 0, to: 6000, precedence: Int.max_value() }
  free_at = each<Int?>(today.from + 15, none)
  expect obstacles_to(1, [free], [1], [Space { from: 1500, to: 2000, free_at }])
    == [Obstacle { from: 1500, to: 2000, starts: Span { from: 0, to: free_at else max_time } }]
}

fn pass_until(hour: Int) -> Pass { Pass { permit: 1, runs_out: today.from + hour * 3600 } }

test "a pass clears the way for the stays that end by the time that it runs out" {
  expect obstacles_to(180, [two_hours], passes: [pass_until(15)])
    == [Obstacle { from: 1000, to: 5000, starts: between(12, 16) }]
  expect obstacles_to(180, [two_hours], passes: [pass_until(18)]) == []
}

test "a pass that runs out early puts nothing more in the way" {
  expect obstacles_to(120, [two_hours], passes: [pass_until(10)]) == []
  expect obstacles_to(180, [two_hours], passes: [pass_until(each(0, 9, 10))])
    == obstacles_to(180, [two_hours])
}

test "a pass that runs out while its sign is set aside lasts until that's in force again" {
  lunch = Schedule { hours: [daily(12, 14)] }
  free = Sign { rule: :free, from: 0, to: 6000, precedence: 1, schedule: lunch }
  expect obstacles_to(180, [Sign { ..two_hours, rule: :no_parking }, free], passes: [
    pass_until(13),
  ]) == [Obstacle { from: 1000, to: 5000, starts: between(11, 18) }]
}
