// Permits that run out, on the small caller's block.

import /curb { Answer, Here, Offers, Query }
import /rules/clock { max_time }
import /rules/helpers { pacific }
import /rules/obstacle { Space }
import /rules/sign { Pass }
import /rules/stretch { Stretch }
import /rules/visit { Stay }
import ./block {
  block, closure, commercial, january, loading, mover, resident, soonest, sweeping, two_hours,
  until,
}

const arrival = january("06 09:00")
const car = Query { position: 2000, length: 450, arrival, horizon: arrival + 30 * 86_400 }
const day_pass = pass(resident, "06 15:00")
const until_three = until("06 15:00", two_hours)
const until_morning = until("07 08:00", two_hours)
const until_sweeping = until("19 06:00", sweeping)

fn pass(permit: Int, when: Str) -> Pass { Pass { permit, runs_out: january(when) } }

fn check(passes: [Pass], query: Query = car) -> Answer {
  block.check_with_passes(pacific(), query, passes)
}

fn search(passes: [Pass], minutes: Int, taken: [Space] = [], query: Query = car) -> Offers {
  block.search_with_passes(pacific(), query, minutes, taken, passes)
}

test "a stay ends when the pass runs out, and one with no time never does" {
  longer = Stretch { from: 6000, to: 8000, position: 6000, stay: until_sweeping }
  expect check([day_pass]) == Answer { stay: until_three, longer }
  expect check([], Query { ..car, permits: [resident] })
    == Answer { stay: until_sweeping, longer: none }
}

test "a pass that runs out after hours lasts until the sign is next in force" {
  expect check([pass(resident, "06 20:00")]).stay == until_morning
  expect check([pass(resident, "15 18:00")]).stay == until_sweeping
}

test "a pass that has run out by the arrival counts as not shown" {
  expect check([pass(resident, "05 15:00")]).stay == until("06 11:00", two_hours)
  expect check([pass(resident, each("05 15:00", "06 09:00"))]) == block.check(pacific(), car)
}

test "a pass that runs out before the limit does doesn't shorten the stay" {
  runs_out = each(arrival + 1, january("06 10:00"), january("06 11:00"))
  expect check([Pass { ..day_pass, runs_out }]) == block.check(pacific(), car)
  expect search([Pass { ..day_pass, runs_out }], 120) == block.search(pacific(), car, 120, [])
  expect check([Pass { ..day_pass, runs_out: january("06 11:00") + 1 }]).stay.departure
    == january("06 11:00") + 1

  // The limit's second hour is the next morning's first.
  expect check([pass(resident, "06 20:00")], Query { ..car, arrival: january("06 17:00") }).stay
    == until("07 09:00", two_hours)
}

test "a ban is back from the second that its pass runs out" {
  truck = Query { ..car, position: 500 }
  runs_out = january("06 10:15") + 30
  expect check([Pass { permit: commercial, runs_out }], truck) == Answer {
    stay: Stay { departure: runs_out, sign: loading },
    longer: Stretch { from: 1200, to: 8000, position: 1200, stay: until("06 11:00", two_hours) },
  }

  expect check([pass(commercial, "06 13:00")], Query { ..truck, permits: [resident] }).stay
    == until("07 07:00", loading)

  van = Query { ..car, position: 3500, arrival: january("09 08:00") }
  expect check([pass(mover, "09 12:00")], van).stay == until("09 12:00", closure)
}

test "a permit that's shown twice lasts until the later time" {
  earlier = pass(resident, "06 12:00")
  expect check(each([day_pass, earlier], [earlier, day_pass])).stay == until_three
  expect check([each(day_pass, earlier)], Query { ..car, permits: [resident] }).stay
    == until_sweeping
}

test "a search's need may end as the pass runs out, but not a minute later" {
  expect search([day_pass], 360) == Offers {
    soonest: soonest(arrival, 2000, 1200, 8000, until_three),
    here: Here { start: arrival, stay: until_three },
  }

  expect search([day_pass], 361) == Offers {
    soonest: soonest(arrival, 6000, 6000, 8000, until_sweeping),
    here: Here { start: january("06 16:00"), stay: until_morning },
  }
}

test "waiting for a space uses up the pass" {
  noon = january("06 12:00")
  far_end = Space { from: 6000, to: 8000 }
  middle = Space { from: 1200, to: 6000, free_at: noon }
  expect search([day_pass], 180, [far_end, middle]) == Offers {
    soonest: soonest(noon, 2000, 1200, 6000, until_three),
    here: Here { start: noon, stay: until_three },
  }

  start = january("06 16:00")
  expect search([day_pass], 180, [far_end, Space { ..middle, free_at: noon + 1 }]) == Offers {
    soonest: soonest(start, 2000, 0, 6000, until_morning),
    here: Here { start, stay: until_morning },
  }
}

test "the first pass whose time is out of range is refused, even if no sign names it" {
  bad = Pass {
    permit: each(resident, 99),
    runs_out: each(-1, max_time + 1, Int.min_value(), Int.max_value()),
  }

  expect check([day_pass, bad]) fails :bad_pass(1)
  expect search([day_pass, bad], 180) fails :bad_pass(1)
  expect check([bad, day_pass, bad], Query { ..car, permits: [resident] }) fails :bad_pass(0)
}

test "the first time and the last are accepted" {
  first = [Pass { ..day_pass, runs_out: 0 }]
  expect check(first) == check([])
  expect search(first, 180) == search([], 180)

  last = [Pass { ..day_pass, runs_out: max_time }]
  for_good = Query { ..car, permits: [resident] }
  expect check(last) == check([], for_good)
  expect search(last, 180) == search([], 180, [], for_good)
}

test "a refusal blames the times, then a pass, and then the need" {
  bad = [Pass { ..day_pass, runs_out: -1 }]
  backward = Query { ..car, horizon: arrival - 1 }
  expect search(bad, 0, [Space { from: 900, to: 900 }]) fails :bad_pass(0)
  expect search(bad, 0, [], backward) fails :bad_times
  expect check(bad, backward) fails :bad_times
}
