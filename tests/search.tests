// Searches on the small caller's block.

import /curb { Curb, Here, Offers, Query }
import /rules/clock { max_time }
import /rules/helpers { pacific }
import /rules/obstacle { Space }
import /rules/sign { Sign }
import /rules/visit { Stay }
import ./block { block, january, loading, resident, soonest, sweeping, two_hours, until }

const arrival = january("06 09:00")
const car = Query { position: 1000, length: 450, arrival, horizon: arrival + 30 * 86_400 }
const far_end = Space { from: 6000, to: 8000 }
const until_sweeping = until("19 06:00", sweeping)
const here_at_four = Here { start: january("06 16:00"), stay: until("07 07:00", loading) }
const no_offers = Offers { soonest: none, here: none }

fn search(position: Int, minutes: Int, taken: [Space] = []) -> Offers {
  block.search(pacific(), Query { ..car, position }, minutes, taken)
}

test "a need that's over the limit is sent past it, or waits for it to end" {
  expect search(1000, each(121, 180))
    == Offers { soonest: soonest(arrival, 6000, 6000, 8000, until_sweeping), here: here_at_four }
}

test "exactly the need is enough" {
  expect search(1000, 120) == Offers {
    soonest: soonest(arrival, 1200, 1200, 8000, until("06 11:00", two_hours)),
    here: Here { start: january("06 13:00"), stay: until("06 15:00", two_hours) },
  }
}

test "a gap between taken spaces has to fit the vehicle" {
  other = Space { from: 5900, to: 6500 }
  expect search(1000, 180, [Space { from: 6950, to: 7500 }, other])
    == Offers { soonest: soonest(arrival, 6500, 6500, 6950, until_sweeping), here: here_at_four }
  expect search(1000, 180, [Space { from: 6949, to: 7500 }, other])
    == Offers { soonest: soonest(arrival, 7500, 7500, 8000, until_sweeping), here: here_at_four }
}

test "a taken space is offered from the second that it's free" {
  free_at = january("06 10:30") + 15
  expect search(1000, 180, [Space { ..far_end, free_at }])
    == Offers { soonest: soonest(free_at, 6000, 6000, 8000, until_sweeping), here: here_at_four }
}

test "a space with no time stays taken" {
  expect search(1000, 180, [far_end]) == Offers {
    soonest: soonest(here_at_four.start, 1000, 0, 6000, here_at_four.stay),
    here: here_at_four,
  }
}

test "a permit lifts the limit, and not a taken space" {
  expect block.search(pacific(), Query { ..car, permits: [resident] }, 180, [far_end]) == Offers {
    soonest: soonest(arrival, 1200, 1200, 6000, until_sweeping),
    here: Here { ..here_at_four, start: january("06 13:00") },
  }
}

test "a long need waits for the weekend, and keeps out of the closure" {
  expect search(3500, 1020, [far_end]) == Offers {
    soonest: soonest(january("08 16:00"), 2550, 1200, 3000, until("11 08:00", two_hours)),
    here: Here { start: january("09 17:00"), stay: until("11 10:00", two_hours) },
  }
}

test "three days are first to be had over the holiday" {
  start = january("15 16:00")
  expect search(2000, 4320, [far_end]) == Offers {
    soonest: soonest(start, 2000, 1200, 6000, until_sweeping),
    here: Here { start, stay: until_sweeping },
  }
}

test "of two positions that are as near, the one that allows longer wins, and then the one behind" {
  expect search(5775, 60, [Space { from: 5775, to: 6225 }])
    == Offers { soonest: soonest(arrival, 6225, 6225, 8000, until_sweeping), here: none }
  expect search(6700, 60, [Space { from: 6700, to: 7150 }])
    == Offers { soonest: soonest(arrival, 6250, 1200, 6700, until_sweeping), here: none }
}

test "the need may end at the horizon, but not a second past it" {
  horizon = january("06 19:00")
  here = Here { ..here_at_four, stay: Stay { departure: horizon, sign: none } }
  expect block.search(pacific(), Query { ..car, horizon }, 180, [far_end])
    == Offers { soonest: soonest(here.start, 1000, 0, 6000, here.stay), here }
  expect block.search(pacific(), Query { ..car, horizon: horizon - 1 }, 180, [far_end]) == no_offers
}

test "a need that nothing serves gets no offers, and isn't refused" {
  expect search(each(1000, 7000), each(28_800, 43_200)) == no_offers
}

test "a need has to be from a minute to the time that's left" {
  expect search(1000, each(0, 43_201, Int.min_value(), Int.max_value())) fails :bad_need
  expect block.search(pacific(), Query { ..car, horizon: arrival + 59 }, 1, []) fails :bad_need
  expect search(7000, 1).here?.start == arrival
}

test "the first bad space is the one that's named" {
  bad = each(
    Space { from: 900, to: 900 },
    Space { from: 901, to: 900 },
    Space { ..far_end, free_at: -1 },
    Space { ..far_end, free_at: max_time + 1 },
  )

  expect search(1000, 180, [Space { from: 0, to: 500 }, bad, bad]) fails :bad_space(1)
}

test "a refusal blames what `check` does, then the need, and then a space" {
  taken = [Space { from: 900, to: 900 }]
  expect search(1000, 0, taken) fails :bad_need
  expect search(7551, 0, taken) fails :bad_vehicle
  expect block.search(pacific(), Query { ..car, horizon: arrival }, 0, taken) fails :bad_times
  expect Curb { ..block, length: 0 }.search(pacific(), car, 0, taken) fails :bad_curb

  signs = [Sign { rule: :limit(0), from: 0, to: 1 }]
  expect Curb { ..block, signs }.search(pacific(), car, 0, taken) fails :bad_sign(_)
}

test "the largest spaces, positions and times don't overflow" {
  far = Int.max_value()
  everywhere = Space { from: Int.min_value(), to: far }
  expect search(1000, 180, [Space { ..everywhere, free_at: 0 }]) == search(1000, 180)
  expect search(1000, 180, [Space { ..everywhere, free_at: max_time }]) == no_offers

  query = Query { ..car, arrival: 0, horizon: max_time }
  offers = Curb { length: far, signs: [] }.search(pacific(), query, max_time / 60, [
    Space { ..everywhere, to: far - 450 },
  ])
  expect offers == Offers {
    soonest: soonest(0, far - 450, far - 450, far, Stay { departure: max_time, sign: none }),
    here: none,
  }
}
