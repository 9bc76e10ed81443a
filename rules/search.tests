import ./helpers { at, daily, utc }
import ./obstacle { Space }
import ./schedule { Schedule }
import ./sign { Sign }
import ./visit { Visit }

const day = 86_400
const noon = at("2027-01-06 12:00")
const ban = Sign { rule: :no_parking, from: 0, to: 1000 }

// For a car of 5 m, on a curb of 10 m.
fn start_of(need: Int, signs: [Sign], taken: [Space] = [], horizon: Time = max_time) -> Time? {
  zone = utc()
  visit = Visit { signs, zone, permits: [], arrival: noon }
  first_start(Search { visit, need, taken, horizon }, 0, 1000, 500, noon)
}

test "the vehicle waits until its whole length is free" {
  taken = [
    Space { from: 900, to: 1000, free_at: noon + 30 },
    Space { from: 0, to: 500, free_at: noon + 90 },
    Space { from: 499, to: 501, free_at: noon + 20 },
  ]

  expect start_of(60, [], taken) == noon + 30
  expect start_of(60, [], [Space { from: 499, to: 501 }]) is none
}

test "a gap between two signs has to hold the whole need" {
  mornings = Sign { ..ban, schedule: Schedule { hours: [daily(0, 14)] } }
  evenings = Sign { ..ban, schedule: Schedule { hours: [daily(16, 24)] } }
  expect start_of(7200, [mornings, evenings]) == noon + 7200
  expect start_of(7260, [mornings, evenings], horizon: noon + 400 * day) is none
}

test "the need has to end by the horizon" {
  closure = Sign { ..ban, schedule: Schedule { ends: noon + 100 } }
  expect start_of(60, [closure], horizon: noon + 160) == noon + 100
  expect start_of(60, [closure], horizon: noon + 159) is none
}

test "a start is found on either side of the end of a round" {
  ends = noon + first_round * each(1, 2, 50) + each(-3601, -3600, -3599, -1, 0, 1)
  expect start_of(3600, [Sign { ..ban, schedule: Schedule { ends } }]) == ends
}

test "a need that's longer than a round is held to a sign in its last second" {
  need = first_round * each(1, 2, 50) + each(-60, 0, 60)
  in_the_way = Schedule { starts: noon + need - 1, ends: noon + need + 5 }
  expect start_of(need, [Sign { ..ban, schedule: in_the_way }]) == noon + need + 5
  expect start_of(need, [Sign { ..ban, schedule: Schedule { starts: noon + need } }]) == noon
}

test "a limit that's longer than a round is counted across rounds" {
  limit = Sign { ..ban, rule: :limit(100 * 1440), schedule: Schedule { ends: noon + 300 * day } }
  expect start_of(100 * day + 60, [limit]) == noon + 200 * day
}
