import ./helpers { at, daily, utc }
import ./obstacle { Space }
import ./schedule { Schedule }
import ./sign { Sign }
import ./visit { Stay, Visit }

const day = 86_400
const noon = at("2027-01-06 12:00")
const ban = Sign { rule: :no_parking, from: 0, to: 1000 }

// For a car of 5 m, on a curb of 10 m.
fn start_of(need: Int, signs: [Sign], taken: [Space] = [], horizon: Time = max_time) -> Time? {
  zone = utc()
  visit = Visit { signs, zone, permits: [], arrival: noon }
  first_start(Search { visit, need, taken, horizon }, 0, 1000, 500, noon)
}

test "the vehicle waits until its whole length is free" {
  taken = [
    Space { from: 900, to: 1000, free_at: noon + 30 },
    Space { from: 0, to: 500, free_at: noon + 90 },
    Space { from: 499, to: 501, free_at: noon + 20 },
  ]

  expect start_of(60, [], taken) == noon + 30
  expect start_of(60, [], [Space { from: 499, to: 501 }]) is none
}

test "a gap between two signs has to hold the whole need" {
  mornings = Sign { ..ban, schedule: Schedule { hours: [daily(0, 14)] } }
  evenings = Sign { ..ban, schedule: Schedule { hours: [daily(16, 24)] } }
  expect start_of(7200, [mornings, evenings]) == noon + 7200
  expect start_of(7260, [mornings, evenings], horizon: noon + 400 * day) is none
}

test "the need has to end by the horizon" {
  closure = Sign { ..ban, schedule: Schedule { ends: noon + 100 } }
  expect start_of(60, [closure], horizon: noon + 160) == noon + 100
  expect start_of(60, [closure], horizon: noon + 159) is none
}

test "a start is found on either side of the end of a round" {
  ends = noon + first_round * each(1, 2, 50) + each(-3601, -3600, -3599, -1, 0, 1)
  expect start_of(3600, [Sign { ..ban, schedule: Schedule { ends } }]) == ends
}

test "a need that's longer than a round is held to a sign in its last second" {
  need = first_round * each(1, 2, 50) + each(-60, 0, 60)
  in_the_way = Schedule { starts: noon + need - 1, ends: noon + need + 5 }
  expect start_of(need, [Sign { ..ban, schedule: in_the_way }]) == noon + need + 5
  expect start_of(need, [Sign { ..ban, schedule: Schedule { starts: noon + need } }]) == noon
}

test "a limit that's longer than a round is counted across rounds" {
  limit = Sign { ..ban, rule: :limit(100 * 1440), schedule: Schedule { ends: noon + 300 * day } }
  expect start_of(100 * day + 60, [limit]) == noon + 200 * day
}

const open_ended = Stay { departure: max_time, sign: none }

// Looks for an hour from noon, for a car of 5 m that would like to be 20 m along a curb of 50 m.
fn nearest(taken: [Space], signs: [Sign] = []) -> Stretch? {
  zone = utc()
  visit = Visit { signs, zone, permits: [], arrival: noon - 600 }
  spot = Spot { position: 2000, length: 500, curb_length: 5000 }
  nearest_served(Search { visit, need: 3600, taken, horizon: max_time }, spot, noon)
}

fn space(from: Int, to: Int) -> Space { Space { from, to } }

test "the nearest position takes the shortest move, ahead or behind, and may touch a space" {
  expect nearest([space(1500, 2999)])
    == Stretch { from: 2999, to: 5000, position: 2999, stay: open_ended }
  expect nearest([space(1501, 3000)])
    == Stretch { from: 0, to: 1501, position: 1001, stay: open_ended }
  expect nearest([space(2500, 9000), space(-50, 2000)])
    == Stretch { from: 2000, to: 2500, position: 2000, stay: open_ended }
}

test "a gap between spaces that's a centimeter too short is passed over" {
  expect nearest([space(2999, 4500), space(499, 2500)])?.position == 4500
  expect nearest([space(2999, 4501), space(499, 2500)]) is none
}

test "a space is free from the second that it gives" {
  expect nearest([Space { from: 0, to: 5000, free_at: noon }])?.position == 2000
  expect nearest([Space { from: 0, to: 5000, free_at: noon + 1 }]) is none
}

test "of two positions that are as near, the longer stay from the start wins, and then the one behind" {
  behind = Sign { rule: :limit(60), from: 0, to: 1500 }
  expect nearest([space(1500, 3000)], [behind])?.position == 3000
  expect nearest([space(1500, 3000)], [Sign { ..behind, to: 5000 }])
    == Stretch { from: 0, to: 1500, position: 1000, stay: Stay { departure: noon + 3600, sign: 0 } }
}
