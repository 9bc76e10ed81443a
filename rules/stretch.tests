import ./helpers { at, utc }
import ./sign { Sign }

const noon = at("2027-01-06 12:00")
const horizon = at("2027-01-13 12:00")
const open_ended = Stay { departure: horizon, sign: none }

fn limit(minutes: i32, from: Int, to: Int) -> Sign { Sign { rule: :limit(minutes), from, to } }

// Looks for more than an hour, for a car of 5 m that's 20 m along a curb of 50 m.
fn nearest(signs: [Sign], permits: [Int] = []) -> Stretch? {
  zone = utc()
  spot = Spot { position: 2000, length: 500, curb_length: 5000 }
  nearest_stretch(Visit { signs, zone, permits, arrival: noon }, spot, noon + 3601, horizon)
}

test "the nearest stretch is the one that takes the shortest move, ahead or behind" {
  expect nearest([limit(60, 1500, 2999)])
    == Stretch { from: 2999, to: 5000, position: 2999, stay: open_ended }
  expect nearest([limit(60, 1501, 3000)])
    == Stretch { from: 0, to: 1501, position: 1001, stay: open_ended }
}

test "a gap that's a centimeter too short is passed over" {
  expect nearest([limit(60, 0, 2500), limit(60, 2999, 4500)])?.position == 4500
  expect nearest([limit(60, 0, 2500), limit(60, 3000, 4500)])?.position == 2500
}

test "a stretch runs across signs that all allow longer" {
  signs = [
    limit(60, 0, 2500),
    limit(240, 2500, 2800),
    limit(120, 2800, 3100),
    limit(30, 4000, 9000),
  ]
  expect nearest(signs) == Stretch {
    from: 2500,
    to: 4000,
    position: 2500,
    stay: Stay { departure: noon + 7200, sign: 2 },
  }
}

test "of two that are as near, the longer stay wins, and then the one behind" {
  expect nearest([limit(60, 1500, 3000), limit(120, 0, 1500)])?.position == 3000
  expect nearest([limit(60, 1500, 3000)])?.position == 1000
}

test "there's none if nowhere is better, though a permit may open one" {
  signs = [limit(60, 0, 4000), Sign { rule: :no_parking, from: 4000, to: 5000, lifted_by: [7] }]
  expect nearest(signs) is none
  expect nearest(signs, [7])?.position == 4000
}
