// Says what's legal, one second and one point of the curb at a time. This is what the claims mean,
// and none of it is built. It shares only `Schedule.is_posted` with the code.

import ./clock { Time, TimeZone }
import ./sign { Sign }

pub spec fn is_posted(sign: Sign, zone: TimeZone, now: Time) -> Bool {
  sign.schedule.is_posted(now, zone.offset_at(now))
}

pub spec fn allows_longer(a: Sign, b: Sign) -> Bool {
  match b.rule {
    :no_parking => a.rule is not :no_parking
    :limit(shorter) => a.rule is :free or (a.rule is :limit(minutes) and minutes > shorter)
    :free => false
  }
}

// `neighbors` are the signs that cover the point in question.
pub spec fn is_in_force(sign: Sign, neighbors: [Sign], zone: TimeZone, now: Time) -> Bool {
  is_posted(sign, zone, now) and not any other in neighbors {
    other.precedence > sign.precedence
      and allows_longer(other, sign)
      and is_posted(other, zone, now)
  }
}

// Counts the seconds of a stay during which a sign is in force.
pub spec fn counted(
  sign: Sign,
  neighbors: [Sign],
  zone: TimeZone,
  arrival: Time,
  departure: Time,
) -> Int {
  claim result >= 0

  if departure <= arrival { return 0 }
  counted(sign, neighbors, zone, arrival, departure - 1)
    + Int(is_in_force(sign, neighbors, zone, departure - 1))
}

pub spec fn obeys(
  sign: Sign,
  neighbors: [Sign],
  zone: TimeZone,
  arrival: Time,
  departure: Time,
) -> Bool {
  match sign.rule {
    :no_parking => counted(sign, neighbors, zone, arrival, departure) == 0
    :limit(minutes) => counted(sign, neighbors, zone, arrival, departure) <= minutes * 60
    :free => true
  }
}

// A limit that isn't positive is refused before any stay is worked out.
pub spec fn is_sound(sign: Sign) -> Bool {
  if sign.rule is :limit(minutes) { minutes > 0 }
}

// ---- Lemmas ----

pub proof fn count_over_phase(
  sign: Sign,
  neighbors: [Sign],
  zone: TimeZone,
  arrival: Time,
  start: Time,
  end: Time,
  is_on: Bool,
) {
  require arrival <= start <= end
  require every now: Time {
    if start <= now < end { is_in_force(sign, neighbors, zone, now) == is_on }
  }

  claim counted(sign, neighbors, zone, arrival, end)
    == counted(sign, neighbors, zone, arrival, start) + if is_on { end - start } else { 0 }

  if start < end {
    count_over_phase(sign, neighbors, zone, arrival, start, end - 1, is_on)
  }
}

pub proof fn count_never_falls(
  sign: Sign,
  neighbors: [Sign],
  zone: TimeZone,
  arrival: Time,
  early: Time,
  late: Time,
) {
  require early <= late
  claim counted(sign, neighbors, zone, arrival, early)
    <= counted(sign, neighbors, zone, arrival, late)

  if early < late {
    count_never_falls(sign, neighbors, zone, arrival, early, late - 1)
  }
}
