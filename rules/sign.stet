// What one sign asks of a vehicle, given the other signs at the same point of the curb.

must only panic explicitly

import ./clock { Time, TimeZone, max_time }
import ./law
import ./schedule { Schedule }

// A closure, street sweeping, a loading zone and a permit zone are all `no_parking`, and differ in
// their schedules and in the permits that lift them. A `limit` is in minutes. `free` restricts
// nobody, and is for setting other signs aside, as on a holiday.
pub type Rule = no_parking | limit(i32) | free

pub data Sign {
  rule: Rule,
  // The sign covers the curb from here up to `to`, in centimeters.
  from: Int,
  to: Int,
  // A sign sets aside those that have a lower precedence and are stricter than it is.
  precedence: Int = 0,
  schedule: Schedule = Schedule {},
  // A vehicle with any of these permits needn't obey this sign.
  lifted_by: [Int] = [],
}

// A permit that runs out, such as a visitor's day pass.
pub data Pass {
  // The caller's own number for the permit, as in a sign's `lifted_by`.
  permit: Int,
  // The Unix time from which it lifts nothing.
  runs_out: Int,
}

pub fn Pass.is_valid(self) -> Bool { 0 <= @runs_out <= max_time }

pub fn Sign.covers(self, point: Int) -> Bool { @from <= point < @to }

// A sign is live until its dates have ended, even before it goes up. Any other can neither end a
// stay nor set a sign aside, so stays and searches save work by looking only at live ones.
pub fn Sign.is_live(self, now: Time) -> Bool { not @schedule.has_ended(now) }

pub fn Sign.names_any(self, permits: [Int]) -> Bool {
  @lifted_by.any(permit => permits.has(permit))
}

// Returns the seconds that a vehicle may stay while the sign is in force, or none if there's no
// limit.
pub fn Sign.allowance(self) -> Int? {
  match @rule {
    :no_parking => 0
    :limit(minutes) => Int(minutes) * 60
    :free => none
  }
}

// Only a looser sign sets another aside. If a stricter one hid those below it, a permit for a
// loading zone would also lift the street sweeping beneath. And permits play no part in this, or
// lifting one sign could change what another asks, and so shorten a stay.
pub fn Sign.sets_aside(self, other: Sign) -> Bool {
  claim if law.is_sound(self) and law.is_sound(other) {
    result == (@precedence > other.precedence and law.allows_longer(self, other))
  }

  theirs = other.allowance() else return false
  ours = @allowance() else return @precedence > other.precedence
  @precedence > other.precedence and ours > theirs
}

// Whether a sign is in force, which stays so at least until just before `until`.
data Phase { is_in_force: Bool, until: Time }

// It's most of the work of a stay, which takes 4% longer if this is called and not inlined.
inline fn Sign.phase(self, neighbors: [Sign], zone: TimeZone, now: Time) -> Phase {
  proved require law.is_sound(self), every other in neighbors { law.is_sound(other) }
  claim now < result.until or now == max_time
  claim every later: Time {
    if now <= later < result.until {
      law.is_in_force(self, neighbors, zone, later) == result.is_in_force
    }
  }

  clocks = zone.reading(now)
  var until = @schedule.next_change(now, clocks)
  if not @schedule.is_posted(now, clocks.offset) { return Phase { is_in_force: false, until } }

  for other in neighbors {
    invariant 0 <= until <= clocks.until and (now < until or now == max_time)

    if not other.sets_aside(self) { continue }
    steady_until = other.schedule.steady_until(now, clocks.offset)
    if other.schedule.is_posted(now, clocks.offset) {
      return Phase { is_in_force: false, until: min(clocks.until, steady_until) }
    }

    until = min(until, steady_until)
  }

  Phase { is_in_force: true, until }
}

// Returns the first second from `from` on at which the sign is in force, or else `horizon`.
pub fn Sign.next_in_force(
  self,
  neighbors: [Sign],
  zone: TimeZone,
  from: Time,
  horizon: Time,
) -> Time {
  proved require law.is_sound(self), every other in neighbors { law.is_sound(other) }
  proved require from <= horizon
  claim from <= result <= horizon
  claim every now in from..result { not law.is_in_force(self, neighbors, zone, now) }
  claim if result < horizon { law.is_in_force(self, neighbors, zone, result) }

  var now = from
  while now < horizon {
    phase = @phase(neighbors, zone, now)
    if phase.is_in_force { return now }
    now = phase.until
  }

  horizon
}

// Returns when this sign makes a vehicle with no permit leave a point, or `horizon` if it doesn't
// before then. `neighbors` are the signs that cover that point, and need only be the live ones.
pub fn Sign.deadline(
  self,
  neighbors: [Sign],
  zone: TimeZone,
  arrival: Time,
  horizon: Time,
) -> Time {
  proved require law.is_sound(self), every other in neighbors { law.is_sound(other) }
  proved require arrival <= horizon
  claim arrival <= result <= horizon
  claim law.obeys(self, neighbors, zone, arrival, result)
  claim if result < horizon { not law.obeys(self, neighbors, zone, arrival, result + 1) }

  var left = @allowance() else return horizon
  var now = arrival
  while now < horizon {
    invariant @allowance() is some(all)
      and left == all - law.counted(self, neighbors, zone, arrival, now)

    phase = @phase(neighbors, zone, now)
    until = min(phase.until, horizon)
    proof law.count_over_phase(self, neighbors, zone, arrival, now, until, phase.is_in_force)
    if phase.is_in_force {
      if until - now > left {
        proof law.count_over_phase(self, neighbors, zone, arrival, now, now + left, true)
        return now + left
      }

      left -= until - now
    }

    now = until
  }

  horizon
}
