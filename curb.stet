// Says whether a vehicle may stay at a curb, and until when.

must only panic explicitly

import ./rules/clock { Time, TimeZone, max_time }
import ./rules/flaw { Flaw, find_flaw, is_first_flaw, is_flawless }
import ./rules/law
import ./rules/obstacle { Search, Space }
import ./rules/search { first_start, nearest_served }
import ./rules/sign { Pass, Sign }
import ./rules/stretch { Spot, Stretch, nearest_stretch }
import ./rules/timeline { Span }
import ./rules/visit { Stay, Visit }

// One side of a street, from 0 to `length` centimeters. Where it has no sign, anyone may park.
pub data Curb { length: Int, signs: [Sign] }

pub data Query {
  // The vehicle reaches from here up to `position + length`, in centimeters.
  position: Int,
  length: Int,
  // The caller's own numbers for permits, as in a sign's `lifted_by`. These never run out.
  permits: [Int] = [],
  // A Unix time, in seconds.
  arrival: Int,
  // The Unix time up to which to look, such as a month after the arrival. It may be `max_time`.
  horizon: Int,
}

pub data Answer {
  // How long the vehicle may stay where it is.
  stay: Stay,
  // The nearest stretch of this curb that allows longer, for the same arrival and horizon.
  longer: Stretch?,
}

// The earliest start at which any position serves. Of those that do, the stretch has the nearest to
// the one that was wanted, and the stay there from that start.
pub data Soonest { start: Time, stretch: Stretch }

// The earliest start at which the wanted position serves, and the stay there from that start.
pub data Here { start: Time, stay: Stay }

// An offer is absent if nothing fits it before the horizon.
pub data Offers { soonest: Soonest?, here: Here? }

pub data BadSign { index: Size, flaw: Flaw }

pub type Problem =
  // The curb's length isn't positive.
  | bad_curb
  | bad_sign(BadSign)
  // The vehicle's length isn't positive, or it reaches past an end of the curb.
  | bad_vehicle
  // The arrival or the horizon isn't from 0 to `max_time`, or the horizon isn't after the arrival.
  | bad_times
  // A search's need is under a minute, or longer than from the arrival to the horizon.
  | bad_need
  // The index of a taken space whose `to` isn't past its `from`, or whose `free_at` isn't from 0 to
  // `max_time`.
  | bad_space(Size)
  // The index of a pass whose `runs_out` isn't from 0 to `max_time`.
  | bad_pass(Size)

// Returns the first thing that's wrong with a curb. `check` refuses such a curb too, but this finds
// it as it's loaded.
export fn Curb.problem(self) -> Problem? {
  claim never panics
  claim terminates
  claim (result is none) == is_well_made(self)
  claim if result is some(problem) { is_wrong_with(self, problem) }

  if @length <= 0 { return :bad_curb }
  for index, sign in @signs {
    if find_flaw(sign) is some(flaw) { return :bad_sign(BadSign { index, flaw }) }
  }

  none
}

// Says how long a vehicle may stay, and where it could stay longer. It keeps nothing, and the
// answer has nothing to free.
export fn Curb.check(self, zone: TimeZone, query: Query) -> Answer fails Problem {
  claim never panics
  claim terminates
  claim succeeds == is_sensible(self, query, [])
  claim if succeeds { is_right(result, self, zone, query, []) }
  claim if fails Problem(problem) { is_the_reason(problem, self, query, []) }

  @check_with_passes(zone, query, [])
}

// Does what `check` does, for a driver who has permits that run out as well as those in the query.
export fn Curb.check_with_passes(self, zone: TimeZone, query: Query, passes: [Pass]) -> Answer
    fails Problem {
  claim never panics
  claim terminates
  claim succeeds == is_sensible(self, query, passes)
  claim if succeeds { is_right(result, self, zone, query, passes) }
  claim if fails Problem(problem) { is_the_reason(problem, self, query, passes) }

  Span { from: arrival, to: horizon } = @validate(query, passes)
  visit = Visit { signs: @signs, zone, permits: query.permits, passes, arrival }
  stay = visit.stay(query.position, query.position + query.length, horizon)
  if stay.departure == horizon { return Answer { stay, longer: none } }

  spot = Spot { position: query.position, length: query.length, curb_length: @length }
  Answer { stay, longer: nearest_stretch(visit, spot, stay.departure + 1, horizon) }
}

// Says when and where a vehicle can first park for `minutes` of real time, and when it first can at
// the query's position. A position serves at a start if the vehicle overlaps no space that's taken
// then, and `check` allows it that long from then. It keeps nothing, and the offers have nothing to
// free.
export fn Curb.search(self, zone: TimeZone, query: Query, minutes: Int, taken: [Space]) -> Offers
    fails Problem {
  claim never panics
  claim terminates
  claim succeeds == is_sensible_search(self, query, minutes, taken, [])
  claim if succeeds {
    is_right_soonest(result.soonest, self, zone, query, minutes, taken, [])
  }

  claim if succeeds {
    is_right_here(result.here, self, zone, query, minutes, taken, [])
  }

  claim if fails Problem(problem) {
    is_the_search_reason(problem, self, query, minutes, taken, [])
  }

  @search_with_passes(zone, query, minutes, taken, [])
}

// Does what `search` does, for a driver who has permits that run out as well as those in the query.
export fn Curb.search_with_passes(
  self,
  zone: TimeZone,
  query: Query,
  minutes: Int,
  taken: [Space],
  passes: [Pass],
) -> Offers fails Problem {
  claim never panics
  claim terminates
  claim succeeds == is_sensible_search(self, query, minutes, taken, passes)
  claim if succeeds {
    is_right_soonest(result.soonest, self, zone, query, minutes, taken, passes)
  }

  claim if succeeds {
    is_right_here(result.here, self, zone, query, minutes, taken, passes)
  }

  claim if fails Problem(problem) {
    is_the_search_reason(problem, self, query, minutes, taken, passes)
  }

  Span { from: arrival, to: horizon } = @validate(query, passes)
  if not 1 <= minutes <= (horizon - arrival) / 60 { fail :bad_need }
  if taken.find_where(space => not space.is_valid()) is some(index) { fail :bad_space(index) }

  Query { position, length, permits, .. } = query
  visit = Visit { signs: @signs, zone, permits, passes, arrival }
  search = Search { visit, need: minutes * 60, taken, horizon }
  start = first_start(search, 0, @length, length, arrival)
    else return Offers { soonest: none, here: none }
  stretch = nearest_served(search, Spot { position, length, curb_length: @length }, start)
    else panic("some position serves at the first start")
  soonest = Soonest { start, stretch }
  if stretch.position == position {
    return Offers { soonest, here: Here { start, stay: stretch.stay } }
  }

  later = first_start(search, position, position + length, length, start)
    else return Offers { soonest, here: none }
  stay = search.visit_from(later).stay(position, position + length, horizon)
  Offers { soonest, here: Here { start: later, stay } }
}

// Refuses a bad curb, vehicle, time or pass, and otherwise returns the time from the arrival to the
// horizon.
fn Curb.validate(self, query: Query, passes: [Pass]) -> Span fails Problem {
  if @problem() is some(problem) { fail problem }
  if query.length <= 0 or not 0 <= query.position <= @length - query.length { fail :bad_vehicle }
  arrival = Time.of(query.arrival) else fail :bad_times
  horizon = Time.of(query.horizon) else fail :bad_times
  if horizon <= arrival { fail :bad_times }
  if passes.find_where(pass => not pass.is_valid()) is some(index) { fail :bad_pass(index) }

  Span { from: arrival, to: horizon }
}

pub spec fn is_well_made(curb: Curb) -> Bool {
  curb.length > 0 and every sign in curb.signs { is_flawless(sign) }
}

// The curb has this problem, and none that comes before it.
pub spec fn is_wrong_with(curb: Curb, problem: Problem) -> Bool {
  if curb.length <= 0 { return problem is :bad_curb }
  problem is :bad_sign(bad)
    and bad.index < curb.signs.size
    and is_first_flaw(curb.signs[bad.index], bad.flaw)
    and every earlier in curb.signs[..bad.index] { is_flawless(earlier) }
}

pub spec fn is_on_curb(curb: Curb, query: Query) -> Bool {
  0 <= query.position < query.position + query.length <= curb.length
}

pub spec fn has_sensible_times(query: Query) -> Bool {
  0 <= query.arrival < query.horizon <= max_time
}

pub spec fn is_sensible(curb: Curb, query: Query, passes: [Pass]) -> Bool {
  is_well_made(curb)
    and is_on_curb(curb, query)
    and has_sensible_times(query)
    and every pass in passes { law.is_sound_pass(pass) }
}

// A refusal blames the curb first, then the vehicle, then the times, and then the first bad pass.
pub spec fn is_the_reason(problem: Problem, curb: Curb, query: Query, passes: [Pass]) -> Bool {
  if not is_well_made(curb) { return is_wrong_with(curb, problem) }
  if not is_on_curb(curb, query) { return problem is :bad_vehicle }
  if not has_sensible_times(query) { return problem is :bad_times }
  problem is :bad_pass(index)
    and index < passes.size
    and not law.is_sound_pass(passes[index])
    and every earlier in passes[..index] { law.is_sound_pass(earlier) }
}

pub spec fn is_right(
  answer: Answer,
  curb: Curb,
  zone: TimeZone,
  query: Query,
  passes: [Pass],
) -> Bool {
  if not is_sensible(curb, query, passes) { return false }

  Query { position, length, permits, arrival, horizon } = query
  visit = Visit { signs: curb.signs, zone, permits, passes, arrival }
  departure = answer.stay.departure
  is_the_latest = arrival <= departure <= horizon
    and law.is_legal(visit, position, position + length, departure)
    and law.is_forced(visit, position, position + length, answer.stay, horizon)
    and law.names_the_first(visit, position, position + length, answer.stay)
  if departure >= horizon { return is_the_latest and answer.longer is none }

  allows_longer = if answer.longer is some(stretch) {
    law.is_offer(visit, stretch, length, curb.length, departure + 1, horizon)
  }

  is_the_nearest = every other in 0..=curb.length - length {
    if law.is_legal(visit, other, other + length, departure + 1) {
      law.is_as_near(answer.longer, position, other)
        and answer.longer is some(stretch)
        and law.wins_a_tie(visit, stretch, length, position, other, horizon)
    }
  }

  is_the_latest and allows_longer and is_the_nearest
}

pub spec fn is_sensible_need(query: Query, minutes: Int) -> Bool {
  minutes >= 1 and query.arrival + minutes * 60 <= query.horizon
}

pub spec fn is_sensible_search(
  curb: Curb,
  query: Query,
  minutes: Int,
  taken: [Space],
  passes: [Pass],
) -> Bool {
  is_sensible(curb, query, passes)
    and is_sensible_need(query, minutes)
    and every space in taken { law.is_sound_space(space) }
}

// A search's refusal blames what `check` would, then the need, and then the first bad space.
pub spec fn is_the_search_reason(
  problem: Problem,
  curb: Curb,
  query: Query,
  minutes: Int,
  taken: [Space],
  passes: [Pass],
) -> Bool {
  if not is_sensible(curb, query, passes) { return is_the_reason(problem, curb, query, passes) }
  if not is_sensible_need(query, minutes) { return problem is :bad_need }
  problem is :bad_space(index)
    and index < taken.size
    and not law.is_sound_space(taken[index])
    and every earlier in taken[..index] { law.is_sound_space(earlier) }
}

pub spec fn search_of(
  curb: Curb,
  zone: TimeZone,
  query: Query,
  minutes: Int,
  taken: [Space],
  passes: [Pass],
) -> Search {
  require is_sensible_search(curb, query, minutes, taken, passes)

  visit = Visit { signs: curb.signs, zone, permits: query.permits, passes, arrival: query.arrival }
  Search { visit, need: minutes * 60, taken, horizon: query.horizon }
}

pub spec fn is_right_soonest(
  offer: Soonest?,
  curb: Curb,
  zone: TimeZone,
  query: Query,
  minutes: Int,
  taken: [Space],
  passes: [Pass],
) -> Bool {
  if not is_sensible_search(curb, query, minutes, taken, passes) { return false }

  Query { position, length, arrival, horizon, .. } = query
  search = search_of(curb, zone, query, minutes, taken, passes)
  is_the_earliest = every sooner in arrival..(offer?.start else horizon) {
    not law.serves_somewhere(search, 0, curb.length, length, sooner)
  }

  is_the_earliest
    and if offer is some(Soonest { start, stretch }) {
      arrival <= start
        and law.is_served_stretch(search, stretch, length, curb.length, start)
        and law.is_nearest_served(search, stretch, position, length, curb.length, start)
    }
}

pub spec fn is_right_here(
  offer: Here?,
  curb: Curb,
  zone: TimeZone,
  query: Query,
  minutes: Int,
  taken: [Space],
  passes: [Pass],
) -> Bool {
  if not is_sensible_search(curb, query, minutes, taken, passes) { return false }

  Query { position, length, arrival, horizon, .. } = query
  search = search_of(curb, zone, query, minutes, taken, passes)
  is_the_earliest = every sooner in arrival..(offer?.start else horizon) {
    not law.serves(search, position, position + length, sooner)
  }

  is_the_earliest
    and if offer is some(Here { start, stay }) {
      there = Stretch { from: position, to: position + length, position, stay }
      arrival <= start
        and law.serves(search, position, position + length, start)
        and law.is_the_stay_at(Visit { ..search.visit, arrival: start }, there, length, horizon)
    }
}
