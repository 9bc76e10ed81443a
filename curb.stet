// Says whether a vehicle may stay at a curb, and until when. rules/contract.stet says what the
// claims on these calls mean.

must only panic explicitly

import ./rules/clock { Time, TimeZone }
import ./rules/contract { CheckCall, SearchCall, is_well_made, is_wrong_with }
import ./rules/flaw { Flaw, find_flaw }
import ./rules/obstacle { Search, Space }
import ./rules/search { first_start, nearest_served }
import ./rules/sign { Pass, Sign }
import ./rules/stretch { Spot, Stretch, nearest_stretch }
import ./rules/timeline { Span }
import ./rules/visit { Stay, Visit }

// One side of a street, from 0 to `length` centimeters. Where it has no sign, anyone may park.
pub data Curb { length: Int, signs: [Sign] }

pub data Query {
  // The vehicle reaches from here up to `position + length`, in centimeters.
  position: Int,
  length: Int,
  // The caller's own numbers for permits, as in a sign's `lifted_by`. These never run out.
  permits: [Int] = [],
  // A Unix time, in seconds.
  arrival: Int,
  // The Unix time up to which to look, such as a month after the arrival. It may be `max_time`.
  horizon: Int,
}

pub data Answer {
  // How long the vehicle may stay where it is.
  stay: Stay,
  // The nearest stretch of this curb that allows longer, for the same arrival and horizon.
  longer: Stretch?,
}

// The earliest start at which any position serves. Of those that do, the stretch has the nearest to
// the one that was wanted, and the stay there from that start.
pub data Soonest { start: Time, stretch: Stretch }

// The earliest start at which the wanted position serves, and the stay there from that start.
pub data Here { start: Time, stay: Stay }

// An offer is absent if nothing fits it before the horizon.
pub data Offers { soonest: Soonest?, here: Here? }

pub data BadSign { index: Size, flaw: Flaw }

pub type Problem =
  // The curb's length isn't positive.
  | bad_curb
  | bad_sign(BadSign)
  // The vehicle's length isn't positive, or it reaches past an end of the curb.
  | bad_vehicle
  // The arrival or the horizon isn't from 0 to `max_time`, or the horizon isn't after the arrival.
  | bad_times
  // A search's need is under a minute, or longer than from the arrival to the horizon.
  | bad_need
  // The index of a taken space whose `to` isn't past its `from`, or whose `free_at` isn't from 0 to
  // `max_time`.
  | bad_space(Size)
  // The index of a pass whose `runs_out` isn't from 0 to `max_time`.
  | bad_pass(Size)

// Returns the first thing that's wrong with a curb. `check` refuses such a curb too, but this finds
// it as it's loaded.
export fn Curb.problem(self) -> Problem? {
  claim never panics
  claim terminates
  claim (result is none) == is_well_made(self)
  claim if result is some(problem) { is_wrong_with(self, problem) }

  if @length <= 0 { return :bad_curb }
  for index, sign in @signs {
    if find_flaw(sign) is some(flaw) { return :bad_sign(BadSign { index, flaw }) }
  }

  none
}

// Says how long a vehicle may stay, and where it could stay longer. It keeps nothing, and the
// answer has nothing to free.
export fn Curb.check(self, zone: TimeZone, query: Query) -> Answer fails Problem {
  spec call = CheckCall { curb: self, zone, query, passes: [] }

  claim never panics
  claim terminates
  claim succeeds == call.is_sensible()
  claim if succeeds { call.is_right(result) }
  claim if fails Problem(problem) { call.is_the_reason(problem) }

  @check_with_passes(zone, query, [])
}

// Does what `check` does, for a driver who has permits that run out as well as those in the query.
export fn Curb.check_with_passes(self, zone: TimeZone, query: Query, passes: [Pass]) -> Answer
    fails Problem {
  spec call = CheckCall { curb: self, zone, query, passes }

  claim never panics
  claim terminates
  claim succeeds == call.is_sensible()
  claim if succeeds { call.is_right(result) }
  claim if fails Problem(problem) { call.is_the_reason(problem) }

  Span { from: arrival, to: horizon } = @validate(query, passes)
  visit = Visit { signs: @signs, zone, permits: query.permits, passes, arrival }
  stay = visit.stay(query.position, query.position + query.length, horizon)
  if stay.departure == horizon { return Answer { stay, longer: none } }

  spot = Spot { position: query.position, length: query.length, curb_length: @length }
  Answer { stay, longer: nearest_stretch(visit, spot, stay.departure + 1, horizon) }
}

// Says when and where a vehicle can first park for `minutes` of real time, and when it first can at
// the query's position. A position serves at a start if the vehicle overlaps no space that's taken
// then, and `check` allows it that long from then. It keeps nothing, and the offers have nothing to
// free.
export fn Curb.search(self, zone: TimeZone, query: Query, minutes: Int, taken: [Space]) -> Offers
    fails Problem {
  spec call = SearchCall {
    check: CheckCall { curb: self, zone, query, passes: [] },
    minutes,
    taken,
  }

  claim never panics
  claim terminates
  claim succeeds == call.is_sensible()
  claim if succeeds { call.is_right_soonest(result.soonest) }
  claim if succeeds { call.is_right_here(result.here) }
  claim if fails Problem(problem) { call.is_the_reason(problem) }

  @search_with_passes(zone, query, minutes, taken, [])
}

// Does what `search` does, for a driver who has permits that run out as well as those in the query.
export fn Curb.search_with_passes(
  self,
  zone: TimeZone,
  query: Query,
  minutes: Int,
  taken: [Space],
  passes: [Pass],
) -> Offers fails Problem {
  spec call = SearchCall { check: CheckCall { curb: self, zone, query, passes }, minutes, taken }

  claim never panics
  claim terminates
  claim succeeds == call.is_sensible()
  claim if succeeds { call.is_right_soonest(result.soonest) }
  claim if succeeds { call.is_right_here(result.here) }
  claim if fails Problem(problem) { call.is_the_reason(problem) }

  Span { from: arrival, to: horizon } = @validate(query, passes)
  if not 1 <= minutes <= (horizon - arrival) / 60 { fail :bad_need }
  if taken.find_where(space => not space.is_valid()) is some(index) { fail :bad_space(index) }

  Query { position, length, permits, .. } = query
  visit = Visit { signs: @signs, zone, permits, passes, arrival }
  search = Search { visit, need: minutes * 60, taken, horizon }
  start = first_start(search, 0, @length, length, arrival)
    else return Offers { soonest: none, here: none }
  stretch = nearest_served(search, Spot { position, length, curb_length: @length }, start)
    else panic("some position serves at the first start")
  soonest = Soonest { start, stretch }
  if stretch.position == position {
    return Offers { soonest, here: Here { start, stay: stretch.stay } }
  }

  later = first_start(search, position, position + length, length, start)
    else return Offers { soonest, here: none }
  stay = search.visit_from(later).stay(position, position + length, horizon)
  Offers { soonest, here: Here { start: later, stay } }
}

// Refuses a bad curb, vehicle, time or pass, and otherwise returns the time from the arrival to the
// horizon.
fn Curb.validate(self, query: Query, passes: [Pass]) -> Span fails Problem {
  if @problem() is some(problem) { fail problem }
  if query.length <= 0 or not 0 <= query.position <= @length - query.length { fail :bad_vehicle }
  arrival = Time.of(query.arrival) else fail :bad_times
  horizon = Time.of(query.horizon) else fail :bad_times
  if horizon <= arrival { fail :bad_times }
  if passes.find_where(pass => not pass.is_valid()) is some(index) { fail :bad_pass(index) }

  Span { from: arrival, to: horizon }
}
