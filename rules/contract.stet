// Says when each exported call refuses, what it then blames, and which answer is right. The claims
// in curb.stet are in these words. Like the law, none of this is built, and it calls none of the
// code.

import /curb { Answer, Curb, Here, Problem, Query, Soonest }
import ./clock { TimeZone, max_time }
import ./flaw { is_first_flaw, is_flawless }
import ./law
import ./obstacle { Search, Space }
import ./sign { Pass }
import ./stretch { Stretch }
import ./visit { Visit }

pub spec fn is_well_made(curb: Curb) -> Bool {
  curb.length > 0 and every sign in curb.signs { is_flawless(sign) }
}

// The curb has this problem, and none that comes before it.
pub spec fn is_wrong_with(curb: Curb, problem: Problem) -> Bool {
  if curb.length <= 0 { return problem is :bad_curb }
  problem is :bad_sign(bad)
    and bad.index < curb.signs.size
    and is_first_flaw(curb.signs[bad.index], bad.flaw)
    and every earlier in curb.signs[..bad.index] { is_flawless(earlier) }
}

// ---- Checks ----

// The arguments of a check.
pub data CheckCall { curb: Curb, zone: read TimeZone, query: Query, passes: [Pass] }

spec fn CheckCall.is_on_curb(self) -> Bool {
  0 <= @query.position < @query.position + @query.length <= @curb.length
}

spec fn CheckCall.has_sensible_times(self) -> Bool {
  0 <= @query.arrival < @query.horizon <= max_time
}

pub spec fn CheckCall.is_sensible(self) -> Bool {
  is_well_made(@curb)
    and @is_on_curb()
    and @has_sensible_times()
    and every pass in @passes { law.is_sound_pass(pass) }
}

// A refusal blames the curb first, then the vehicle, then the times, and then the first bad pass.
pub spec fn CheckCall.is_the_reason(self, problem: Problem) -> Bool {
  if not is_well_made(@curb) { return is_wrong_with(@curb, problem) }
  if not @is_on_curb() { return problem is :bad_vehicle }
  if not @has_sensible_times() { return problem is :bad_times }
  problem is :bad_pass(index)
    and index < @passes.size
    and not law.is_sound_pass(@passes[index])
    and every earlier in @passes[..index] { law.is_sound_pass(earlier) }
}

spec fn CheckCall.visit(self) -> Visit {
  require @has_sensible_times()

  Query { permits, arrival, .. } = @query
  Visit { signs: @curb.signs, zone: @zone, permits, passes: @passes, arrival }
}

pub spec fn CheckCall.is_right(self, answer: Answer) -> Bool {
  if not @is_sensible() { return false }

  Query { position, length, arrival, horizon, .. } = @query
  visit = @visit()
  departure = answer.stay.departure
  is_the_latest = arrival <= departure <= horizon
    and law.is_legal(visit, position, position + length, departure)
    and law.is_forced(visit, position, position + length, answer.stay, horizon)
    and law.names_the_first(visit, position, position + length, answer.stay)
  if departure >= horizon { return is_the_latest and answer.longer is none }

  allows_longer = if answer.longer is some(stretch) {
    law.is_offer(visit, stretch, length, @curb.length, departure + 1, horizon)
  }

  is_the_nearest = every other in 0..=@curb.length - length {
    if law.is_legal(visit, other, other + length, departure + 1) {
      law.is_as_near(answer.longer, position, other)
        and answer.longer is some(stretch)
        and law.wins_a_tie(visit, stretch, length, position, other, horizon)
    }
  }

  is_the_latest and allows_longer and is_the_nearest
}

// ---- Searches ----

// The arguments of a search, which has all those of a check.
pub data SearchCall { check: CheckCall, minutes: Int, taken: [Space] }

spec fn SearchCall.has_sensible_need(self) -> Bool {
  @minutes >= 1 and @check.query.arrival + @minutes * 60 <= @check.query.horizon
}

pub spec fn SearchCall.is_sensible(self) -> Bool {
  @check.is_sensible()
    and @has_sensible_need()
    and every space in @taken { law.is_sound_space(space) }
}

// A search's refusal blames what a check's would, then the need, and then the first bad space.
pub spec fn SearchCall.is_the_reason(self, problem: Problem) -> Bool {
  if not @check.is_sensible() { return @check.is_the_reason(problem) }
  if not @has_sensible_need() { return problem is :bad_need }
  problem is :bad_space(index)
    and index < @taken.size
    and not law.is_sound_space(@taken[index])
    and every earlier in @taken[..index] { law.is_sound_space(earlier) }
}

pub spec fn SearchCall.search(self) -> Search {
  require @is_sensible()

  Search {
    visit: @check.visit(),
    need: @minutes * 60,
    taken: @taken,
    horizon: @check.query.horizon,
  }
}

pub spec fn SearchCall.is_right_soonest(self, offer: Soonest?) -> Bool {
  if not @is_sensible() { return false }

  Query { position, length, arrival, horizon, .. } = @check.query
  curb_length = @check.curb.length
  search = @search()
  is_the_earliest = every sooner in arrival..(offer?.start else horizon) {
    not law.serves_somewhere(search, 0, curb_length, length, sooner)
  }

  is_the_earliest
    and if offer is some(Soonest { start, stretch }) {
      arrival <= start
        and law.is_served_stretch(search, stretch, length, curb_length, start)
        and law.is_nearest_served(search, stretch, position, length, curb_length, start)
    }
}

pub spec fn SearchCall.is_right_here(self, offer: Here?) -> Bool {
  if not @is_sensible() { return false }

  Query { position, length, arrival, horizon, .. } = @check.query
  search = @search()
  is_the_earliest = every sooner in arrival..(offer?.start else horizon) {
    not law.serves(search, position, position + length, sooner)
  }

  is_the_earliest
    and if offer is some(Here { start, stay }) {
      there = Stretch { from: position, to: position + length, position, stay }
      arrival <= start
        and law.serves(search, position, position + length, start)
        and law.is_the_stay_at(Visit { ..search.visit, arrival: start }, there, length, horizon)
    }
}
