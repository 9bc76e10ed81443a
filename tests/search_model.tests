// A slow model of a search. A search is defined by `check`, which has a model of its own, so this
// asks `check` at every position, for one start after another.

import /curb { Curb, Here, Offers, Query, Soonest }
import /rules/clock { TimeZone }
import /rules/obstacle { Space }
import /rules/sign { Pass }
import /rules/stretch { Stretch }
import /rules/visit { Stay }

pub data Request {
  curb: Curb,
  city: read TimeZone,
  query: Query,
  minutes: Int,
  taken: [Space],
  passes: [Pass] = [],
}

// Returns the stay at a position, if that serves at a start.
fn Request.served(self, position: Int, start: Int) -> Stay? {
  end = position + @query.length
  leaves = start + @minutes * 60
  if position < 0 or end > @curb.length or start < @query.arrival or leaves > @query.horizon {
    return none
  }

  for space in @taken {
    is_free = space.free_at is some(free_at) and start >= free_at
    if not is_free and max(position, space.from) < min(end, space.to) { return none }
  }

  answer = @curb.check_with_passes(
    @city,
    Query { ..@query, position, arrival: start },
    @passes,
  ) catch _ {
    panic("the query is sound")
  }

  if answer.stay.departure >= leaves { answer.stay } else { none }
}

fn Request.soonest_at(self, start: Int) -> Soonest? {
  var options = List<Stretch>()
  for position in 0..@curb.length {
    stay = @served(position, start) else continue
    var first = position, last = position
    while @served(first - 1, start) is not none { first -= 1 }
    while @served(last + 1, start) is not none { last += 1 }
    options.push(Stretch { from: first, to: last + @query.length, position, stay })
  }

  stretch = try options.min_by(
    each => ((each.position - @query.position).abs(), -each.stay.departure, each.position)
  )
  Soonest { start, stretch }
}

pub fn Request.model(self, starts: [Int]) -> Offers {
  var soonest: Soonest? = none
  for start in starts.sorted() {
    if soonest is none { soonest = @soonest_at(start) }
    if @served(@query.position, start) is some(stay) {
      return Offers { soonest, here: Here { start, stay } }
    }
  }

  Offers { soonest, here: none }
}
