// Compares the library's whole answers with those of its slow models, on random streets. Each test
// also counts its kinds of answer, since the streets have to be busy enough to test something.

import zone
import /curb { Answer, Curb, Query }
import /rules/clock { max_time }
import /rules/schedule { weekdays }
import /rules/sign { Pass }
import ./check_model { model }
import ./search_model { Request }
import ./streets {
  Scale, Setting, Streets, changes, day, eves, some_minutes, some_query, some_spaces,
}

// ---- Checks ----

// Returns the library's answer, which has to be the model's.
fn compare(setting: Setting, curb: Curb, query: Query, passes: [Pass] = []) -> Answer {
  answer = curb.check_with_passes(setting.city, query, passes)
  if passes.is_empty() { expect answer == curb.check(setting.city, query) }
  expect answer == model(curb, setting.clocks, query, setting.scale.grain, passes)
  answer
}

test "the library agrees with the model" {
  set_time_limit(120s)
  setting = Setting(:hours, each(0..eves.size))

  var with_stretch = 0, with_time = 0
  setting.draw(Streets { count: 300, fewest_signs: 0, most_signs: 7 }, (edit rng, curb) => {
    arrival = setting.today + 60 * some_minutes(edit rng, 900)
    query = some_query(edit rng, arrival, arrival + 1800 + 60 * some_minutes(edit rng, 2160))
    answer = compare(setting, curb, query)

    with_stretch += Int(answer.longer is not none)
    with_time += Int(arrival < answer.stay.departure < query.horizon)
  })

  expect with_stretch >= 60 and with_time >= 60
}

fn is_weekend_between(clocks: zone.Zone, arrival: Int, departure: Int) -> Bool {
  first = clocks.to_local(Moment.from_seconds(arrival)).date
  last = clocks.to_local(Moment.from_seconds(departure)).date
  first.weekday() <= 5 and first.monday() != last.monday()
}

test "the library agrees with the model on stays of weeks, from any second" {
  set_time_limit(120s)
  setting = Setting(:weeks, each(0..eves.size), lead: 7 * day, room: 28 * day)

  var with_stretch = 0, after_72_hours = 0, over_a_weekend = 0
  setting.draw(Streets { count: 200, fewest_signs: 1, most_signs: 6 }, (edit rng, curb) => {
    arrival = setting.today + rng.below(7 * day)
    query = some_query(edit rng, arrival, min(arrival + 1 + rng.below(42 * day), max_time))
    Answer { stay, longer } = compare(setting, curb, query)

    with_stretch += Int(longer is not none)
    sign = curb.signs[stay.sign else return]
    after_72_hours += Int(sign.rule == :limit(72 * 60))
    is_paused = sign.rule is :limit(_)
      and sign.schedule.hours.size > 0
      and sign.schedule.hours.all(hours => hours.days == weekdays)
    over_a_weekend += Int(is_paused and is_weekend_between(setting.clocks, arrival, stay.departure))
  })

  expect with_stretch >= 40 and after_72_hours >= 10 and over_a_weekend >= 5
}

test "the library agrees with the model second by second, as the clocks change" {
  set_time_limit(120s)
  setting = Setting(:seconds, each(0..changes.size))
  change = setting.today
  expect setting.city.reading(change - 60).offset != setting.city.reading(change + 60).offset

  var with_stretch = 0, with_odd_seconds = 0
  setting.draw(Streets { count: 200, fewest_signs: 1, most_signs: 7 }, (edit rng, curb) => {
    arrival = change - 240 + rng.below(300)
    query = some_query(edit rng, arrival, arrival + 1 + rng.below(600))
    Answer { stay, longer } = compare(setting, curb, query)

    with_stretch += Int(longer is not none)
    with_odd_seconds += Int(stay.sign is not none and (stay.departure - arrival) % 60 != 0)
  })

  expect with_stretch >= 40 and with_odd_seconds >= 20
}

test "the library agrees with the model when permits run out" {
  set_time_limit(120s)
  scale = each(Scale.all)
  setting = Setting(scale, each(0..eves.size), room: 2 * scale.span)
  streets = Streets { count: 400, fewest_signs: 2, most_signs: 8, spread: 30 * day }

  var as_it_runs_out = 0, afterward = 0
  setting.draw(streets, (edit rng, curb) => {
    query = setting.some_query(edit rng)
    passes = setting.some_passes(edit rng, query)
    stay = compare(setting, curb, query, passes).stay

    sign = curb.signs[stay.sign else return]
    lifting =
      passes.filter(pass => sign.lifted_by.has(pass.permit) and pass.runs_out > query.arrival)
    last = lifting.map(pass => pass.runs_out).max() else return
    as_it_runs_out += Int(stay.departure == last)
    afterward += Int(stay.departure > last)
  })

  expect as_it_runs_out >= 5 and afterward >= 5
}

// ---- Searches ----

// How many searches had each kind of answer.
data Tally { waits: Int = 0, moves: Int = 0, later_here: Int = 0, nothing: Int = 0 }

// The model tries a start every `grain` seconds, and each start that's offered, with the one
// before.
fn Tally.compare(edit self, request: Request, grain: Int) {
  Request { curb, city, query, minutes, taken, passes } = request
  offers = curb.search_with_passes(city, query, minutes, taken, passes)
  if passes.is_empty() { expect offers == curb.search(city, query, minutes, taken) }

  var starts = List<Int>()
  for start in query.arrival..query.horizon by grain { starts.push(start) }
  for offered in [offers.soonest?.start, offers.here?.start] {
    if offered is some(start) { starts.extend([start - 1, start]) }
  }

  expect offers == request.model(starts)

  @nothing += Int(offers.soonest is none)
  soonest = offers.soonest else return
  @waits += Int(soonest.start > query.arrival)
  @moves += Int(soonest.stretch.position != query.position)
  @later_here += Int(offers.here is some(here) and here.start > soonest.start)
}

fn Tally.has_each(self, count: Int) -> Bool {
  [@waits, @moves, @later_here, @nothing].all(each => each >= count)
}

test "a search agrees with trying every minute" {
  set_time_limit(120s)
  setting = Setting(:hours, each(0..eves.size))

  var tally = Tally {}
  setting.draw(Streets { count: 150, fewest_signs: 0, most_signs: 11 }, (edit rng, curb) => {
    arrival = setting.today + 60 * some_minutes(edit rng, 900)
    minutes = max(1, some_minutes(edit rng, 720) + rng.below(2))
    query = some_query(edit rng, arrival, arrival + 60 * (minutes + some_minutes(edit rng, 1440)))
    taken = some_spaces(edit rng, query, 1800)
    tally.compare(Request { curb, city: setting.city, query, minutes, taken }, 60)
  })

  expect tally.has_each(5)
}

test "a search agrees with trying every second, as the clocks change" {
  set_time_limit(120s)
  setting = Setting(:seconds, each(0..changes.size))

  var tally = Tally {}
  setting.draw(Streets { count: 300, fewest_signs: 1, most_signs: 11 }, (edit rng, curb) => {
    arrival = setting.today - 240 + rng.below(300)
    minutes = 1 + rng.below(6)
    query = some_query(edit rng, arrival, arrival + 60 * minutes + rng.below(400))
    taken = some_spaces(edit rng, query, 1)
    tally.compare(Request { curb, city: setting.city, query, minutes, taken }, 1)
  })

  expect tally.has_each(10)
}

test "a search for weeks agrees with trying every six hours, over several of its rounds" {
  set_time_limit(120s)
  setting = Setting(:weeks, each(0..eves.size), lead: 7 * day, room: 160 * day)
  streets = Streets { count: 100, fewest_signs: 1, most_signs: 6, spread: 60 * day }

  var tally = Tally {}
  setting.draw(streets, (edit rng, curb) => {
    arrival = setting.today + rng.below(7 * day)
    minutes = 1 + rng.below(1440 * (1 + rng.below(50)))
    query = some_query(edit rng, arrival, arrival + 60 * minutes + rng.below(100 * day))
    taken = some_spaces(edit rng, query, 1)
    tally.compare(Request { curb, city: setting.city, query, minutes, taken }, 6 * 3600)
  })

  expect tally.has_each(3)
}

test "a search agrees with trying one start after another when permits run out" {
  set_time_limit(120s)
  scale = each(Scale.all)
  setting = Setting(scale, each(0..eves.size), room: 2 * scale.span)
  city = setting.city
  streets = Streets { count: 150, fewest_signs: 2, most_signs: 10, spread: 30 * day }

  var tally = Tally {}, helped = 0, missed = 0
  setting.draw(streets, (edit rng, curb) => {
    query = setting.some_query(edit rng)
    minutes = 1 + rng.below(1 + (query.horizon - query.arrival) / 120)
    taken = some_spaces(edit rng, query, 1)
    passes = setting.some_passes(edit rng, query)
    tally.compare(Request { curb, city, query, minutes, taken, passes }, scale.span / 300)

    // The passes have to matter, and so does their running out.
    offers = curb.search_with_passes(city, query, minutes, taken, passes)
    all = query.permits + passes.map(pass => pass.permit)
    helped += Int(offers != curb.search(city, query, minutes, taken))
    missed += Int(offers != curb.search(city, Query { ..query, permits: all }, minutes, taken))
  })

  expect tally.has_each(3) and helped >= 10 and missed >= 10
}
