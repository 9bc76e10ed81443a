// Compares the library with a slow model, which walks a stay in small steps at every centimeter of
// a tiny curb. The model shares only types with the library, and reads the clocks by the zone
// library.

import random
import time
import zone
import /curb { Answer, Curb, Here, Offers, Query, Soonest }
import /rules/clock { TimeZone, max_time }
import /rules/helpers { at }
import /rules/obstacle { Space }
import /rules/schedule { Hours, Schedule, weekdays }
import /rules/sign { Pass, Rule, Sign }
import /rules/stretch { Stretch }
import /rules/visit { Stay }

fn is_chosen(hours: Hours, date: time.Date) -> Bool {
  same_weekdays = date.with_day(1).through(date).count(each => each.weekday() == date.weekday())
  is_last = date.plus_days(7)?.month != date.month
  has_bit(hours.days, date.weekday())
    and (hours.only_months == 0 or has_bit(hours.only_months, date.month))
    and (hours.only_weeks == 0
      or has_bit(hours.only_weeks, same_weekdays)
      or (is_last and has_bit(hours.only_weeks, 6)))
}

fn has_bit(bits: Int, nth: Int) -> Bool { bits / 2.pow(nth - 1) % 2 == 1 }

fn is_up(schedule: Schedule, clocks: zone.Zone, now: Int) -> Bool {
  if not (schedule.starts else now) <= now < (schedule.ends else now + 1) { return false }

  wall = clocks.to_local(Moment.from_seconds(now))
  minute = wall.time.hour * 60 + wall.time.minute
  yesterday = wall.date.plus_days(-1) else panic("no such day")
  schedule.hours.is_empty() or schedule.hours.any(hours => {
    end = if hours.end < hours.start { hours.end + 1440 } else { hours.end }
    (hours.start <= minute < end and is_chosen(hours, wall.date))
      or (minute + 1440 < end and is_chosen(hours, yesterday))
  })
}

fn seconds_allowed(sign: Sign) -> Int {
  match sign.rule {
    :no_parking => 0
    :limit(minutes) => Int(minutes) * 60
    :free => Int.max_value()
  }
}

// A part of a stay, which signs are posted during it, and which permits are good.
data Step { start: Int, seconds: Int, is_posted: List<Bool>, permits: List<Int> }

// Cuts a stay at each multiple of `grain` seconds, where a sign goes up or comes down, and where a
// pass runs out. The signs' hours and the changes of the clocks have to fall on those multiples.
fn steps_of(
  signs: [Sign],
  clocks: zone.Zone,
  query: Query,
  passes: [Pass],
  grain: Int,
) -> List<Step> {
  var cuts: List<Int> = [query.arrival, query.horizon]
  for now in query.arrival.round_up(grain)..query.horizon by grain { cuts.push(now) }
  cuts.extend(signs.filter_map(sign => sign.schedule.starts))
  cuts.extend(signs.filter_map(sign => sign.schedule.ends))
  cuts.extend(passes.map(pass => pass.runs_out))
  cuts.retain(now => query.arrival <= now <= query.horizon)
  cuts.sort()
  cuts.dedup()

  List.filled_by(cuts.size - 1, i => Step {
    start: cuts[i],
    seconds: cuts[i + 1] - cuts[i],
    is_posted: signs.map(sign => is_up(sign.schedule, clocks, cuts[i])),
    permits: query.permits
      + passes.filter(pass => cuts[i] < pass.runs_out).map(pass => pass.permit),
  })
}

// Returns the first illegal second at a point for each sign that's broken in the first bad step.
fn offenses_at(signs: [Sign], steps: [Step], point: Int) -> List<Stay> {
  var counted = List.filled(signs.size, 0), offenses = List<Stay>()
  for step in steps {
    up = List.filled_by(signs.size, i => signs[i].from <= point < signs[i].to and step.is_posted[i])
    for i, sign in signs {
      if not up[i] { continue }

      var is_in_force = true
      for j, other in signs {
        is_above = up[j] and other.precedence > sign.precedence
        if is_above and seconds_allowed(other) > seconds_allowed(sign) { is_in_force = false }
      }

      if not is_in_force { continue }

      // The count runs while a sign is lifted, so there's no fresh allowance afterward.
      counted[i] += step.seconds
      if step.permits.any(permit => sign.lifted_by.has(permit)) { continue }

      excess = min(counted[i] - seconds_allowed(sign), step.seconds)
      if excess > 0 {
        offenses.push(Stay { departure: step.start + step.seconds - excess, sign: i })
      }
    }

    if not offenses.is_empty() { break }
  }

  offenses
}

fn first_of(offenses: [List<Stay>], signs: [Sign], horizon: Int) -> Stay {
  first = offenses.flat_map(each => each).min_by(stay => {
    index = stay.sign else panic("an offense has a sign")
    (stay.departure, -signs[index].precedence, index)
  })

  first else Stay { departure: horizon, sign: none }
}

fn model(curb: Curb, clocks: zone.Zone, query: Query, grain: Int, passes: [Pass] = []) -> Answer {
  steps = steps_of(curb.signs, clocks, query, passes, grain)
  offenses = List.filled_by(curb.length, point => offenses_at(curb.signs, steps, point))
  stay =
    first_of(offenses[query.position..query.position + query.length], curb.signs, query.horizon)
  is_better =
    offenses.map(each => first_of([each], curb.signs, query.horizon).departure > stay.departure)

  var options = List<Stretch>()
  for position in 0..=curb.length - query.length {
    there = first_of(offenses[position..position + query.length], curb.signs, query.horizon)
    if there.departure <= stay.departure { continue }

    var from = position, to = position
    while is_better.get(from - 1) == true { from -= 1 }
    while is_better.get(to) == true { to += 1 }
    options.push(Stretch { from, to, position, stay: there })
  }

  longer = options.min_by(each => ((each.position - query.position).abs(), -each.stay.departure))
  Answer { stay, longer }
}

// The search is defined by `check`, which the tests above compare with their model. So this model
// asks `check` at every position, for one start after another.
data Request {
  curb: Curb,
  city: read TimeZone,
  query: Query,
  minutes: Int,
  taken: [Space],
  passes: [Pass] = [],
}

// Returns the stay at a position, if that serves at a start.
fn Request.served(self, position: Int, start: Int) -> Stay? {
  end = position + @query.length
  leaves = start + @minutes * 60
  if position < 0 or end > @curb.length or start < @query.arrival or leaves > @query.horizon {
    return none
  }

  for space in @taken {
    is_free = space.free_at is some(free_at) and start >= free_at
    if not is_free and max(position, space.from) < min(end, space.to) { return none }
  }

  answer = @curb.check_with_passes(
    @city,
    Query { ..@query, position, arrival: start },
    @passes,
  ) catch _ {
    panic("the query is sound")
  }

  if answer.stay.departure >= leaves { answer.stay } else { none }
}

fn Request.soonest_at(self, start: Int) -> Soonest? {
  var options = List<Stretch>()
  for position in 0..@curb.length {
    stay = @served(position, start) else continue
    var first = position, last = position
    while @served(first - 1, start) is not none { first -= 1 }
    while @served(last + 1, start) is not none { last += 1 }
    options.push(Stretch { from: first, to: last + @query.length, position, stay })
  }

  stretch = try options.min_by(
    each => ((each.position - @query.position).abs(), -each.stay.departure, each.position)
  )
  Soonest { start, stretch }
}

fn Request.model(self, starts: [Int]) -> Offers {
  var soonest: Soonest? = none
  for start in starts.sorted() {
    if soonest is none { soonest = @soonest_at(start) }
    if @served(@query.position, start) is some(stay) {
      return Offers { soonest, here: Here { start, stay } }
    }
  }

  Offers { soonest, here: none }
}

// ---- Random streets ----

const day = 86_400
const curb_length = 9
const permits = [1, 2, 3]

// The kinds of street, by how long their stays are. Their signs' hours and the changes of their
// clocks fall on multiples of `grain` seconds, and `Setting.some_query` looks up to `span` ahead.
table Scale | span: Int | grain: Int {
  seconds   | 600       | 1
  hours     | 36 * 3600 | 60
  weeks     | 80 * day  | 1800
}

// Each of these is shortly before the clocks change, or before an awkward end of a month.
const eves: List<(Text, Text)> = [
  ("PST8PDT,M3.2.0,M11.1.0", "2027-03-13 22:00"),
  ("PST8PDT,M3.2.0,M11.1.0", "2027-11-06 22:00"),
  ("<-04>4<-03>,M9.1.6/24,M4.1.6/24", "2027-04-03 15:00"),
  ("<-04>4<-03>,M9.1.6/24,M4.1.6/24", "2027-09-04 15:00"),
  ("<+1030>-10:30<+11>-11,M10.1.0,M4.1.0", "2027-04-03 05:00"),
  ("IST-5:30", "2028-02-28 10:00"),
  ("EST5", "1970-01-01 00:00"),
  ("CET-1", "9998-12-24 10:00"),
]

// The clocks change at each of these times. The first zone's minutes aren't those of UTC, as
// Monrovia's weren't until 1972, and it changes in the middle of one.
const changes: List<(Text, Text)> = [
  ("AAA0:44:30BBB0:42:07,M4.5.6/23:59:20,M10.5.0", "2027-04-25 00:44"),
  ("AAA0:44:30BBB0:42:07,M3.2.0,M4.5.6/24:00:40", "2027-04-25 00:43"),
  ("PST8PDT,M3.2.0,M11.1.0", "2027-03-14 10:00"),
  ("PST8PDT,M3.2.0,M11.1.0", "2027-11-07 09:00"),
]

// Where and when streets are drawn. `city` and `clocks` are the same zone, as the library has it
// and as the model does.
data Setting { scale: Scale, city: TimeZone, clocks: zone.Zone, today: Int }

// Takes one of the `changes` for streets of seconds, and otherwise one of the `eves`. It goes back
// from that by `lead` seconds, and further if that's needed to leave `room` before `max_time`.
fn Setting.new(scale: Scale, index: Size, lead: Int = 0, room: Int = 0) -> Setting {
  (definition, when) = if scale is :seconds { changes[index % changes.size] } else { eves[index] }
  Setting {
    scale,
    city: TimeZone.new(definition),
    clocks: zone.parse_posix(definition) else panic("no such zone"),
    today: (at(when) - lead).clamp(0, max_time - room),
  }
}

// On streets of weeks, each sign's dates are put off by up to `spread` seconds.
data Streets { count: Int, fewest_signs: Int, most_signs: Int, spread: Int = 0 }

// Draws each street, and passes on the generator, for drawing a question about it.
fn Setting.draw(self, streets: Streets, ask: fn(edit random.Rng, Curb)) {
  var rng = random.new(u64(@today))
  for _ in 0..streets.count {
    sign_count = streets.fewest_signs + rng.below(streets.most_signs - streets.fewest_signs + 1)
    lines = List.filled_by(sign_count, _ => [@some_hours(edit rng), @some_hours(edit rng)])
    var signs = List<Sign>()
    for hours in lines { signs.push(@some_sign(edit rng, hours, streets.spread)) }
    ask(edit rng, Curb { length: curb_length, signs })
  }
}

fn Setting.some_hours(self, edit rng: random.Rng) -> Hours {
  match @scale {
    :seconds => some_brief_hours(edit rng, @clocks, @today)
    :hours => some_hours(edit rng)
    :weeks => some_long_hours(edit rng)
  }
}

fn Setting.some_sign(self, edit rng: random.Rng, hours: [Hours], spread: Int) -> Sign {
  match @scale {
    :seconds => some_brief_sign(edit rng, hours, @today)
    :hours => some_sign(edit rng, hours, @today)
    :weeks => {
      delay = if spread > 0 { rng.below(spread) } else { 0 }
      some_long_sign(edit rng, hours, @today + delay)
    }
  }
}

// ---- Signs for stays of hours ----

// Times are mostly on the half hour, so that they often tie.
fn some_minutes(edit rng: random.Rng, below: Int) -> Int {
  if rng.below(4) == 0 { rng.below(below) } else { 30 * rng.below(below / 30) }
}

fn some_hours(edit rng: random.Rng) -> Hours {
  start = some_minutes(edit rng, 1440)
  Hours {
    days: u8(if rng.below(2) == 0 { 127 } else { 1 + rng.below(127) }),
    start: i32(start),
    end: i32((start + 29 + some_minutes(edit rng, 1410)) % 1440 + 1),
    only_weeks: u8(if rng.below(3) == 0 { rng.below(64) } else { 0 }),
    only_months: u16(if rng.below(4) == 0 { rng.below(4096) } else { 0 }),
  }
}

fn some_sign(edit rng: random.Rng, hours: [Hours], today: Int) -> Sign {
  rule: Rule = match rng.below(6) {
    0 | 1 => :no_parking
    2 => :free
    else => :limit(i32(30 + some_minutes(edit rng, 480)))
  }

  from = rng.below(10) - 2
  starts = today + 60 * some_minutes(edit rng, 1440)
  ends = starts + 1800 + 60 * some_minutes(edit rng, 720)
  Sign {
    rule,
    from,
    to: from + 1 + rng.below(9),
    precedence: rng.below(3),
    schedule: Schedule {
      hours: hours[..rng.below(3)],
      starts: if rng.below(4) == 0 { starts } else { none },
      ends: if rng.below(4) == 0 { ends } else { none },
    },
    lifted_by: if rule is :free { permits[..0] } else { permits[rng.below(4)..] },
  }
}

// ---- Signs for stays of weeks ----

// These are on the half hour, so the model can step by that much. Most stop for the weekend.
fn some_long_hours(edit rng: random.Rng) -> Hours {
  start = 30 * rng.below(48)
  Hours {
    ..some_hours(edit rng),
    days: if rng.below(4) > 0 { weekdays } else { u8(1 + rng.below(127)) },
    start: i32(start),
    end: i32((start + 30 * rng.below(30)) % 1440 + 30),
  }
}

// Bans are rare or temporary, so that a long limit has time to run out.
fn some_long_sign(edit rng: random.Rng, hours: [Hours], today: Int) -> Sign {
  rule: Rule = match rng.below(8) {
    0 => :no_parking
    1 => :free
    2 | 3 => :limit(72 * 60)
    4 | 5 => :limit(i32(1 + rng.below(1440)))
    else => :limit(i32(1 + rng.below(5 * 1440)))
  }

  starts = today + rng.below(14 * day)
  ends = starts + 1 + rng.below(7 * day)
  Sign {
    ..some_sign(edit rng, hours, today),
    rule,
    schedule: Schedule {
      hours: hours[..rng.below(3)],
      starts: if rng.below(if rule is :limit(_) { 4 } else { 1 }) == 0 { starts } else { none },
      ends: if rng.below(4) == 0 { ends } else { none },
    },
    lifted_by: if rule is :free { permits[..0] } else { permits[rng.below(4)..] },
  }
}

// ---- Signs for stays of seconds ----

// These start within minutes of what the clocks show just before or after `change`.
fn some_brief_hours(edit rng: random.Rng, clocks: zone.Zone, change: Int) -> Hours {
  wall = clocks.to_local(Moment.from_seconds(change + 120 * rng.below(2) - 60)).time
  start = (wall.hour * 60 + wall.minute + rng.below(8) - 4).floor_mod(1440)
  Hours { ..some_hours(edit rng), start: i32(start), end: i32((start + rng.below(5)) % 1440 + 1) }
}

fn some_brief_sign(edit rng: random.Rng, hours: [Hours], change: Int) -> Sign {
  sign = some_sign(edit rng, hours, change)
  starts = change - 240 + rng.below(360)
  ends = starts + 1 + rng.below(240)
  Sign {
    ..sign,
    rule: if sign.rule is :limit(_) { :limit(i32(1 + rng.below(4))) } else { sign.rule },
    schedule: Schedule {
      hours: sign.schedule.hours,
      starts: if rng.below(3) == 0 { starts } else { none },
      ends: if rng.below(3) == 0 { ends } else { none },
    },
  }
}

// ---- Questions ----

fn some_query(edit rng: random.Rng, arrival: Int, horizon: Int) -> Query {
  length = 1 + rng.below(3)
  Query {
    position: rng.below(curb_length - length + 1),
    length,
    permits: permits[..rng.below(3)],
    arrival,
    horizon,
  }
}

// Its times suit the scale, whichever that is.
fn Setting.some_query(self, edit rng: random.Rng) -> Query {
  arrival =
    max(0, @today - @scale.span / 3 + @scale.grain * rng.below(@scale.span / @scale.grain / 2))
  some_query(edit rng, arrival, arrival + 60 + rng.below(@scale.span))
}

// Some are free before the arrival, and some after the horizon.
fn some_spaces(edit rng: random.Rng, query: Query, grain: Int) -> List<Space> {
  steps = (query.horizon - query.arrival) / grain
  List.filled_by(rng.below(5), _ => {
    from = rng.below(12) - 3
    free_at = (query.arrival + grain * (rng.below(steps + 5) - 2)).clamp(0, max_time)
    Space {
      from,
      to: from + 1 + rng.below(6),
      free_at: if rng.below(4) > 0 { free_at } else { none },
    }
  })
}

// They run out on any second, or else all on the scale's grain. A few do so before the arrival or
// after the horizon.
fn Setting.some_passes(self, edit rng: random.Rng, query: Query) -> List<Pass> {
  grain = if rng.below(2) == 0 { 1 } else { @scale.grain }
  steps = (query.horizon - query.arrival) / grain
  List.filled_by(1 + rng.below(4), _ => Pass {
    permit: 1 + rng.below(3),
    runs_out: (query.arrival.round_up(grain) + grain * (rng.below(steps + 5) - 2)).clamp(
      0,
      max_time,
    ),
  })
}

// ---- Checks ----

// Returns the library's answer, which has to be the model's.
fn Setting.compare(self, curb: Curb, query: Query, passes: [Pass] = []) -> Answer {
  answer = curb.check_with_passes(@city, query, passes)
  if passes.is_empty() { expect answer == curb.check(@city, query) }
  expect answer == model(curb, @clocks, query, @scale.grain, passes)
  answer
}

test "the library agrees with the model" {
  set_time_limit(120s)
  setting = Setting(:hours, each(0..eves.size))

  var with_stretch = 0, with_time = 0
  setting.draw(Streets { count: 300, fewest_signs: 0, most_signs: 7 }, (edit rng, curb) => {
    arrival = setting.today + 60 * some_minutes(edit rng, 900)
    query = some_query(edit rng, arrival, arrival + 1800 + 60 * some_minutes(edit rng, 2160))
    answer = setting.compare(curb, query)

    with_stretch += Int(answer.longer is not none)
    with_time += Int(arrival < answer.stay.departure < query.horizon)
  })

  expect with_stretch >= 60 and with_time >= 60
}

fn is_weekend_between(clocks: zone.Zone, arrival: Int, departure: Int) -> Bool {
  first = clocks.to_local(Moment.from_seconds(arrival)).date
  last = clocks.to_local(Moment.from_seconds(departure)).date
  first.weekday() <= 5 and first.monday() != last.monday()
}

test "the library agrees with the model on stays of weeks, from any second" {
  set_time_limit(120s)
  setting = Setting(:weeks, each(0..eves.size), lead: 7 * day, room: 28 * day)

  var with_stretch = 0, after_72_hours = 0, over_a_weekend = 0
  setting.draw(Streets { count: 200, fewest_signs: 1, most_signs: 6 }, (edit rng, curb) => {
    arrival = setting.today + rng.below(7 * day)
    query = some_query(edit rng, arrival, min(arrival + 1 + rng.below(42 * day), max_time))
    Answer { stay, longer } = setting.compare(curb, query)

    with_stretch += Int(longer is not none)
    sign = curb.signs[stay.sign else return]
    after_72_hours += Int(sign.rule == :limit(72 * 60))
    is_paused = sign.rule is :limit(_)
      and sign.schedule.hours.size > 0
      and sign.schedule.hours.all(hours => hours.days == weekdays)
    over_a_weekend += Int(is_paused and is_weekend_between(setting.clocks, arrival, stay.departure))
  })

  expect with_stretch >= 40 and after_72_hours >= 10 and over_a_weekend >= 5
}

test "the library agrees with the model second by second, as the clocks change" {
  set_time_limit(120s)
  setting = Setting(:seconds, each(0..changes.size))
  change = setting.today
  expect setting.city.reading(change - 60).offset != setting.city.reading(change + 60).offset

  var with_stretch = 0, with_odd_seconds = 0
  setting.draw(Streets { count: 200, fewest_signs: 1, most_signs: 7 }, (edit rng, curb) => {
    arrival = change - 240 + rng.below(300)
    query = some_query(edit rng, arrival, arrival + 1 + rng.below(600))
    Answer { stay, longer } = setting.compare(curb, query)

    with_stretch += Int(longer is not none)
    with_odd_seconds += Int(stay.sign is not none and (stay.departure - arrival) % 60 != 0)
  })

  expect with_stretch >= 40 and with_odd_seconds >= 20
}

test "the library agrees with the model when permits run out" {
  set_time_limit(120s)
  scale = each(Scale.all)
  setting = Setting(scale, each(0..eves.size), room: 2 * scale.span)
  streets = Streets { count: 400, fewest_signs: 2, most_signs: 8, spread: 30 * day }

  var as_it_runs_out = 0, afterward = 0
  setting.draw(streets, (edit rng, curb) => {
    query = setting.some_query(edit rng)
    passes = setting.some_passes(edit rng, query)
    stay = setting.compare(curb, query, passes).stay

    sign = curb.signs[stay.sign else return]
    lifting =
      passes.filter(pass => sign.lifted_by.has(pass.permit) and pass.runs_out > query.arrival)
    last = lifting.map(pass => pass.runs_out).max() else return
    as_it_runs_out += Int(stay.departure == last)
    afterward += Int(stay.departure > last)
  })

  expect as_it_runs_out >= 5 and afterward >= 5
}

// ---- Searches ----

// How many searches had each kind of answer, to show that the streets test something.
data Tally { waits: Int = 0, moves: Int = 0, later_here: Int = 0, nothing: Int = 0 }

// The model tries a start every `grain` seconds, and each start that's offered, with the one
// before.
fn Tally.compare(edit self, request: Request, grain: Int) {
  Request { curb, city, query, minutes, taken, passes } = request
  offers = curb.search_with_passes(city, query, minutes, taken, passes)
  if passes.is_empty() { expect offers == curb.search(city, query, minutes, taken) }

  var starts = List<Int>()
  for start in query.arrival..query.horizon by grain { starts.push(start) }
  for offered in [offers.soonest?.start, offers.here?.start] {
    if offered is some(start) { starts.extend([start - 1, start]) }
  }

  expect offers == request.model(starts)

  @nothing += Int(offers.soonest is none)
  soonest = offers.soonest else return
  @waits += Int(soonest.start > query.arrival)
  @moves += Int(soonest.stretch.position != query.position)
  @later_here += Int(offers.here is some(here) and here.start > soonest.start)
}

fn Tally.has_each(self, count: Int) -> Bool {
  [@waits, @moves, @later_here, @nothing].all(each => each >= count)
}

test "a search agrees with trying every minute" {
  set_time_limit(120s)
  setting = Setting(:hours, each(0..eves.size))

  var tally = Tally {}
  setting.draw(Streets { count: 150, fewest_signs: 0, most_signs: 11 }, (edit rng, curb) => {
    arrival = setting.today + 60 * some_minutes(edit rng, 900)
    minutes = max(1, some_minutes(edit rng, 720) + rng.below(2))
    query = some_query(edit rng, arrival, arrival + 60 * (minutes + some_minutes(edit rng, 1440)))
    taken = some_spaces(edit rng, query, 1800)
    tally.compare(Request { curb, city: setting.city, query, minutes, taken }, 60)
  })

  expect tally.has_each(5)
}

test "a search agrees with trying every second, as the clocks change" {
  set_time_limit(120s)
  setting = Setting(:seconds, each(0..changes.size))

  var tally = Tally {}
  setting.draw(Streets { count: 300, fewest_signs: 1, most_signs: 11 }, (edit rng, curb) => {
    arrival = setting.today - 240 + rng.below(300)
    minutes = 1 + rng.below(6)
    query = some_query(edit rng, arrival, arrival + 60 * minutes + rng.below(400))
    taken = some_spaces(edit rng, query, 1)
    tally.compare(Request { curb, city: setting.city, query, minutes, taken }, 1)
  })

  expect tally.has_each(10)
}

test "a search for weeks agrees with trying every six hours, over several of its rounds" {
  set_time_limit(120s)
  setting = Setting(:weeks, each(0..eves.size), lead: 7 * day, room: 160 * day)
  streets = Streets { count: 100, fewest_signs: 1, most_signs: 6, spread: 60 * day }

  var tally = Tally {}
  setting.draw(streets, (edit rng, curb) => {
    arrival = setting.today + rng.below(7 * day)
    minutes = 1 + rng.below(1440 * (1 + rng.below(50)))
    query = some_query(edit rng, arrival, arrival + 60 * minutes + rng.below(100 * day))
    taken = some_spaces(edit rng, query, 1)
    tally.compare(Request { curb, city: setting.city, query, minutes, taken }, 6 * 3600)
  })

  expect tally.has_each(3)
}

test "a search agrees with trying one start after another when permits run out" {
  set_time_limit(120s)
  scale = each(Scale.all)
  setting = Setting(scale, each(0..eves.size), room: 2 * scale.span)
  city = setting.city
  streets = Streets { count: 150, fewest_signs: 2, most_signs: 10, spread: 30 * day }

  var tally = Tally {}, helped = 0, missed = 0
  setting.draw(streets, (edit rng, curb) => {
    query = setting.some_query(edit rng)
    minutes = 1 + rng.below(1 + (query.horizon - query.arrival) / 120)
    taken = some_spaces(edit rng, query, 1)
    passes = setting.some_passes(edit rng, query)
    tally.compare(Request { curb, city, query, minutes, taken, passes }, scale.span / 300)

    // The passes have to matter, and so does their running out.
    offers = curb.search_with_passes(city, query, minutes, taken, passes)
    all = query.permits + passes.map(pass => pass.permit)
    helped += Int(offers != curb.search(city, query, minutes, taken))
    missed += Int(offers != curb.search(city, Query { ..query, permits: all }, minutes, taken))
  })

  expect tally.has_each(3) and helped >= 10 and missed >= 10
}
