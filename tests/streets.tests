// Draws tiny random streets, and questions about them, for comparing the library with its models.

import random
import zone
import /curb { Curb, Query }
import /rules/clock { TimeZone, max_time }
import /rules/helpers { at }
import /rules/obstacle { Space }
import /rules/schedule { Hours, Schedule, weekdays }
import /rules/sign { Pass, Rule, Sign }

pub const day = 86_400
const curb_length = 9
const permits = [1, 2, 3]

// The kinds of street, by how long their stays are. Their signs' hours and the changes of their
// clocks fall on multiples of `grain` seconds, and `Setting.some_query` looks up to `span` ahead.
pub table Scale | span: Int | grain: Int {
  seconds       | 600       | 1
  hours         | 36 * 3600 | 60
  weeks         | 80 * day  | 1800
}

// Each of these is shortly before the clocks change, or before an awkward end of a month.
pub const eves: List<(Text, Text)> = [
  ("PST8PDT,M3.2.0,M11.1.0", "2027-03-13 22:00"),
  ("PST8PDT,M3.2.0,M11.1.0", "2027-11-06 22:00"),
  ("<-04>4<-03>,M9.1.6/24,M4.1.6/24", "2027-04-03 15:00"),
  ("<-04>4<-03>,M9.1.6/24,M4.1.6/24", "2027-09-04 15:00"),
  ("<+1030>-10:30<+11>-11,M10.1.0,M4.1.0", "2027-04-03 05:00"),
  ("IST-5:30", "2028-02-28 10:00"),
  ("EST5", "1970-01-01 00:00"),
  ("CET-1", "9998-12-24 10:00"),
]

// The clocks change at each of these times. The first zone's minutes aren't those of UTC, as
// Monrovia's weren't until 1972, and it changes in the middle of one.
pub const changes: List<(Text, Text)> = [
  ("AAA0:44:30BBB0:42:07,M4.5.6/23:59:20,M10.5.0", "2027-04-25 00:44"),
  ("AAA0:44:30BBB0:42:07,M3.2.0,M4.5.6/24:00:40", "2027-04-25 00:43"),
  ("PST8PDT,M3.2.0,M11.1.0", "2027-03-14 10:00"),
  ("PST8PDT,M3.2.0,M11.1.0", "2027-11-07 09:00"),
]

// Where and when streets are drawn. `city` and `clocks` are the same zone, as the library has it
// and as the model does.
pub data Setting { scale: Scale, city: TimeZone, clocks: zone.Zone, today: Int }

// Takes one of the `changes` for streets of seconds, and otherwise one of the `eves`. It goes back
// from that by `lead` seconds, and further if that's needed to leave `room` before `max_time`.
pub fn Setting.new(scale: Scale, index: Size, lead: Int = 0, room: Int = 0) -> Setting {
  (definition, when) = if scale is :seconds { changes[index % changes.size] } else { eves[index] }
  Setting {
    scale,
    city: TimeZone.new(definition),
    clocks: zone.parse_posix(definition) else panic("no such zone"),
    today: (at(when) - lead).clamp(0, max_time - room),
  }
}

// On streets of weeks, each sign's dates are put off by up to `spread` seconds.
pub data Streets { count: Int, fewest_signs: Int, most_signs: Int, spread: Int = 0 }

// Draws each street, and passes on the generator, for drawing a question about it.
pub fn Setting.draw(self, streets: Streets, ask: fn(edit random.Rng, Curb)) {
  var rng = random.new(u64(@today))
  for _ in 0..streets.count {
    sign_count = streets.fewest_signs + rng.below(streets.most_signs - streets.fewest_signs + 1)
    lines = List.filled_by(sign_count, _ => [@some_hours(edit rng), @some_hours(edit rng)])
    var signs = List<Sign>()
    for hours in lines { signs.push(@some_sign(edit rng, hours, streets.spread)) }
    ask(edit rng, Curb { length: curb_length, signs })
  }
}

fn Setting.some_hours(self, edit rng: random.Rng) -> Hours {
  match @scale {
    :seconds => some_brief_hours(edit rng, @clocks, @today)
    :hours => some_hours(edit rng)
    :weeks => some_long_hours(edit rng)
  }
}

fn Setting.some_sign(self, edit rng: random.Rng, hours: [Hours], spread: Int) -> Sign {
  match @scale {
    :seconds => some_brief_sign(edit rng, hours, @today)
    :hours => some_sign(edit rng, hours, @today)
    :weeks => {
      delay = if spread > 0 { rng.below(spread) } else { 0 }
      some_long_sign(edit rng, hours, @today + delay)
    }
  }
}

// ---- Signs for stays of hours ----

// Times are mostly on the half hour, so that they often tie.
pub fn some_minutes(edit rng: random.Rng, below: Int) -> Int {
  if rng.below(4) == 0 { rng.below(below) } else { 30 * rng.below(below / 30) }
}

fn some_hours(edit rng: random.Rng) -> Hours {
  start = some_minutes(edit rng, 1440)
  Hours {
    days: u8(if rng.below(2) == 0 { 127 } else { 1 + rng.below(127) }),
    start: i32(start),
    end: i32((start + 29 + some_minutes(edit rng, 1410)) % 1440 + 1),
    only_weeks: u8(if rng.below(3) == 0 { rng.below(64) } else { 0 }),
    only_months: u16(if rng.below(4) == 0 { rng.below(4096) } else { 0 }),
  }
}

fn some_sign(edit rng: random.Rng, hours: [Hours], today: Int) -> Sign {
  rule: Rule = match rng.below(6) {
    0 | 1 => :no_parking
    2 => :free
    else => :limit(i32(30 + some_minutes(edit rng, 480)))
  }

  from = rng.below(10) - 2
  starts = today + 60 * some_minutes(edit rng, 1440)
  ends = starts + 1800 + 60 * some_minutes(edit rng, 720)
  Sign {
    rule,
    from,
    to: from + 1 + rng.below(9),
    precedence: rng.below(3),
    schedule: Schedule {
      hours: hours[..rng.below(3)],
      starts: if rng.below(4) == 0 { starts } else { none },
      ends: if rng.below(4) == 0 { ends } else { none },
    },
    lifted_by: if rule is :free { permits[..0] } else { permits[rng.below(4)..] },
  }
}

// ---- Signs for stays of weeks ----

// These are on the half hour, so the model can step by that much. Most stop for the weekend.
fn some_long_hours(edit rng: random.Rng) -> Hours {
  start = 30 * rng.below(48)
  Hours {
    ..some_hours(edit rng),
    days: if rng.below(4) > 0 { weekdays } else { u8(1 + rng.below(127)) },
    start: i32(start),
    end: i32((start + 30 * rng.below(30)) % 1440 + 30),
  }
}

// Bans are rare or temporary, so that a long limit has time to run out.
fn some_long_sign(edit rng: random.Rng, hours: [Hours], today: Int) -> Sign {
  rule: Rule = match rng.below(8) {
    0 => :no_parking
    1 => :free
    2 | 3 => :limit(72 * 60)
    4 | 5 => :limit(i32(1 + rng.below(1440)))
    else => :limit(i32(1 + rng.below(5 * 1440)))
  }

  starts = today + rng.below(14 * day)
  ends = starts + 1 + rng.below(7 * day)
  Sign {
    ..some_sign(edit rng, hours, today),
    rule,
    schedule: Schedule {
      hours: hours[..rng.below(3)],
      starts: if rng.below(if rule is :limit(_) { 4 } else { 1 }) == 0 { starts } else { none },
      ends: if rng.below(4) == 0 { ends } else { none },
    },
    lifted_by: if rule is :free { permits[..0] } else { permits[rng.below(4)..] },
  }
}

// ---- Signs for stays of seconds ----

// These start within minutes of what the clocks show just before or after `change`.
fn some_brief_hours(edit rng: random.Rng, clocks: zone.Zone, change: Int) -> Hours {
  wall = clocks.to_local(Moment.from_seconds(change + 120 * rng.below(2) - 60)).time
  start = (wall.hour * 60 + wall.minute + rng.below(8) - 4).floor_mod(1440)
  Hours { ..some_hours(edit rng), start: i32(start), end: i32((start + rng.below(5)) % 1440 + 1) }
}

fn some_brief_sign(edit rng: random.Rng, hours: [Hours], change: Int) -> Sign {
  sign = some_sign(edit rng, hours, change)
  starts = change - 240 + rng.below(360)
  ends = starts + 1 + rng.below(240)
  Sign {
    ..sign,
    rule: if sign.rule is :limit(_) { :limit(i32(1 + rng.below(4))) } else { sign.rule },
    schedule: Schedule {
      hours: sign.schedule.hours,
      starts: if rng.below(3) == 0 { starts } else { none },
      ends: if rng.below(3) == 0 { ends } else { none },
    },
  }
}

// ---- Questions ----

pub fn some_query(edit rng: random.Rng, arrival: Int, horizon: Int) -> Query {
  length = 1 + rng.below(3)
  Query {
    position: rng.below(curb_length - length + 1),
    length,
    permits: permits[..rng.below(3)],
    arrival,
    horizon,
  }
}

// Its times suit the scale, whichever that is.
pub fn Setting.some_query(self, edit rng: random.Rng) -> Query {
  arrival =
    max(0, @today - @scale.span / 3 + @scale.grain * rng.below(@scale.span / @scale.grain / 2))
  some_query(edit rng, arrival, arrival + 60 + rng.below(@scale.span))
}

// Some are free before the arrival, and some after the horizon.
pub fn some_spaces(edit rng: random.Rng, query: Query, grain: Int) -> List<Space> {
  steps = (query.horizon - query.arrival) / grain
  List.filled_by(rng.below(5), _ => {
    from = rng.below(12) - 3
    free_at = (query.arrival + grain * (rng.below(steps + 5) - 2)).clamp(0, max_time)
    Space {
      from,
      to: from + 1 + rng.below(6),
      free_at: if rng.below(4) > 0 { free_at } else { none },
    }
  })
}

// They run out on any second, or else all on the scale's grain. A few do so before the arrival or
// after the horizon.
pub fn Setting.some_passes(self, edit rng: random.Rng, query: Query) -> List<Pass> {
  grain = if rng.below(2) == 0 { 1 } else { @scale.grain }
  steps = (query.horizon - query.arrival) / grain
  List.filled_by(1 + rng.below(4), _ => Pass {
    permit: 1 + rng.below(3),
    runs_out: (query.arrival.round_up(grain) + grain * (rng.below(steps + 5) - 2)).clamp(
      0,
      max_time,
    ),
  })
}
