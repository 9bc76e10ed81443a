import tzdata

const pacific = "PST8PDT,M3.2.0,M11.1.0"
const spring_2027 = 1_805_018_400  // 14 March, at 10:00 UTC.
const fall_2027 = 1_825_578_000    // 7 November, at 9:00 UTC.

test "the offset changes at the very second that the clocks do" {
  city = TimeZone.new(pacific)
  expect city.reading(spring_2027 - 1) == Reading { offset: -8 * 3600, until: spring_2027 }
  expect city.reading(spring_2027) == Reading { offset: -7 * 3600, until: fall_2027 }
}

test "a zone whose clocks never change" {
  expect TimeZone.new("IST-5:30").reading(0) == Reading { offset: 19_800, until: max_time }
}

test "a change at the first or the last time that's accepted is kept" {
  city = TimeZone.new("AAA0BBB,J1/0,J100")
  expect city.reading(0).offset == 3600
  expect city.reading(max_time - 1) == Reading { offset: 0, until: max_time }
  expect city.reading(max_time).offset == 3600
}

test "what isn't a time zone is refused" {
  expect TimeZone.new(each("", "America/Chicago", "TZif2")) fails :unreadable
}

test "a zone's file gives the offsets that the zone library reads from it" {
  name = each("America/Los_Angeles", "Australia/Lord_Howe", "Africa/Monrovia", "Pacific/Apia")
  city = TimeZone.new(tzdata.tzif(name) else panic("no such zone"))
  reference = tzdata.load(name) else panic("no such zone")

  var now: Time = 0
  while now < max_time {
    reading = city.reading(now)
    expect reading.until > now
    for moment in [now, (now + reading.until) / 2, reading.until - 1] {
      expect city.reading(moment).offset == reference.offset_at(Moment.from_seconds(moment)).seconds
    }

    now = reading.until
  }
}
