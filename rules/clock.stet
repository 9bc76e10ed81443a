// Reads the city's clocks. Signs give their hours in local time, while a stay is real time.

must only panic explicitly

import zone

// Times are Unix times, in seconds. This is the last that's accepted: the start of the year 9999.
export const max_time = 253_370_764_800

pub type Time = Int where 0 <= it <= max_time

pub type BadTimeZone =
  // It's neither a zone's file nor a TZ string that can be read.
  | unreadable
  // The TZ string names a summer time, but doesn't say when that starts and ends. Add the dates, as
  // in "CET-1CEST,M3.5.0,M10.5.0/3", or pass the zone's file. Or it's a file that doesn't close
  // with a TZ string, and so can't say what the clocks do later. Pass the zone's whole file.
  | no_summer_dates

// A time during which the clocks aren't changed. It begins where the one before it ends.
data Era { end: Time, offset: zone.OffsetSeconds }

// Every change of a city's clocks. A real city's takes up to 260 KB, so make one and share it.
pub type TimeZone { eras: List<Era>, last_offset: zone.OffsetSeconds }
  claim every i in 0..@eras.size {
    every j in i..@eras.size { @eras[i].end <= @eras[j].end }
  }

pub spec fn TimeZone.offset_at(self, now: Time) -> zone.OffsetSeconds {
  match @eras.find_where(era => now < era.end) {
    some(index) => @eras[index].offset
    none => @last_offset
  }
}

// Reads the contents of a TZif file, such as those in a zoneinfo folder, or a POSIX TZ string such
// as "PST8PDT,M3.2.0,M11.1.0" or "JST-9". A string that names a summer time but gives no dates for
// it, such as "CET-1CEST" or "PST8PDT", is refused with `no_summer_dates`. So is a file that
// doesn't close with a TZ string.
export fn TimeZone.new(definition: [u8]) -> TimeZone fails BadTimeZone {
  claim never panics
  claim terminates
  claim match zone.parse_tzif(definition) {
    none => fails :unreadable
    some(given) => if lacks_dates(definition, given) or is_file_that_runs_out(definition) {
      fails :no_summer_dates
    } else {
      succeeds
    }
  }

  claim if succeeds and zone.parse_tzif(definition) is some(given) {
    every now: Time {
      result.offset_at(now) == given.offset_at(Moment.from_seconds(now)).seconds
    }
  }

  source = zone.parse_tzif(definition) else fail :unreadable

  // The zone library has such a file keep its last offset for good.
  if is_file_that_runs_out(definition) { fail :no_summer_dates }

  // The zone library gives such a string the dates of the United States, and doesn't say so.
  if not can_hold_dates(definition) and source.next_change(Moment.epoch()) is not none {
    fail :no_summer_dates
  }

  var eras = List<Era>(), start: Time = 0
  while next_change(source, start) is some(end) {
    decreases max_time - start
    invariant every era in eras { era.end <= start }
    invariant every now: Time {
      if now < start {
        eras.find_where(era => now < era.end) is some(index)
          and eras[index].offset == offset_in(source, now)
      }
    }

    eras.push(Era { end, offset: offset_in(source, start) })
    start = end
  }

  TimeZone { eras, last_offset: offset_in(source, start) }
}

// Whether it's a zone's file with no TZ string for the time after its listed changes.
fn is_file_that_runs_out(definition: [u8]) -> Bool {
  definition.starts_with("TZif") and (closing_string(definition) else "").is_empty()
}

// A file of version 1 has one block of changes, and no string. Later ones have two, and then the
// string between newlines. It needn't be the last line, since readers ignore whatever follows it.
fn closing_string(file: [u8]) -> [u8]? {
  if file.get(4) == 0 { return none }
  footer = try after_block(try after_block(file, 4), 8)
  (try footer.strip_prefix("\n")).cut('\n').0
}

// Returns what follows a header and its block, whose times have `time_size` bytes (RFC 8536, 3.2).
fn after_block(bytes: [u8], time_size: u8) -> [u8]? {
  flags = Int(try bytes.be32(20)) + Int(try bytes.be32(24))
  leap_seconds = Int(try bytes.be32(28)) * (Int(time_size) + 4)
  changes = Int(try bytes.be32(32)) * (Int(time_size) + 1)
  offsets = Int(try bytes.be32(36)) * 6
  names = Int(try bytes.be32(40))
  bytes.slice(44 + changes + offsets + names + leap_seconds + flags, bytes.size)
}

// A file lists its dates, and a TZ string can only give them after a comma.
fn can_hold_dates(definition: [u8]) -> Bool {
  definition.starts_with("TZif") or definition.has(',')
}

// It's a TZ string with no comma, and yet the zone that's read from it has more than one kind of
// time. A summer time counts even if its offset is the same as the winter's.
pub spec fn lacks_dates(definition: [u8], given: zone.Zone) -> Bool {
  not definition.starts_with("TZif") and not definition.has(',') and any later: Moment {
    Moment.epoch() <= later and given.offset_at(later) != given.offset_at(Moment.epoch())
  }
}

fn offset_in(source: zone.Zone, now: Time) -> zone.OffsetSeconds {
  source.offset_at(Moment.from_seconds(now)).seconds
}

// Returns the first whole second after `now` by which the clocks may have been changed.
fn next_change(source: zone.Zone, now: Time) -> Time? {
  claim if result is some(end) { now < end }
  claim every later: Time {
    if now <= later < (result else max_time + 1) {
      offset_in(source, later) == offset_in(source, now)
    }
  }

  change = try source.next_change(Moment.from_seconds(now))

  // A zone's changes are on whole seconds, but its library doesn't promise that.
  Time.of(change.micros().ceil_div(1_000_000))
}

// The clocks are `offset` seconds ahead of UTC, at least until just before `until`.
pub data Reading { offset: zone.OffsetSeconds, until: Time }

pub fn TimeZone.reading(self, now: Time) -> Reading {
  claim now < result.until or now == max_time
  claim result.offset == @offset_at(now)
  claim every later: Time {
    if now <= later < result.until { @offset_at(later) == result.offset }
  }

  match @eras.get(@eras.partition_point(era => era.end <= now)) {
    some(era) => Reading { offset: era.offset, until: era.end }
    none => Reading { offset: @last_offset, until: max_time }
  }
}
