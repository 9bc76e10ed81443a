// Reads the city's clocks. Signs give their hours in local time, while a stay is real time.

must only panic explicitly

import zone
import ./tzif

// Times are Unix times, in seconds. This is the last that's accepted: the start of the year 9999.
export const max_time = 253_370_764_800

pub type Time = Int where 0 <= it <= max_time

pub type BadTimeZone =
  // It's neither a zone's file nor a TZ string that can be read.
  | unreadable
  // The TZ string names a summer time, but doesn't say when that starts and ends. Add the dates, as
  // in "CET-1CEST,M3.5.0,M10.5.0/3", or pass the zone's file. Or it's a file that doesn't close
  // with a TZ string, and so can't say what the clocks do later. Pass the zone's whole file.
  | no_summer_dates

// A time during which the clocks aren't changed. It begins where the one before it ends.
data Era { end: Time, offset: zone.OffsetSeconds }

// Every change of a city's clocks. A real city's takes up to 260 KB, so make one and share it.
pub type TimeZone { eras: List<Era>, last_offset: zone.OffsetSeconds }
  claim every i in 0..@eras.size {
    every j in i..@eras.size { @eras[i].end <= @eras[j].end }
  }

pub spec fn TimeZone.offset_at(self, now: Time) -> zone.OffsetSeconds {
  match @eras.find_where(era => now < era.end) {
    some(index) => @eras[index].offset
    none => @last_offset
  }
}

// The clocks are `offset` seconds ahead of UTC, at least until just before `until`.
pub data Reading { offset: zone.OffsetSeconds, until: Time }

pub fn TimeZone.reading(self, now: Time) -> Reading {
  claim now < result.until or now == max_time
  claim result.offset == @offset_at(now)
  claim every later: Time {
    if now <= later < result.until { @offset_at(later) == result.offset }
  }

  match @eras.get(@eras.partition_point(era => era.end <= now)) {
    some(era) => Reading { offset: era.offset, until: era.end }
    none => Reading { offset: @last_offset, until: max_time }
  }
}

// ---- Making a zone ----

// Reads the contents of a TZif file, such as those in a zoneinfo folder, or a POSIX TZ string such
// as "PST8PDT,M3.2.0,M11.1.0" or "JST-9". A string that names a summer time but gives no dates for
// it, such as "CET-1CEST" or "PST8PDT", is refused with `no_summer_dates`. So is a file that
// doesn't close with a TZ string.
export fn TimeZone.new(definition: [u8]) -> TimeZone fails BadTimeZone {
  claim never panics
  claim terminates
  claim match zone.parse_tzif(definition) {
    none => fails :unreadable
    some(given) => if lacks_dates(definition, given) { fails :no_summer_dates } else { succeeds }
  }

  claim if succeeds and zone.parse_tzif(definition) is some(given) {
    every now: Time {
      result.offset_at(now) == given.offset_at(Moment.from_seconds(now)).seconds
    }
  }

  source = zone.parse_tzif(definition) else fail :unreadable
  if is_guessed(definition, source) { fail :no_summer_dates }

  var eras = List<Era>(), start: Time = 0
  while era_end(source, start) is some(end) {
    decreases max_time - start
    invariant every era in eras { era.end <= start }
    invariant every now: Time {
      if now < start {
        eras.find_where(era => now < era.end) is some(index)
          and eras[index].offset == offset_in(source, now)
      }
    }

    eras.push(Era { end, offset: offset_in(source, start) })
    start = end
  }

  TimeZone { eras, last_offset: offset_in(source, start) }
}

// Whether the zone library has made up some of a zone's clocks, which it does without saying so. It
// keeps a file's last offset for good if no TZ string follows. And it gives the dates of the United
// States to a string that has none, which would come after a comma.
fn is_guessed(definition: [u8], source: zone.Zone) -> Bool {
  if definition.starts_with("TZif") { return not tzif.has_closing_string(definition) }
  not definition.has(',') and source.next_change(Moment.epoch()) is not none
}

// It's a file with no closing string. Or it's a TZ string with no comma, and yet the zone that's
// read from it has more than one kind of time. A summer time counts even if its offset is the same
// as the winter's.
pub spec fn lacks_dates(definition: [u8], given: zone.Zone) -> Bool {
  if definition.starts_with("TZif") { return not tzif.has_closing_string(definition) }
  not definition.has(',') and any later: Moment {
    Moment.epoch() <= later and given.offset_at(later) != given.offset_at(Moment.epoch())
  }
}

fn offset_in(source: zone.Zone, now: Time) -> zone.OffsetSeconds {
  source.offset_at(Moment.from_seconds(now)).seconds
}

// Returns the first whole second after `now` by which the clocks may have been changed.
fn era_end(source: zone.Zone, now: Time) -> Time? {
  claim if result is some(end) { now < end }
  claim every later: Time {
    if now <= later < (result else max_time + 1) {
      offset_in(source, later) == offset_in(source, now)
    }
  }

  change = try source.next_change(Moment.from_seconds(now))

  // A zone's changes are on whole seconds, but its library doesn't promise that.
  Time.of(change.micros().ceil_div(1_000_000))
}
