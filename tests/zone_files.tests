// Gives TimeZone.new real files, whole, cut short and damaged. Those in zones/ are
// America/Los_Angeles and right/UTC from IANA's database 2025b, which is in the public domain. Two
// are Los Angeles from `zic -r @1600000000/@1790000000` and `zic -r @1600000000/@1799000000`.

import tzdata
import /curb { Curb, Query }
import /rules/clock { TimeZone, max_time }
import /rules/helpers { at }
import /rules/sign { Sign }
import ./morning_ban { leave_by }

const los_angeles: [u8] = embed "zones/los_angeles.tzif"
const leap_seconds: [u8] = embed "zones/leap_seconds.tzif"
const ends_in_summer: [u8] = embed "zones/ends_in_summer.tzif"
const ends_in_winter: [u8] = embed "zones/ends_in_winter.tzif"

// Where the parts of Los Angeles's file begin. What comes before `header` is only for old readers.
const header = 1042
const change_count = 186
const change_times = header + 44
const change_types = change_times + 8 * change_count
const offsets = change_types + change_count
const yearly_rule = los_angeles.size - "PST8PDT,M3.2.0,M11.1.0\n".size

fn file_of(name: Str) -> List<u8> { tzdata.tzif(name) else panic("no such zone") }

fn with_byte(file: [u8], index: Int, byte: u8) -> List<u8> {
  concat([file[..index], [byte], file[index + 1..]])
}

test "a file gives its listed changes, and then its yearly rule" {
  city = TimeZone.new(los_angeles)

  // The clocks went forward in January 1974, and the list ends with 2037.
  change = at(each("1974-01-06 10:00", "2006-04-02 10:00", "2037-03-08 10:00", "2038-03-14 10:00"))
  expect city.reading(change - 1).offset == -8 * 3600 and city.reading(change - 1).until == change
  expect city.reading(change).offset == -7 * 3600
}

// Many close with a string that has no summer time, though their clocks used to change.
test "every file in IANA's database is accepted" {
  for name in tzdata.names() { expect TimeZone.new(file_of(name)) succeeds }
}

test "with Los Angeles's whole file, a driver may park until a ban in January, and not during it" {
  five = at("2027-01-06 13:00")
  expect leave_by(los_angeles, five) == five + 3600

  half_past_seven = at("2027-01-06 15:30")
  expect leave_by(los_angeles, half_past_seven) == half_past_seven
}

test "a file that doesn't close with a TZ string is refused, even if it lists no summer time" {
  file = each(
    copy ends_in_summer,
    copy ends_in_winter,
    concat([los_angeles[..yearly_rule], "\n"]),
    file_of("UTC").replace("\nUTC0\n", "\n\n"),
    with_byte(los_angeles[..header], 4, 0),  // This is of version 1.
  )
  expect TimeZone.new(file) fails :no_summer_dates
}

// How a whole file is left with nothing to say of the time after its listed changes, if it is.
type Loss = nothing | closing_string | version

fn Loss.apply(self, file: [u8]) -> List<u8> {
  match self {
    :nothing => copy file
    :closing_string => concat([file[..file.size - 1].cut_last('\n').0, "\n\n"])
    :version => with_byte(file, 4, 0)
  }
}

// The zone library ignores what follows a file, so that can neither mend one nor spoil it.
test "any city's file keeps that city's clocks for good or is refused, whatever follows it" (
  city: u16,
  junk: List<u8>,
) {
  names = tzdata.names()
  whole = file_of(names[Int(city) % names.size])
  loss = each(Loss.all)
  after: [u8] = each<[u8]>("", "\n", "JST-9\n", "\nJST-9\n", los_angeles, junk)
  file = concat([loss.apply(whole), after])
  if loss is :nothing {
    expect TimeZone.new(file) == TimeZone.new(whole)
  } else {
    expect TimeZone.new(file) fails :no_summer_dates
  }
}

test "a file whose yearly rule has no dates is unreadable, so they aren't guessed there either" {
  expect TimeZone.new(concat([los_angeles[..yearly_rule], "PST8PDT\n"])) fails :unreadable
}

test "a file that's cut short anywhere is refused" {
  file = each(copy los_angeles, file_of("Australia/Lord_Howe"), file_of("UTC"))
  for size in 0..file.size { expect TimeZone.new(file[..size]) fails :unreadable }
}

test "a file that counts leap seconds is refused, since Unix times don't" {
  expect TimeZone.new(leap_seconds) fails :unreadable
}

test "a file whose damage shows is refused" {
  (index, byte) = each(
    (0, u8('X')),
    (header, u8('X')),
    (header + 32, u8(0x7f)),  // It has far more changes than would fit.
    (header + 35, u8(change_count - 1)),
    (change_times + 8 * 100, u8(0x01)),  // A change is out of order.
    (change_types + 100, u8(200)),       // A change is to an offset that isn't listed.
    (offsets, u8(0x7f)),                 // An offset is decades.
    (yearly_rule + 9, u8('0')),          // The clocks change in month 0.
  )
  expect TimeZone.new(with_byte(los_angeles, index, byte)) fails :unreadable
}

// The format has no checksum, so some damage just makes another zone.
test "a file with any one byte damaged is refused, or is a zone that a stay can be worked out in" {
  file = file_of(each("Africa/Monrovia", "Asia/Pyongyang"))
  flipped: u8 = each(0x01, 0x80, 0xff)
  curb = Curb { length: 1, signs: [Sign { rule: :limit(60 * 24 * 365 * 100), from: 0, to: 1 }] }
  car = Query { position: 0, length: 1, arrival: 0, horizon: max_time }

  var accepted = 0
  for index, byte in file {
    city = TimeZone.new(with_byte(file, index, byte ^ flipped)) catch :unreadable { continue }
    expect curb.check(city, car).stay.departure == 86_400 * 365 * 100
    accepted += 1
  }

  expect 0 < accepted < file.size
}
