// Which TZ strings make a zone, and what a driver is then told.

import /rules/clock { TimeZone, max_time }
import ./morning_ban { leave_by }

test "a summer time with no dates is refused, even if its offset is given" {
  definition = each("AEST-10AEDT", "CET-1CEST", "PST8PDT", "EST5EDT4", "<+1030>-10:30<+11>-11")
  expect TimeZone.new(definition) fails :no_summer_dates
}

// Each of these arrives at 5:00 on 6 January 2027, by its own clocks.
test "a zone that gives its dates, or has no summer time, sends a driver away as the ban starts" {
  expect leave_by("AEST-10AEDT,M10.1.0,M4.1.0/3", 1_799_172_000) == 1_799_175_600
  expect leave_by("JST-9", 1_799_179_200) == 1_799_182_800
  expect leave_by("<+0545>-5:45", 1_799_190_900) == 1_799_194_500
  expect leave_by("PST8PDT,M3.2.0,M11.1.0", 1_799_240_400) == 1_799_244_000
}

test "Berlin keeps winter time on 15 March, when the United States has already changed" {
  half_past_seven = 1_805_092_200
  expect leave_by("CET-1CEST,M3.5.0,M10.5.0/3", half_past_seven) == half_past_seven
  expect leave_by("CET-1CEST,M3.5.0,M10.5.0/3", half_past_seven - 7200) == half_past_seven - 5400
}

test "UTC-8 is eight hours ahead of UTC, as POSIX says, and San Francisco's winter is UTC8" {
  half_past_seven = 1_799_249_400  // This is by San Francisco's clocks.
  expect leave_by("UTC8", half_past_seven) == half_past_seven
  expect leave_by(each("UTC-8", "UTC-08:00"), half_past_seven) == 1_799_272_800
}

// What starts with "TZif" is read as a file.
test "a string that can't be read is refused as unreadable, whether or not it has dates" {
  definition = each("CET-1CEST,", "CET-1CEST,M3.5.0", "Mars/Olympus", "CET-1CEST\n", "TZif2ABC")
  expect TimeZone.new(definition) fails :unreadable
}

test "a TZ string that's cut short in its dates, or has one that doesn't exist, is refused" {
  expect TimeZone.new(
    each(
      "PST",
      "PST8PDT,",
      "PST8PDT,M3.2.0",
      "PST8PDT,M3.2.0,M11.1",
      "PST8PDT,M13.2.0,M11.1.0",
      "PST8PDT,M3.6.0,M11.1.0",
      "PST8PDT,M3.2.7,M11.1.0",
      "PST8PDT,M3.2.0,M11.1.0\0",
    )
  ) fails :unreadable
}

// A part of a TZ string is chosen from these by a drawn number.
const names: List<Text> = ["CET", "est", "ChST", "<+0545>", "<-03>", "<UTC>", "<123>", "<--->"]
const dates: List<Text> = [",M3.5.0,M10.5.0/3", ",M3.2.0,M11.1.0", ",J60/-1,300/26", ",0/0,J365/25"]

type Form = hours | minutes | seconds
type Sixty = Int where 0 <= it < 60
type Hour = Int where 0 <= it <= 24
data Offset { is_east: Bool, hours: Hour, minutes: Sixty, seconds: Sixty, form: Form }

fn pick(choices: [Text], drawn: u8) -> Text { choices[Int(drawn) % choices.size] }

fn Offset.written(self) -> Text {
  hours = "{if @is_east { "-" } else { "" }}{@hours}"
  match @form {
    :hours => hours
    :minutes => "{hours}:{@minutes.zero_pad(2)}"
    :seconds => "{hours}:{@minutes.zero_pad(2)}:{@seconds.zero_pad(2)}"
  }
}

test "however a zone is spelled, it needs dates just if it names a summer time" (
  winter_name: u8,
  winter_offset: Offset,
  summer_name: u8,
  summer_offset: Offset,
  rule: u8,
) {
  winter = pick(names, winter_name) + winter_offset.written()
  expect TimeZone.new(winter).reading(0).until == max_time

  // The summer's offset may be left out, or be the same as the winter's.
  summer = pick(names, summer_name) + each("", summer_offset.written(), winter_offset.written())
  expect TimeZone.new(winter + summer) fails :no_summer_dates
  expect TimeZone.new(winter + summer + pick(dates, rule)) succeeds
}
