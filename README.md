# Can I Park Here

This is a library for a city's parking daemon, which calls it from C. You give it a curb's signs and
temporary closures, and a vehicle's position, length, permits and arrival. It gives you the latest
departure, the sign that forces it, and the nearest stretch that allows longer. It can also search for when
and where a driver can first park for as long as they need. Maps and payments stay with you.

## Try it

These commands build the library into out/, and then a [small caller](hosts/c/parkhere.c).

```sh
stet release curb.stet --lib c -o out
cc -O2 -iquote out hosts/c/parkhere.c out/curb_rt.c out/libcurb.a -pthread -o out/parkhere
```

The small caller knows one made-up block in San Francisco. Ask it about a car that's 1000 cm along the
block, and 450 cm long.

```sh
out/parkhere 1000 450 '2027-01-06 09:00'
```
```text
Here: no parking (loading zone)
Longer from 12.00 to 80.00 m. At 12.00 m: until Wed 2027-01-06 11:00 (two-hour limit)
```

Add `resident`, `commercial` or `mover` to show a permit, which may say when it runs out.

```sh
out/parkhere 2000 450 '2027-01-06 09:00' 'resident@2027-01-06 15:00'
```
```text
Here: until Wed 2027-01-06 15:00 (two-hour limit)
Longer from 60.00 to 80.00 m. At 60.00 m: until Tue 2027-01-19 06:00 (street sweeping)
```

To search, give it the minutes that you need, and then any permits and taken spaces. A space may say when
it's free again.

```sh
out/parkhere search 1000 450 '2027-01-06 09:00' 180 7500..8000 '6000..7500@2027-01-06 10:30:15'
```
```text
Soonest: Wed 2027-01-06 10:30:15, from 60.00 to 75.00 m. At 60.00 m: until Tue 2027-01-19 06:00 (street sweeping)
Here: Wed 2027-01-06 16:00, until Thu 2027-01-07 07:00 (loading zone)
```

The small caller always looks 60 days ahead. If you give it a time that the clocks skip or show twice, it
says so on standard error, and exits with 2. But it may print a time that they show twice, without saying
which it means.

## Ask how long a vehicle may stay

Positions are in centimeters, and times are in Unix seconds. A range includes its start and not its end.

```c
// example.c
#include <stdio.h>
#include <string.h>
#include "curb.h"

int main(void) {
  // Make the zone once. The contents of a zoneinfo file work too.
  const char *tz = "PST8PDT,M3.2.0,M11.1.0";
  curb_TimeZoneOrBadTimeZone zone = curb_TimeZone_new((curb_Bytes){(const uint8_t *)tz, strlen(tz)});
  if (zone.kind != curb_TimeZoneOrBadTimeZone_ok) return 1;  // zone.failed says what was wrong.

  // The first 60 m of this curb allow two hours on weekdays from 8 to 18, except to residents.
  const int64_t resident = 1;  // Permits are your own numbers.
  curb_Hours daytime = {.days = curb_weekdays, .start = 8 * 60, .end = 18 * 60};
  curb_Sign two_hours = {.rule = {.kind = curb_Rule_limit, .limit = 120}, .from = 0, .to = 6000,
                         .schedule = {.hours = {&daytime, 1}}, .lifted_by = {&resident, 1}};
  curb_Curb curb = {.length = 8000, .signs = {&two_hours, 1}};

  int64_t now = 1799254800;  // This is 9:00 on a Wednesday.
  curb_Query car = {.position = 1000, .length = 450, .arrival = now, .horizon = now + 30 * 86400};
  curb_AnswerOrProblem answer = curb_Curb_check(&curb, &zone.ok, &car);
  if (answer.kind != curb_AnswerOrProblem_ok) return 1;  // answer.failed says what was wrong.
  printf("You may stay %ld minutes.\n", (long)(answer.ok.stay.departure - now) / 60);

  curb_drop_TimeZone(&zone.ok);
}
```
```sh
cc -O2 -iquote out example.c out/curb_rt.c out/libcurb.a -pthread -o out/example
out/example
```
```text
You may stay 120 minutes.
```

The *horizon* is how far ahead to look, and may be as late as `curb_max_time`, the start of the year 9999.
If `stay.departure` is the arrival, the vehicle may not park. `stay.sign` is the index of the sign that ends
the stay, and is absent if none does before the horizon. `longer` is the nearest stretch that allows longer.
Any number of threads may share a curb and a zone.

out/curb.h describes every field, and [NOTES.md](NOTES.md) has the finer rules, such as how ties are broken.

### Search for a place and a time

A position *serves* at a start if the vehicle overlaps no space that's still taken then, and a check from
that start allows the whole need by the horizon. The offer `soonest` has the first start at which any
position serves, and the nearest that does. The offer `here` has the first at which the query's own position
does. Either may be absent. To try a search, add these lines to example.c, before it drops the zone.

```c
curb_Space taken = {.from = 6000, .to = 8000, .free_at = {.is_some = true, .value = now + 1800}};
curb_OffersOrProblem offers = curb_Curb_search(&curb, &zone.ok, &car, 180, (curb_SpaceSlice){&taken, 1});
if (offers.kind != curb_OffersOrProblem_ok || !offers.ok.soonest.is_some) return 1;
curb_Soonest soonest = offers.ok.soonest.value;
printf("Park in %ld minutes, at %ld.\n", (long)(soonest.start - now) / 60, (long)soonest.stretch.position);
```
```text
Park in 30 minutes, at 6000.
```

### Show a permit that runs out

A permit in the query's `permits` never runs out. One that does is a *pass*, which you give to
`curb_Curb_check_with_passes` or `curb_Curb_search_with_passes`. These lines go in the same place.

```c
curb_Pass day_pass = {.permit = resident, .runs_out = now + 6 * 3600};
answer = curb_Curb_check_with_passes(&curb, &zone.ok, &car, (curb_PassSlice){&day_pass, 1});
if (answer.kind != curb_AnswerOrProblem_ok) return 1;
printf("With the pass, you may stay %ld minutes.\n", (long)(answer.ok.stay.departure - now) / 60);
```
```text
With the pass, you may stay 360 minutes.
```

Once a pass has run out, the stay ends as soon as a sign that it lifted is in force and used up. A ban is
used up from the start. A limit counts from the arrival, so a pass neither cuts it short nor buys a fresh
allowance. Under "2 hours", a driver who arrives at 9:00 with a pass until 10:00 is given 11:00.

## Before you rely on it

### Rank your bans

A sign is a ban (`no_parking`), a `limit` or `free`. Where and while it's posted, it sets aside the
*stricter* signs of lower precedence. All other signs apply together, so a two-hour limit keeps counting
beneath a 30-minute one.

**Give street sweeping, closures and hydrants a higher precedence than every limit and holiday.** Any ban
can be set aside, and nothing warns you. Drivers are then told that they may park in the sweeper's path, in
the closure or at the hydrant, and can be ticketed or towed. One whose permit lifts the limit may be told
that they never have to leave. Rank a limit above a ban only to make bays in that ban.

The signs stay in your memory, so to add a closure, add it to your array. `curb_Curb_problem` finds a bad
sign as you load it. But a sign that lies off the curb, or whose dates miss all of its hours, is accepted, so
that it can't stop the answers for a whole block.

### Check your zone

- **A TZ string that names a summer time has to give its dates,** as in `CET-1CEST,M3.5.0,M10.5.0/3`. One
  that gives none, even `PST8PDT`, is refused with `curb_BadTimeZone_no_summer_dates`. One with no summer
  time, such as `JST-9`, needs none. What can't be read is refused with `curb_BadTimeZone_unreadable`.
- **`UTC-8` and `UTC-08:00` mean eight hours *ahead* of UTC,** as POSIX says. An operator in San Francisco
  could well write them, and every sign's hours would then be read by the wrong clocks.
- **A zone's file has to close with a TZ string,** as every whole file in IANA's database does. One whose
  last line is empty, as from `zic -r` with an end, or that's of version 1, gets `no_summer_dates`, even if
  it lists no summer time. Appending a line won't mend it, so use the whole file or the city's TZ string.
- **A file that's trimmed only at its start is accepted,** as from `zic -r @1600000000`, and can be wrong
  for arrivals before that start. A damaged file may be accepted too, since the format has no checksum.

### Guard your calls

Bad numbers come back as a `curb_Problem`, and your pointers and sizes are trusted. But a `kind` that
doesn't exist, or running out of memory, aborts the process. Inside `curb_TRY`, such a call just stops. **It
then loses its answer, and everything that was made on its heap,** by earlier calls too. Later calls on that
heap give `curb_HEAP_LOST`. If your zone was made there, a question with it can crash the process, even on
a fresh heap.

So give the zone a heap to itself, and each question a new one. A stop then loses nothing but that answer.

```c
// guard.h
#include "curb.h"

// Start `zone_heap` zeroed, don't move it, and give it to no other call. To free the zone, pass that to
// curb_free_heap, and don't use curb_drop_TimeZone.
static inline curb_TryStatus load_zone(curb_Heap *zone_heap, curb_Bytes definition,
                                       curb_TimeZoneOrBadTimeZone *zone) {
  return curb_TRY(zone_heap, *zone = curb_TimeZone_new(definition));
}

// Asks one question on a heap of its own. Answers hold none of its memory, so they outlast it.
#define GUARDED(...) ({                                           \
  curb_Heap call_heap = {0};                                      \
  curb_TryStatus call_status = curb_TRY(&call_heap, __VA_ARGS__); \
  curb_free_heap(&call_heap);                                     \
  call_status;                                                    \
})
```

Use `GUARDED` for each check and search, and for `curb_Curb_problem`, but never to make a zone.

```c
curb_AnswerOrProblem answer;
if (GUARDED(answer = curb_Curb_check(&curb, &zone.ok, &car)) != curb_RETURNED) {
  fprintf(stderr, "No answer: %s\n", curb_stopped());  // Don't read `answer`. The zone is still good.
}
```

## What it costs

**Give it one block at a time, and a near horizon, such as 30 days.** A usual check of 20 signs then takes
microseconds, and a search of 30 signs takes a few milliseconds at most. You can leave old closures in the
list, since ended signs are passed over. With 1,600 of them and `curb_max_time`, a call took 50 µs at most.

These are the things that make a call slow:

- **Many signs.** The work grows with the square of their number, or faster if they all overlap. With signs
  four deep, looking along a whole curb took 13 µs for 20 signs, 7 ms for 1,000 and 0.7 s for 10,000.
- **Many passes.** On 30 overlapping signs, a million passes took 8 s.
- **A long stay.** A far horizon costs little if the stays in the answer are short. Through a long one, a
  sign with hours, such as a ban that's set aside every day, is followed day by day unless it's lifted. That
  takes 0.25 µs a day, or 0.7 s up to `curb_max_time`. It's paid for each such sign at each part of the curb
  under the vehicle or the offered position, and a new part begins at each end of a sign that hasn't ended.
- **A far date that ends the stay,** such as a lifelong pass's or a ban's start. That costs as a long stay
  does, and may cost as much again for each bay that allows longer, even if it's too short or isn't the
  nearest, or that's closed only in between. With a ban in the year 9998 on just the vehicle's bay, the last
  of 20, a check took 17 s.
- **A long need.** A search's memory grows with the need, and not with the horizon. With the 30 signs below,
  the whole process took 3 MB for a year's need, and 41 MB for a century's. The longest need, of nearly 8,000
  years, took 1.6 GB and five minutes.
- **A search that lacks an offer.** If either offer is absent, a search may read the signs all the way to
  the horizon, even though the other was found at once. The table gives the times when nothing serves.

| Horizon | One daily sign | 30 overlapping daily signs, and 20 taken spaces |
|-|-|-|
| 30 days | 10 µs | under 2 ms |
| A year | 0.1 ms | 15 ms |
| A century | 10 ms | about 1 s |
| `curb_max_time` | 0.7 s | about 100 s |

## What's proved

These hold for every input, with or without passes. *Legal* means by your signs as you ranked them, so a ban
that's set aside by mistake protects nobody.

- **A stay is legal, and is the longest.** The vehicle's whole length is legal for every second up to the
  departure. One second more would break the sign that's named, and if none is, the departure is the horizon.
- **Signs mean what they say.** A sign is posted at just the times that its dates, days, weeks, months and
  hours give, by the zone's clocks. At each point, a limit counts just the seconds during which it's posted
  and not set aside there.
- **A permit lifts just the signs that name it,** until it runs out, as described above. Showing more
  permits, or passes that last longer, never shortens a stay. With no passes, a `_with_passes` call gives the
  plain call's answer.
- **The longer stretch is the nearest.** It fits the vehicle and allows longer, and asking again at its
  position gives the stay that it promised. If any position allows longer, a stretch is given.
- **A search's offers are kept.** Each serves, starts no earlier than the arrival, and has the stay that a
  check there and then gives. The soonest one's stretch is on the curb, serves throughout, and reaches as far
  as it can.
- **Nobody waits or walks for nothing.** No position serves before the soonest start, and none that serves
  then is nearer. `here` is the first start at which the wanted position serves. An offer is absent only if
  nothing fits it.
- **Ties and refusals follow NOTES.md.** A call refuses just a bad curb, sign, vehicle, time, pass, need or
  taken space, as out/curb.h describes them, and names the first thing that's wrong.
- **A TZ string with no dates is given none.** If a string with no comma is accepted, its clocks never change.
  A zone is refused just if Stet's zone library can't read it, if that library would change such a string's
  clocks, or if it's a file in which no closing string is found. An accepted zone shows the same time as that
  library does, up to `curb_max_time`.
- **Every call ends without a panic,** given real `kind`s and enough memory.

The proofs assume the claims of Stet's own libraries, and take as given which bytes are a zone, what its
offsets are, and which date a day is.

## What's only tested

- **Reading zones is only tested.** That includes finding a file's closing string, and refusing just the
  strings that name a summer time without all of its dates. The tests draw strings in each spelling, and
  files from IANA's database, whole, cut and damaged. One compares Los Angeles's bans with the C library's
  clocks and calendar.
- **Speed is only tested,** since no claim limits the work. The tests time searches of a month, far horizons,
  far dates, long passes and ended signs. The figures above were measured by hand.
- **Everything in C is only tested.** That covers the calls from C, sharing between threads, and the small
  caller with its local times. It also covers guard.h, whose test stops each question on four threads, and
  the examples above that show their output.
- **The named constants are only tested** to be the bits that they say, such as `curb_third_week`.
- **The proofs' idea of what's legal is itself tested.** Whole answers on thousands of random curbs are
  compared with a slow model that walks every centimeter, and searches with trying one start after another.

## Where things are

[curb.stet](curb.stet) has the calls, and rules/ has the code behind them. The claims are in the words of
[rules/contract.stet](rules/contract.stet), [rules/law.stet](rules/law.stet),
[rules/calendar.stet](rules/calendar.stet) and `has_flaw` in [rules/flaw.stet](rules/flaw.stet), none of which
calls the code that it judges. [proved.stet](proved.stet) has the harms that are ruled out. Tests are beside
their modules, in tests/ and in hosts/c/. To check a change, run `stet prove --thorough`, and then
`stet test --thorough --scripts`.
