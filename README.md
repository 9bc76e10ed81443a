# Can I Park Here

A library for C that combines a curb's signs, permits and temporary closures. For a vehicle's position,
length, permits and arrival, it gives the latest departure, the sign that forces it, and the nearest
stretch that allows longer. Given how long the driver needs and which spaces are taken, it also finds
when and where they can first park.

## Build it, and try it

```sh
stet release curb.stet --lib c -o out
cc -O2 -iquote out hosts/c/parkhere.c out/curb_rt.c out/libcurb.a -pthread -o out/parkhere
out/parkhere 1000 450 '2027-01-06 09:00'
```
```text
Here: no parking (loading zone)
Longer from 12.00 to 80.00 m. At 12.00 m: until Wed 2027-01-06 11:00 (two-hour limit)
```

That [small caller](hosts/c/parkhere.c) has a block with a loading zone, a two-hour limit, street
sweeping, a moving-day closure and a holiday. Add `resident`, `commercial` or `mover` to show a permit.
A permit may say when it runs out, here and in a search.

```sh
out/parkhere 2000 450 '2027-01-06 09:00' 'resident@2027-01-06 15:00'
```
```text
Here: until Wed 2027-01-06 15:00 (two-hour limit)
Longer from 60.00 to 80.00 m. At 60.00 m: until Tue 2027-01-19 06:00 (street sweeping)
```

To search, give it the minutes that you need, and then any permits and taken spaces. A space may say
when it's free again. The small caller's horizon is always 60 days after the arrival.

```sh
out/parkhere search 1000 450 '2027-01-06 09:00' 180 7500..8000 '6000..7500@2027-01-06 10:30:15'
```
```text
Soonest: Wed 2027-01-06 10:30:15, from 60.00 to 75.00 m. At 60.00 m: until Tue 2027-01-19 06:00 (street sweeping)
Here: Wed 2027-01-06 16:00, until Thu 2027-01-07 07:00 (loading zone)
```

A time has to mean one moment. The small caller refuses one that the clocks skip, or that they show twice,
as they do from 1:00 to 1:59:59 on 7 November 2027. That goes for an arrival, a permit and a space, in both
questions. It says why on standard error, and exits with 2.

## Call it

Compile this in the same way. out/curb.h describes every field.

```c
#include <stdio.h>
#include <string.h>
#include "curb.h"

int main(void) {
  // Make the zone once. The contents of a zoneinfo file work too.
  const char *tz = "PST8PDT,M3.2.0,M11.1.0";
  curb_TimeZoneOrBadTimeZone zone = curb_TimeZone_new((curb_Bytes){(const uint8_t *)tz, strlen(tz)});
  if (zone.kind != curb_TimeZoneOrBadTimeZone_ok) return 1;  // zone.failed says what was wrong.

  const int64_t resident = 1;  // Permits are your own numbers.
  curb_Hours daytime = {.days = curb_weekdays, .start = 8 * 60, .end = 18 * 60};
  curb_Sign two_hours = {.rule = {.kind = curb_Rule_limit, .limit = 120}, .from = 0, .to = 6000,
                         .schedule = {.hours = {&daytime, 1}}, .lifted_by = {&resident, 1}};
  curb_Curb curb = {.length = 8000, .signs = {&two_hours, 1}};

  int64_t now = 1799254800;  // A Wednesday, at 9:00.
  curb_Query car = {.position = 1000, .length = 450, .arrival = now, .horizon = now + 30 * 86400};
  curb_AnswerOrProblem answer = curb_Curb_check(&curb, &zone.ok, &car);
  if (answer.kind != curb_AnswerOrProblem_ok) return 1;  // answer.failed says what was wrong.
  printf("%ld minutes\n", (long)(answer.ok.stay.departure - now) / 60);  // 120 minutes

  // Search for three hours, with the end of the curb taken for the next half hour.
  curb_Space taken = {.from = 6000, .to = 8000, .free_at = {.is_some = true, .value = now + 1800}};
  curb_OffersOrProblem offers = curb_Curb_search(&curb, &zone.ok, &car, 180, (curb_SpaceSlice){&taken, 1});
  if (offers.kind != curb_OffersOrProblem_ok) return 1;  // offers.failed says what was wrong.
  if (offers.ok.soonest.is_some) {
    curb_Soonest soonest = offers.ok.soonest.value;  // In 30 minutes, at 6000
    printf("In %ld minutes, at %ld\n", (long)(soonest.start - now) / 60, (long)soonest.stretch.position);
  }
  if (offers.ok.here.is_some) {  // Here in 420 minutes
    printf("Here in %ld minutes\n", (long)(offers.ok.here.value.start - now) / 60);
  }

  // Ask both again, with a resident's permit that runs out at 15:00.
  curb_Pass day_pass = {.permit = resident, .runs_out = now + 6 * 3600};
  curb_PassSlice passes = {&day_pass, 1};
  answer = curb_Curb_check_with_passes(&curb, &zone.ok, &car, passes);
  if (answer.kind != curb_AnswerOrProblem_ok) return 1;
  printf("%ld minutes\n", (long)(answer.ok.stay.departure - now) / 60);  // 360 minutes

  offers = curb_Curb_search_with_passes(&curb, &zone.ok, &car, 180, (curb_SpaceSlice){&taken, 1}, passes);
  if (offers.kind != curb_OffersOrProblem_ok) return 1;
  if (offers.ok.here.is_some) {  // Here in 0 minutes
    printf("Here in %ld minutes\n", (long)(offers.ok.here.value.start - now) / 60);
  }

  curb_drop_TimeZone(&zone.ok);
}
```

- Positions are centimeters, and times are Unix seconds. A range includes its start and not its end.
- If `stay.departure` is the arrival, the vehicle may not park. `stay.sign` is an index into your signs.
  If there's none, nothing ends the stay before your `horizon`.
- In a search, a position *serves* at a start if the vehicle overlaps no space that's still taken then,
  and `curb_Curb_check` from that start allows the whole need, by the horizon. `soonest` is the earliest
  start at which any position serves, with the nearest that does and the stretch around it. `here` is the
  earliest at which the query's own position does. Each has the stay from its start, and is absent if
  nothing fits it.
- A permit in the query's `permits` never runs out. One that does is a *pass*, and goes to a `_with_passes`
  call. Once it has run out, the stay ends as soon as a sign that it lifted is in force, with no fresh
  allowance. But a driver always gets a whole limit, counted from the arrival, as they would with no pass.
  A pass whose time is out of range is refused with `curb_Problem_bad_pass`, and its index in your passes.
- A sign is `no_parking`, a `limit` or `free`. Where and while it's posted, it sets aside the *stricter*
  signs of lower precedence. All other signs apply together, so a two-hour limit keeps counting beneath a
  30-minute one.
- **Give street sweeping, closures and hydrants a higher precedence than every limit and holiday.** Any
  ban can be set aside, and nothing warns you. A limit or a holiday that's ranked above one switches it
  off, where and while it's posted. Drivers are then told that they may park in the sweeper's path, in
  the closure or at the hydrant, and can be ticketed or towed. One whose permit lifts the limit may be
  told that they never have to leave. Rank a limit above a ban only to make bays in that ban.
- A TZ string that names a summer time has to give its dates, as in `CET-1CEST,M3.5.0,M10.5.0/3`. One
  that gives none, even `PST8PDT`, is refused with `curb_BadTimeZone_no_summer_dates`, so tell your
  operator to add them. A zone with no summer time, such as `JST-9`, needs none. Anything that can't be
  read, such as `CET-1CEST,M3.5.0`, is refused with `curb_BadTimeZone_unreadable`.
- **A zone's file has to close with a TZ string,** which says what the clocks do after its listed changes.
  One with no summer time, such as `JST-9`, is enough, and every whole file in IANA's database has one,
  fat or slim. A file whose last line is empty, as from `zic -r` with an end, or that's of version 1, is
  refused with `curb_BadTimeZone_no_summer_dates`, even if it lists no summer time. Tell your operator to
  install the zone's whole file, or to give the city's TZ string in its place. Appending a line won't do.
- The signs stay in your memory, so to add a closure, add it to your array. `curb_Curb_problem` finds a
  bad sign as you load it, though not one that lies off the curb, or whose dates miss all of its hours.
  Any number of threads may share a curb and a zone.
- Bad numbers come back as a `curb_Problem`. A `kind` that doesn't exist, or running out of memory,
  aborts the process unless you guard the call, as below.

## Guard your calls

Inside `curb_TRY`, a call that would abort just stops. **It then loses its answer, and everything that was
made on its heap,** by earlier calls too. Later calls on that heap give `curb_HEAP_LOST`. If your zone was
made there, it has been freed, and a question with it can crash the process, even on a fresh heap.

So give the zone a heap to itself, and each question a new one. A question only reads your zone and signs,
so a stop then loses nothing but that answer, and the next question can use the same zone.

```c
// guard.h
#include "curb.h"

// Start `zone_heap` zeroed, don't move it, and give it to no other call. To free the zone, pass that to
// curb_free_heap, and don't use curb_drop_TimeZone.
static inline curb_TryStatus load_zone(curb_Heap *zone_heap, curb_Bytes definition,
                                       curb_TimeZoneOrBadTimeZone *zone) {
  return curb_TRY(zone_heap, *zone = curb_TimeZone_new(definition));
}

// Asks one question on a heap of its own. Answers hold none of its memory, so they outlast it.
#define GUARDED(...) ({                                           \
  curb_Heap call_heap = {0};                                      \
  curb_TryStatus call_status = curb_TRY(&call_heap, __VA_ARGS__); \
  curb_free_heap(&call_heap);                                     \
  call_status;                                                    \
})
```

Use it for each check and search, and for `curb_Curb_problem`, but never to make a zone:

```c
curb_AnswerOrProblem answer;
if (GUARDED(answer = curb_Curb_check(&curb, &zone.ok, &car)) != curb_RETURNED) {
  fprintf(stderr, "No answer: %s\n", curb_stopped());  // Don't read `answer`. The zone is still good.
}
```

## What it costs

Give it one block at a time, since the work grows with the square of the number of signs, or faster if
they all overlap. Searching a whole curb whose signs lay four deep took 13 µs for 20 signs, 7 ms for
1,000 and 0.7 s for 10,000.

A far horizon costs little if the stays in the answer are short. Through a long one, a sign with hours that
isn't lifted, such as a ban that's set aside every day, is followed day by day. That takes 0.25 µs a day, or
0.7 s for `curb_max_time`, for each such sign at each part of the curb that's under the vehicle, or under the
position that's offered. A new part begins at each end of a sign whose dates haven't ended. It's the same
whether the stay lasts to the horizon or is ended by a far date, such as a lifelong pass's or a ban's start:
on 100 bays in a daytime ban, each of those took 0.8 s.

**If a far date ends the stay, some blocks cost that much for each bay.** In looking for a longer stretch,
`check` passes a bay quickly if a sign forbids it near the start or the end of that stay, as when the same
pass runs out there too. Any other bay may be followed all the way: one that allows longer, even if it's too
short or isn't the nearest, or one that's only closed in between. With a ban in the year 9998 on just the
vehicle's bay, the last of 20, a check took 17 s. A near horizon bounds all of this.

A sign whose dates have ended by the arrival is passed over, whatever the horizon. With 1,600 closures that
were over and `curb_max_time`, a check took 40 µs and a search 50.

The days on which a pass lifts a sign are skipped for that sign. The work grows with the number of passes:
on 30 overlapping signs, a million took 8 s.

**Give a search a near horizon.** It reads the signs day by day until it has both offers, and then the
rest of the horizon costs only what it does above. If either offer is absent, it may read them all the
way, even though the other was found at once. These are the times when nothing serves:

| Horizon | One daily sign | 30 overlapping daily signs, and 20 taken spaces |
|-|-|-|
| 30 days | 10 µs | under 2 ms |
| A year | 0.1 ms | 15 ms |
| A century | 10 ms | about 1 s |
| `curb_max_time` | 0.7 s | about 100 s |

A search's memory grows with the need, and not with the horizon. With those 30 signs, the whole process
took 3 MB for a year's need, and 41 MB for a century's. The longest need, of nearly 8,000 years, took
1.6 GB and five minutes.

## What's proved

[rules/law.stet](rules/law.stet) says what's legal, [rules/calendar.stet](rules/calendar.stet) says when
a sign is posted, and `has_flaw` in [rules/flaw.stet](rules/flaw.stet) says which signs are wrong. None
of them calls the code that it judges. [proved.stet](proved.stet) has the harms that are ruled out.

Below, `curb_Curb_check` and `curb_Curb_search` each stand for their `_with_passes` call too. *Legal* means
by your signs as you ranked them, so a ban that's set aside by mistake protects nobody.

For every call of `curb_Curb_check` that gives an answer:

- The vehicle's whole length is legal for every second up to the departure. One second more would break
  the sign that's named, and if none is named, the departure is the horizon.
- A sign is posted at just the times that its dates, days, weeks, months and hours give, by the zone's
  clocks.
- A permit lifts only the signs that name it, and showing more permits, or passes that last longer, never
  shortens a stay.
- A sign ends no stay until the last pass that names it has run out. A permit with no time lifts its signs
  for good.
- A pass lifts nothing from the second that it runs out, and buys no fresh allowance. But a limit counts
  from the arrival, so a stay can outlast a pass: under "2 hours", a driver who arrives at 9:00 with a
  pass until 10:00 is given 11:00.
- At each point of the curb, a time limit counts exactly the seconds during which it's posted and not
  set aside there.
- The stretch fits the vehicle and allows longer, and asking again at its `position` gives the stay that it
  promised. No position that allows longer is nearer, and if there's any such position, a stretch is given.
- Ties between signs, and between stretches, are broken as [NOTES.md](NOTES.md) says.

For every call of `curb_Curb_search` that isn't refused:

- At each offer's position and start, the vehicle overlaps no space that's still taken, and its whole
  length is legal for the whole need, which ends by the horizon. Asking `curb_Curb_check` there and then
  gives the same departure and sign. No offer starts before the arrival.
- No position serves before the soonest start, and none that serves then is nearer. Ties are broken as
  [NOTES.md](NOTES.md) says. If anything serves, there's a soonest offer.
- The vehicle is served anywhere in that offer's stretch, which is on the curb and reaches no further.
- `here` is the first start at which the wanted position serves, and is absent only if it never does.

For any input:

- `curb_Curb_check` refuses exactly a bad curb, a vehicle that isn't on it, times that are out of
  range or out of order, and a pass whose time is out of range. It and `curb_Curb_problem` name the first
  thing that's wrong: for a sign, its index and a flaw that it has, and for a pass, its index.
- Given no passes, a `_with_passes` call gives the same answer as the plain one.
- `curb_Curb_search` refuses what `curb_Curb_check` does, by the same rules. Beyond that it refuses exactly
  a need that's under a minute or would end past the horizon, and then the first bad space, by its index.
- `curb_TimeZone_new` refuses just three things. What Stet's zone library can't read is `unreadable`. A file
  in which no closing string is found gets `no_summer_dates`, and so does a TZ string with no dates whose
  clocks that library would change anyway. Finding a file's closing string is only tested. "No dates" here
  means no comma. If a string with no dates is accepted, its clocks never change.
- An accepted zone shows the same time as that library does, at every second up to `curb_max_time`.
- Given real `kind`s and enough memory, all six calls end and don't panic.

The proofs stop at Stet's own libraries. They assume those libraries' claims, and take as given which
bytes are a zone, what its offsets are, and which date a day is. Nor do they cover the small caller, whose
reading and printing of local times is only tested.

## What's only tested

- That a zone's file is read correctly. A file for Los Angeles is passed from C, and the bans that come
  back are compared with the C library's clocks and calendar.
- That the strings which get `no_summer_dates` are just those that name a summer time, by drawing them in
  each spelling. And that the zone library guesses no dates elsewhere: a string with only some of its
  dates is unreadable, and so is a file whose yearly rule has none.
- That the files which get `no_summer_dates` are just those with no closing string, by drawing them from
  IANA's database: whole, with that string emptied or marked as version 1, and with other bytes after them.
- That a file that's cut short is refused. Other damage may not be: the format has no checksum, so a
  changed byte can make another valid zone, and its answers would be wrong for your city.
- That each constant, such as `curb_third_week`, is the bit that its name says.
- That the time after an answer's stays costs little, by timing random blocks. No claim limits the work.
- That a month's search of 30 signs and 20 taken spaces takes a few milliseconds, and that the time after
  its offers costs little, by timing those too. The other figures for searches were measured by hand.
- That the days which a pass lifts are skipped, by timing one. And that a far date which ends the stay in
  every bay at once costs at most three times what a permit with no time does, by timing random blocks.
- That the small caller refuses just the times that the clocks skip or repeat, whatever its other arguments
  are, by drawing times from the nights on which they change.
- That signs whose dates have ended add about as little with a far horizon as with a near one, by timing
  checks and searches of random blocks with and without them.
- That guard.h, copied from above, keeps the zone and leaks nothing. Four threads stop each question with
  a bad `kind`, and at each block that it allocates, and then ask again.
- The calls from C, and sharing a curb and a zone between threads, by test/hosts.sh.

A `kind` that doesn't exist is checked for on every call. Your pointers and sizes are trusted.

As a check on the law itself, tests/model.tests compares whole answers with a model that walks every
centimeter of random curbs, around changes of the clocks and ends of months. It takes 2,400 by the
minute for up to a day and a half, 1,600 by the half hour for up to six weeks, with 72-hour limits and
counts that run over weekends, and 800 by the second for up to ten minutes. It also compares whole
searches with asking `curb_Curb_check` at every position, for one start after another: by the second,
by the minute, and every six hours over several months. Another 9,600 answers and 3,600 searches have
passes, which run out before, during and after their stays.
