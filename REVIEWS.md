# Reviews

## 7 January 2027, at 5db148a

Two bugs: one in the small caller's reading of times, and one in the library's speed. I found no wrong
answer from the library itself.

### Bugs

**1. In the hour that the clocks repeat, the small caller's answer depends on arguments that shouldn't
matter, and it can offer a space that's taken.** The clocks go back on 7 November 2027. Here the whole
block is taken until 1:45:

```sh
parkhere search 2000 450 '2027-11-07 01:15' 60 '0..8000@2027-11-07 01:45'
parkhere search 2000 450 '2027-11-07 01:15' 60 '0..8000@2027-11-07 01:45' 'mover@2027-01-06 15:00'
```

- Right: the same offers from both, at 1:45. The pass ran out in January, so it counts as not shown
  (NOTES.md). Refusing such a time, or asking which one is meant, would do too.
- Seen: the first offers 1:45. The second offers 1:15, with no warning, which breaks rule 8.
- Order matters too. With `'resident@2027-12-31 23:59'` before that space, the offers are at 1:45, and
  with it after, at 1:15. A second space, `'0..500@2027-11-07 09:00'`, does the same, with no pass at all.
- It can also make a driver wait for nothing (rule 9). `parkhere search 2000 450 '2027-11-07 01:30' 1980`
  gives Here at once. Add `'resident@2027-01-06 15:00'`, and Here is 16:00 on Friday 12 November.

**2. A long pass can make a check take over a minute, where the same permit with no time takes under a
second.** The block is `block_of_bays` from hosts/c/work_test.c: no parking on weekdays from 8 to 18, with
a 6 m bay at the start of every 10 m, each a two-hour limit of higher precedence that a resident's permit
lifts. A car of 450 cm is at 0, arrives at 1799254800, and has the horizon `curb_max_time`. These are the
times of one `curb_Curb_check_with_passes`, in a release:

| The resident's permit runs out | 20 bays | 100 bays |
|-|-|-|
| Never (in `permits`) | 0.8 s | 0.8 s |
| In 2100 (4102444800) | 0.13 s | 0.7 s |
| In 2500 (16725225600) | 1.1 s | 4.8 s |
| A week before `curb_max_time` | 17 s | 83 s |

- Right: at most about the time of the permit that never runs out. README.md says that a pass that lasts
  for centuries costs little, that a far horizon does if a sign ends the stay, and that a ban is only
  followed under the vehicle or the position that's offered. Here a sign ends the stay, and none is offered.
- Seen: the answer is right, but its time grows with the number of bays. A search for 180 minutes with the
  same pass takes 0.8 s, and with a 30-day horizon the check takes 1 ms. So it only hits a daemon that uses
  both a far horizon and a far date for a lifelong permit.

### For the owner to decide

README.md or NOTES.md names each of these. I tried them, and they could hurt a user.

- **A stay can outlast its pass** (the open question in NOTES.md). On the small caller's block, at 2000, a
  driver who arrives at 9:00 with a resident's pass until 10:00 is given 11:00, where the ticket's words
  give 10:00. Arriving at 17:00 with one until 20:00, they're given 9:00 the next day, and not 8:00. A
  warden who goes by the ticket would fine them. But they'd get the same with no pass, so I'd keep it.
- **A zone's file is trusted.** With one byte of Los Angeles's yearly rule changed (`PST9PDT`), the file is
  accepted, and a driver in July is told to leave an hour into a ban. With that rule left empty, in a
  file from `zic -b slim`, it's accepted too, and January 2027 is an hour off.
- **One search can hold the daemon up.** With `curb_max_time` as the horizon, and the wanted position at a
  hydrant, a search took 2 s on 4 signs and 18 s on 31, though the soonest offer was at the arrival. The
  longest need, on 30 signs that a permit lifts, took 61 s and 1.3 GB. Should a need have a limit?
- **A sign whose `kind` doesn't exist aborts the daemon,** outside `curb_TRY`.
- You've settled these three already, and they work as written. A limit that's ranked above street
  sweeping lets a resident stay through it. A Saturday closure that's given weekday hours warns nobody. A
  car can get three hours under "2 hours", if the limit is set aside under each end in turn.

### What else I tried, and found right

- 45,000 random checks and searches with passes, from C on three threads, against a model of my own that
  uses the C library's calendar. They had many ties, changes of the clocks, a leap day, the largest
  extents, limits and precedences, null slices, and junk in unused fields. Memory didn't grow.
- 1,197 zone files, both as installed and slim, and their 95 TZ strings, against the C library's clocks,
  around each change in ten years from 1996 to 9997. Of twelve files, every shorter part was refused.
- Summer time all year, as in `EST5EDT,0/0,J365/25`. It differs from the C library at New Year, and this
  library is the one that's right.
- The small caller with times that are skipped, malformed or at the ends of the range, passes that end a
  second either side of a sign, and the largest numbers. The README's examples print what it says.

## 7 January 2027, again, at b62a0ac

I looked where the review above didn't, and found no new bug. The code hasn't changed, so its two bugs
are still open.

**Its bug 2 doesn't need a pass,** so try a fix on this too. Take the same block and query, with the
resident's permit in `permits`. Add a ban of precedence 4 on the whole block, which starts a week before
`curb_max_time`. `curb_Curb_check` took 12 s for 20 bays and 56 s for 100, though that sign ends the stay.

### For the owner to decide

- **Closures that have ended still slow a far horizon.** README.md says to add closures to the array, and
  doesn't say to take them out. On 80 m with a two-hour limit, a resident is at 3000, arrives at 1799254800,
  and has the horizon `curb_max_time`. Closure `i` is 15 m from `i * 37 % 6500`, and lasted nine hours from
  `i` days before the arrival. A check took microseconds with none, 0.7 s with 100, 3.5 s with 400, and 56 s
  with 1,600. On a like block, a search took as long as a check. The answers are right, and with a 30-day
  horizon those 1,600 take 6 ms. I don't call it a bug, since it takes years of closures on one block.
- **An undamaged zone file can have run out.** `zic -r @1600000000/@1790000000` makes a file for Los Angeles
  that ends in September 2026. It's accepted, and keeps summer time for good, as NOTES.md says. Under a
  daily ban from 6:00 to 8:00, a driver who arrives at 7:30 on 6 January 2027 may stay until 5:00 the next
  day. Should a file be refused if it has no yearly rule and ends in summer time?
- **`UTC-8` and `UTC-08:00` are accepted, and mean eight hours *ahead* of UTC.** That's right by POSIX, but an
  operator in San Francisco could well write them. The same driver is then told 14:00, and not "no parking".
  README.md could warn of it.
- **A daemon that uses one heap for every `curb_TRY` loses its zone when a call stops.** I made the zone
  with a heap, and stopped a check on that heap with a bad `kind`. Later calls on it gave `curb_HEAP_LOST`,
  and a check on a fresh heap with that zone crashed the process. curb_rt.h says that the zone is lost, but
  README.md recommends `curb_TRY` and doesn't.

### What else I tried, and found right

- 3,064 made-up TZ strings, with all three kinds of date and changes up to 167 hours from midnight, against
  a model of my own at 465,000 seconds. Also files of version 1, padded and doubled files, and 60,000
  with up to four bytes damaged, none of which stopped the call or took over 6 ms.
- Running out of memory inside `curb_TRY`, at 85,000 points in checks, searches and making a zone, on a thread
  with little more than `curb_stet_stack`, and again under the address and undefined-behavior sanitizers.
  Nothing leaked, and every call that returned gave the usual answer. The header compiles as C99 and C++.
- 100,000 random checks and as many searches, on this release and the one from before passes (3024dec).
  The answers were the same, and the times were within 2%, as the ticket asks.
- 20,000 searches with horizons of up to three years and needs of up to six months, many with passes,
  against checks at each offer's start and before it. The times were the same with the block mirrored, its
  signs cut in two, doubled and reversed, and everything moved 7,600 years on.
- Random blocks with taken spaces and passes, and a year's horizon. The slowest call took 12 ms with 100
  signs, and 0.3 s with 1,000.
- The small caller with odd spellings of times and spaces, a space that's free just in time for the
  horizon, and 50,000 spaces.
