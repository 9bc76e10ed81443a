# Notes

## Open questions about the spec

1. **What does precedence do?** SPEC.md doesn't say. Here a sign sets another aside, where and while
   both are posted, if it has a higher precedence *and allows longer*. A stricter sign is just obeyed
   as well. If it hid the signs below it, a permit for a loading zone would also lift the street
   sweeping beneath. If it hid them only from those without its permit, a permit could shorten a
   stay. The price is that a two-hour limit keeps counting beneath a 30-minute one. And a two-hour
   limit that's ranked *above* street sweeping switches the sweeping off during its own hours, so a
   resident who's let off the limit may then stay for good. Should some bans never be set aside?
2. **Does a time limit start again each day?** Here it doesn't, since SPEC.md only says which minutes
   count. Under "2 hours, 8 to 18", a car that arrives at 17:00 has to leave at 9:00. A city that
   starts the count again would allow 10:00, so this errs on the side of no ticket.
3. **How far ahead is "until when"?** Some stays never have to end, so the caller gives a horizon.
   With `max_time`, such a stay can take 0.7 s or several times that (README.md). Should the library
   refuse a horizon that's more than a few years off?
4. **How much longer is "longer"?** Here, any amount. The answer says how long the stretch allows.
5. **Is a limit counted for each point of the curb, or for the whole vehicle?** Here it's for each
   point, and the first to run out ends the stay. They differ only if a limit is set aside under
   different parts of a vehicle at different times. If that's 9 to 10 at the front and 10 to 11 at the
   back, a car that arrives at 9:00 under "2 hours" is given 12:00. A warden who counts every minute
   that any of the car is under the limit would ticket it at 11:00.
6. **Should a sign that can never apply be refused?** Here it isn't, if its dates miss all of its hours
   or it lies wholly off the curb. So a Saturday closure that's entered with weekday hours, or in
   millimeters, warns nobody. But a refusal stops every answer for the block, and a city may fairly
   pass a whole street's signs with each block, or weekday hours for a short closure.

## Rules that must always hold

1. If I leave by the time that I'm given, my whole vehicle was legal for every minute of my stay.
2. I'm never sent away early: the sign that I'm shown really forbids staying any longer.
3. My permit lifts only the restrictions that name it, and never shortens my stay.
4. A time limit counts only the minutes during which it's in force.
5. The stretch that I'm sent to fits my vehicle and allows longer, and no nearer one does.
6. The library never guesses the dates on which my city's clocks change.
7. A readable zone that gives its dates, or has no summer time, is accepted and keeps its own clocks.

## Other rules

- Hours are read from the city's clocks, and limits count real time. An hour that the clocks repeat
  is posted both times, and one that they skip isn't posted.
- Hours that run past midnight belong to the day on which they start, and so to its week and month.
- If several signs end a stay at the same time, the one with the highest precedence is named, and of
  those the first in the list.
- Of two stretches that are equally near, the one that allows longer is given, and then the one
  nearer the curb's start.
- If several things are wrong, a refusal blames the curb's length, then the first bad sign, then the
  vehicle, and then the times. Of a sign's flaws, it gives the first that `curb_Flaw` lists.
- A zone's file that's cut short, or that counts leap seconds, is refused.
- A zone's file with no yearly rule keeps its last offset for good. One whose yearly rule names a
  summer time but gives no dates is refused as `unreadable`, and not with `no_summer_dates`.
- A sign may reach past the ends of the curb. A vehicle may not.
