# Notes

## Open questions about the spec

1. **What does precedence do?** SPEC.md doesn't say. Here a sign sets another aside, where and while
   both are posted, if it has a higher precedence *and allows longer*. A stricter sign is just obeyed
   as well. If it hid the signs below it, a permit for a loading zone would also lift the street
   sweeping beneath. If it hid them only from those without its permit, a permit could shorten a
   stay. The price is that a two-hour limit keeps counting beneath a 30-minute one.
2. **Does a time limit start again each day?** Here it doesn't, since SPEC.md only says which minutes
   count. Under "2 hours, 8 to 18", a car that arrives at 17:00 has to leave at 9:00. A city that
   starts the count again would allow 10:00, so this errs on the side of no ticket.
3. **How far ahead is "until when"?** Some stays never have to end, so the caller gives a horizon.
4. **How much longer is "longer"?** Here, any amount. The answer says how long the stretch allows.

## Rules that must always hold

1. If I leave by the time that I'm given, my whole vehicle was legal for every minute of my stay.
2. I'm never sent away early: the sign that I'm shown really forbids staying any longer.
3. My permit lifts only the restrictions that name it, and never shortens my stay.
4. A time limit counts only the minutes during which it's in force.
5. The stretch that I'm sent to fits my vehicle and allows longer, and no nearer one does.

## Other rules

- Hours are read from the city's clocks, and limits count real time. An hour that the clocks repeat
  is posted both times, and one that they skip isn't posted.
- Hours that run past midnight belong to the day on which they start, and so to its week and month.
- A limit is counted at each point of the curb, and the first point to run out ends the stay.
- If several signs end a stay at the same time, the one with the highest precedence is named, and of
  those the first in the list.
- Of two stretches that are equally near, the one that allows longer is given, and then the one
  nearer the curb's start.
- If several things are wrong, a refusal blames the curb's length, then the first bad sign, then the
  vehicle, and then the times. Of a sign's flaws, it gives the first that `curb_Flaw` lists.
- A sign whose dates miss all of its hours isn't refused. It's just never posted.
- A zone's file that's cut short, or that counts leap seconds, is refused.
- A sign may reach past the ends of the curb. A vehicle may not.
