# Notes

## Rules that must always hold

1. If I leave by the time that I'm given, my whole vehicle was legal for every minute of my stay.
2. I'm never sent away early: the sign that I'm shown really forbids staying any longer.
3. My permit lifts only the restrictions that name it, and never shortens my stay.
4. A time limit counts only the minutes during which it's in force.
5. The stretch that I'm sent to fits my vehicle and allows longer, and no nearer one does.
6. The library never guesses the dates on which my city's clocks change, or what they do after its
   zone's dates run out.
7. A readable TZ string that gives its dates, or has no summer time, is accepted and keeps its own clocks.
   So is a readable file that closes with one.
8. If I park where and when a search offers, the space isn't taken, and my whole vehicle is legal for
   all the time that I asked for.
9. I never wait or walk for nothing: no earlier start would do, no nearer position serves at that
   start, and if anything serves, I'm offered it.
10. A permit lifts nothing from the second that it runs out.
11. A permit with no time works just as before: it never runs out.
12. A time that I give the small caller means one moment or is refused, whatever my other arguments are.

## Other rules

- A sign sets aside only the stricter signs of lower precedence, where and while both are posted. Any
  ban can be set aside so, which is how a city puts two-hour bays in a daytime ban. All other signs
  apply together, so a two-hour limit keeps counting beneath a 30-minute one. If a stricter sign hid
  those below it, a permit for a loading zone would also lift the street sweeping beneath. If it hid
  them only from those without its permit, a permit could shorten a stay.
- A limit's count doesn't start again each day. Under "2 hours, 8 to 18", a car that arrives at 17:00
  has to leave at 9:00.
- The caller gives the horizon, and a far one isn't refused, up to `max_time`.
- A stretch allows "longer" if it does so by any amount. The answer says how long it allows.
- A limit is counted for each point of the curb, and the first to run out ends the stay. If it's set
  aside from 9 to 10 under the front of a car and from 10 to 11 under the back, a car that arrives at
  9:00 under "2 hours" is given 12:00.
- A sign that can never apply is accepted, whether its dates miss all of its hours or it lies wholly
  off the curb, since one such sign mustn't stop the answers for a whole block.
- Hours are read from the city's clocks, and limits count real time. An hour that the clocks repeat
  is posted both times, and one that they skip isn't posted.
- Hours that run past midnight belong to the day on which they start, and so to its week and month.
- If several signs end a stay at the same time, the one with the highest precedence is named, and of
  those the first in the list.
- Of two stretches that are equally near, the one that allows longer is given, and then the one
  nearer the curb's start. A search chooses between two positions in the same way.
- If several things are wrong, a refusal blames the curb's length, then the first bad sign, then the
  vehicle, then the times, and then the first permit whose time is out of range. A search then blames the
  need, and then the first bad taken space. Of a sign's flaws, it gives the first that `curb_Flaw` lists.
- A zone's file that's cut short, or that counts leap seconds, is refused.
- A zone's file whose closing string names a summer time but gives no dates is refused as `unreadable`,
  and not with `no_summer_dates`.
- A file's closing string is the line that follows its data. Any bytes after that line are ignored.
- A sign or a taken space may reach past the ends of the curb. A vehicle may not.
- A search may offer any second, whether or not it's on a sign. Under "2 hours, 8 to 18", three hours
  are first to be had at 16:00. Limits count from that start, and not while the driver waits.
- No permit lifts a taken space, and no sign sets one aside. A vehicle may touch one.
- A taken space's time may be any from 0 to `max_time`. If it isn't after the arrival, the space is
  free. A bad space is refused even if it's free already, or lies off the curb.
- A limit counts from the arrival, even while a permit lifts it, so a pass that runs out neither cuts it
  short nor buys a fresh allowance. The stay ends at the first second at which the sign is in force, is
  used up and isn't lifted. A ban is used up from the start.
- A permit's time may be any from 0 to `max_time`. If it isn't after the arrival, or the start that a
  search offers, the permit counts as not shown. A bad time is refused even if no sign names the permit.
- If several permits lift a sign, or one is shown twice, it's lifted until the last of them runs out.
