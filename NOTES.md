# Notes

## Rules that must always hold

1. If I leave by the time that I'm given, my whole vehicle was legal for every minute of my stay.
2. I'm never sent away early: the sign that I'm shown really forbids staying any longer.
3. My permit lifts only the restrictions that name it, and never shortens my stay. It lifts nothing from
   the second that it runs out, and one with no time never runs out.
4. A time limit counts only the minutes during which it's in force.
5. The stretch that I'm sent to fits my vehicle and allows longer, and no nearer one does.
6. The library never guesses the dates on which my city's clocks change, or what they do after its zone's
   dates run out. A readable TZ string that gives its dates, or has no summer time, is accepted and keeps
   its own clocks, and so is a readable file that closes with one.
7. If I park where and when a search offers, the space isn't taken, and my whole vehicle is legal for
   all the time that I asked for.
8. I never wait or walk for nothing: no earlier start would do, no nearer position serves at that
   start, and if anything serves, I'm offered it.
9. A time that I give the small caller means one moment or is refused, whatever my other arguments are.

## Other rules

- **Limits.** A limit's count doesn't start again each day, so under "2 hours, 8 to 18", a car that
  arrives at 17:00 has to leave at 9:00. It's counted for each point of the curb, and the first point to
  run out ends the stay. If it's set aside from 9 to 10 under the front of a car and from 10 to 11 under
  the back, a car that arrives at 9:00 under "2 hours" is given 12:00.
- **Hours.** Hours are read from the city's clocks, and limits count real time. An hour that the clocks
  repeat is posted both times, and one that they skip isn't posted. Hours that run past midnight belong to
  the day on which they start, and so to its week and month.
- **Permits.** If several permits lift a sign, or one is shown twice, it's lifted until the last of them
  runs out. A pass's time may be any from 0 to `max_time`. If it isn't after the arrival, or the start that
  a search offers, the pass counts as not shown. A bad time is refused even if no sign names the permit.
- **Zones.** A file's closing string is the line that follows its data, and any bytes after that line are
  ignored. A file is refused as `unreadable` if it's cut short, if it counts leap seconds, or if its
  closing string names a summer time but gives no dates.
- **Extents.** A sign or a taken space may reach past the ends of the curb. A vehicle may not.
- **Longer stretches.** A stretch allows "longer" if it does so by any amount.
- **Searches.** A search may offer any second, whether or not it's on a sign. Limits count from that start,
  and not while the driver waits, so under "2 hours, 8 to 18", three hours are first to be had at 16:00.
- **Taken spaces.** No permit lifts a taken space, and no sign sets one aside. A vehicle may touch one. Its
  time may be any from 0 to `max_time`, and if that isn't after the arrival, the space is free. A bad space
  is refused even if it's free already, or lies off the curb.
- **Ties.** If several signs end a stay at the same time, the one with the highest precedence is named, and
  of those the first in the list. Of two stretches that are equally near, the one that allows longer is
  given, and then the one nearer the curb's start. A search chooses between two positions in the same way.
- **Refusals.** If several things are wrong, a refusal blames the curb's length, then the first bad sign,
  even if its dates have ended, then the vehicle, then the times, and then the first bad pass. A search
  then blames the need, and then the first bad taken space. Of a sign's flaws, it gives the first that
  `curb_Flaw` lists.
- **The small caller's arguments.** The plain question takes neither seconds in its arrival nor a taken
  space. Of several arguments that it can't read, the small caller blames the first bad permit or space,
  then the arrival, then the position or the length, and then the need.
