> 1000 450 2027-01-06 09:00
Here: no parking (loading zone)
Longer from 12.00 to 80.00 m. At 12.00 m: until Wed 2027-01-06 11:00 (two-hour limit)
> 200 800 2027-01-06 09:00 commercial
Here: until Wed 2027-01-06 11:00 (two-hour limit)
Longer from 60.00 to 80.00 m. At 60.00 m: until Tue 2027-01-19 06:00 (street sweeping)
> 200 800 2027-01-06 09:00 commercial resident
Here: until Tue 2027-01-19 06:00 (street sweeping)
Nowhere on this block allows longer.
> 2000 450 2027-01-06 17:00
Here: until Thu 2027-01-07 09:00 (two-hour limit)
Longer from 60.00 to 80.00 m. At 60.00 m: until Tue 2027-01-19 06:00 (street sweeping)
> 2000 450 2027-01-15 17:00
Here: until Tue 2027-01-19 06:00 (street sweeping)
Nowhere on this block allows longer.
> 3200 450 2027-01-08 19:00 resident
Here: until Sat 2027-01-09 08:00 (moving-day closure)
Longer from 12.00 to 30.00 m. At 25.50 m: until Tue 2027-01-19 06:00 (street sweeping)
> 3200 900 2027-01-09 08:00 mover
Here: until Mon 2027-01-11 10:00 (two-hour limit)
Longer from 60.00 to 80.00 m. At 60.00 m: until Tue 2027-01-19 06:00 (street sweeping)
> 7000 450 2027-03-13 12:00
Here: until Tue 2027-03-16 06:00 (street sweeping)
Nowhere on this block allows longer.
> 7700 450 2027-01-06 09:00
parkhere: the vehicle has to be on the block, from 0 to 8000
usage: parkhere POSITION_CM LENGTH_CM 'YYYY-MM-DD HH:MM' [resident] [commercial] [mover]
                ['PERMIT@YYYY-MM-DD HH:MM[:SS]']...
exit 2
> 2000 450 2027-03-14 02:30
parkhere: the clocks never show that time
usage: parkhere POSITION_CM LENGTH_CM 'YYYY-MM-DD HH:MM' [resident] [commercial] [mover]
                ['PERMIT@YYYY-MM-DD HH:MM[:SS]']...
exit 2
> 2000 450 2027-01-06 09:00 mayor
parkhere: there's no such permit
usage: parkhere POSITION_CM LENGTH_CM 'YYYY-MM-DD HH:MM' [resident] [commercial] [mover]
                ['PERMIT@YYYY-MM-DD HH:MM[:SS]']...
exit 2
> search 1000 450 2027-01-06 09:00 180
Soonest: Wed 2027-01-06 09:00, from 60.00 to 80.00 m. At 60.00 m: until Tue 2027-01-19 06:00 (street sweeping)
Here: Wed 2027-01-06 16:00, until Thu 2027-01-07 07:00 (loading zone)
> search 1000 450 2027-01-06 09:00 120
Soonest: Wed 2027-01-06 09:00, from 12.00 to 80.00 m. At 12.00 m: until Wed 2027-01-06 11:00 (two-hour limit)
Here: Wed 2027-01-06 13:00, until Wed 2027-01-06 15:00 (two-hour limit)
> search 1000 450 2027-01-06 09:00 180 6950..7500 5900..6500
Soonest: Wed 2027-01-06 09:00, from 65.00 to 69.50 m. At 65.00 m: until Tue 2027-01-19 06:00 (street sweeping)
Here: Wed 2027-01-06 16:00, until Thu 2027-01-07 07:00 (loading zone)
> search 1000 450 2027-01-06 09:00 180 6000..8000@2027-01-06 10:30:15
Soonest: Wed 2027-01-06 10:30:15, from 60.00 to 80.00 m. At 60.00 m: until Tue 2027-01-19 06:00 (street sweeping)
Here: Wed 2027-01-06 16:00, until Thu 2027-01-07 07:00 (loading zone)
> search 1000 450 2027-01-06 09:00 180 6000..8000 resident
Soonest: Wed 2027-01-06 09:00, from 12.00 to 60.00 m. At 12.00 m: until Tue 2027-01-19 06:00 (street sweeping)
Here: Wed 2027-01-06 13:00, until Thu 2027-01-07 07:00 (loading zone)
> search 3500 450 2027-01-06 09:00 1020 6000..8000
Soonest: Fri 2027-01-08 16:00, from 12.00 to 30.00 m. At 25.50 m: until Mon 2027-01-11 08:00 (two-hour limit)
Here: Sat 2027-01-09 17:00, until Mon 2027-01-11 10:00 (two-hour limit)
> search 1000 450 2027-01-06 09:00:30 120 -500..9000@2027-01-06 09:00
Soonest: Wed 2027-01-06 09:00:30, from 12.00 to 80.00 m. At 12.00 m: until Wed 2027-01-06 11:00:30 (two-hour limit)
Here: Wed 2027-01-06 13:00, until Wed 2027-01-06 15:00 (two-hour limit)
> search 5775 450 2027-01-06 09:00 60 5775..6225
Soonest: Wed 2027-01-06 09:00, from 62.25 to 80.00 m. At 62.25 m: until Tue 2027-01-19 06:00 (street sweeping)
Here: nothing in the next 60 days
> search 7000 450 2027-01-06 09:00 28800
Soonest: nothing in the next 60 days
Here: nothing in the next 60 days
> search 1000 450 2027-01-06 09:00 0
parkhere: the need has to be from a minute to 60 days
usage: parkhere search POSITION_CM LENGTH_CM 'YYYY-MM-DD HH:MM[:SS]' MINUTES [resident] [commercial] [mover]
                       ['PERMIT@YYYY-MM-DD HH:MM[:SS]']... ['FROM_CM..TO_CM[@YYYY-MM-DD HH:MM[:SS]]']...
exit 2
> search 1000 450 2027-01-06 09:00 180 0..500 900..900
parkhere: taken space 2 is empty or backward, or its time is out of range
usage: parkhere search POSITION_CM LENGTH_CM 'YYYY-MM-DD HH:MM[:SS]' MINUTES [resident] [commercial] [mover]
                       ['PERMIT@YYYY-MM-DD HH:MM[:SS]']... ['FROM_CM..TO_CM[@YYYY-MM-DD HH:MM[:SS]]']...
exit 2
> search 1000 450 2027-01-06 09:00 180 0-500
parkhere: can't read that space
usage: parkhere search POSITION_CM LENGTH_CM 'YYYY-MM-DD HH:MM[:SS]' MINUTES [resident] [commercial] [mover]
                       ['PERMIT@YYYY-MM-DD HH:MM[:SS]']... ['FROM_CM..TO_CM[@YYYY-MM-DD HH:MM[:SS]]']...
exit 2
> search 1000 450 2027-01-06 09:00:61 180
parkhere: the clocks never show that time
usage: parkhere search POSITION_CM LENGTH_CM 'YYYY-MM-DD HH:MM[:SS]' MINUTES [resident] [commercial] [mover]
                       ['PERMIT@YYYY-MM-DD HH:MM[:SS]']... ['FROM_CM..TO_CM[@YYYY-MM-DD HH:MM[:SS]]']...
exit 2
> 2000 450 2027-01-06 09:00 resident@2027-01-06 15:00
Here: until Wed 2027-01-06 15:00 (two-hour limit)
Longer from 60.00 to 80.00 m. At 60.00 m: until Tue 2027-01-19 06:00 (street sweeping)
> 2000 450 2027-01-06 09:00 resident@2027-01-06 10:00
Here: until Wed 2027-01-06 11:00 (two-hour limit)
Longer from 60.00 to 80.00 m. At 60.00 m: until Tue 2027-01-19 06:00 (street sweeping)
> 2000 450 2027-01-06 09:00 resident@2027-01-06 15:00 resident@2027-01-06 12:00
Here: until Wed 2027-01-06 15:00 (two-hour limit)
Longer from 60.00 to 80.00 m. At 60.00 m: until Tue 2027-01-19 06:00 (street sweeping)
> 500 450 2027-01-06 09:00 commercial@2027-01-06 10:15:30
Here: until Wed 2027-01-06 10:15:30 (loading zone)
Longer from 12.00 to 80.00 m. At 12.00 m: until Wed 2027-01-06 11:00 (two-hour limit)
> 500 450 2027-01-06 09:00 commercial@2027-01-06 13:00 resident
Here: until Thu 2027-01-07 07:00 (loading zone)
Longer from 12.00 to 80.00 m. At 12.00 m: until Tue 2027-01-19 06:00 (street sweeping)
> search 2000 450 2027-01-06 09:00 361 resident@2027-01-06 15:00
Soonest: Wed 2027-01-06 09:00, from 60.00 to 80.00 m. At 60.00 m: until Tue 2027-01-19 06:00 (street sweeping)
Here: Wed 2027-01-06 16:00, until Thu 2027-01-07 08:00 (two-hour limit)
> search 2000 450 2027-01-06 09:00 180 6000..8000 resident@2027-01-06 15:00 1200..6000@2027-01-06 12:00
Soonest: Wed 2027-01-06 12:00, from 12.00 to 60.00 m. At 20.00 m: until Wed 2027-01-06 15:00 (two-hour limit)
Here: Wed 2027-01-06 12:00, until Wed 2027-01-06 15:00 (two-hour limit)
> 2000 450 2027-01-06 09:00 resident@2027-01-06 15:00 commercial mover@1969-12-31 15:59:59
parkhere: the time of timed permit 2 (mover) is out of range
usage: parkhere POSITION_CM LENGTH_CM 'YYYY-MM-DD HH:MM' [resident] [commercial] [mover]
                ['PERMIT@YYYY-MM-DD HH:MM[:SS]']...
exit 2
> search 2000 450 2027-01-06 09:00 0 resident@9998-12-31 16:00:01
parkhere: the time of timed permit 1 (resident) is out of range
usage: parkhere search POSITION_CM LENGTH_CM 'YYYY-MM-DD HH:MM[:SS]' MINUTES [resident] [commercial] [mover]
                       ['PERMIT@YYYY-MM-DD HH:MM[:SS]']... ['FROM_CM..TO_CM[@YYYY-MM-DD HH:MM[:SS]]']...
exit 2
> 2000 450 2027-01-06 09:00 resident@
parkhere: can't read that time
usage: parkhere POSITION_CM LENGTH_CM 'YYYY-MM-DD HH:MM' [resident] [commercial] [mover]
                ['PERMIT@YYYY-MM-DD HH:MM[:SS]']...
exit 2
> 2000 450 2027-01-06 09:00 mayor@2027-01-06 15:00
parkhere: there's no such permit
usage: parkhere POSITION_CM LENGTH_CM 'YYYY-MM-DD HH:MM' [resident] [commercial] [mover]
                ['PERMIT@YYYY-MM-DD HH:MM[:SS]']...
exit 2
> search 2000 450 2027-11-07 01:15 60 0..8000@2027-11-07 01:45
parkhere: the clocks show that time twice
usage: parkhere search POSITION_CM LENGTH_CM 'YYYY-MM-DD HH:MM[:SS]' MINUTES [resident] [commercial] [mover]
                       ['PERMIT@YYYY-MM-DD HH:MM[:SS]']... ['FROM_CM..TO_CM[@YYYY-MM-DD HH:MM[:SS]]']...
exit 2
> search 2000 450 2027-11-07 01:15 60 0..8000@2027-11-07 01:45 mover@2027-01-06 15:00
parkhere: the clocks show that time twice
usage: parkhere search POSITION_CM LENGTH_CM 'YYYY-MM-DD HH:MM[:SS]' MINUTES [resident] [commercial] [mover]
                       ['PERMIT@YYYY-MM-DD HH:MM[:SS]']... ['FROM_CM..TO_CM[@YYYY-MM-DD HH:MM[:SS]]']...
exit 2
> search 2000 450 2027-11-07 00:30 60 0..8000@2027-11-07 01:59:59
parkhere: the clocks show that time twice
usage: parkhere search POSITION_CM LENGTH_CM 'YYYY-MM-DD HH:MM[:SS]' MINUTES [resident] [commercial] [mover]
                       ['PERMIT@YYYY-MM-DD HH:MM[:SS]']... ['FROM_CM..TO_CM[@YYYY-MM-DD HH:MM[:SS]]']...
exit 2
> 2000 450 2027-11-07 01:00
parkhere: the clocks show that time twice
usage: parkhere POSITION_CM LENGTH_CM 'YYYY-MM-DD HH:MM' [resident] [commercial] [mover]
                ['PERMIT@YYYY-MM-DD HH:MM[:SS]']...
exit 2
> 2000 450 2027-01-06 09:00 resident@2027-11-07 01:30
parkhere: the clocks show that time twice
usage: parkhere POSITION_CM LENGTH_CM 'YYYY-MM-DD HH:MM' [resident] [commercial] [mover]
                ['PERMIT@YYYY-MM-DD HH:MM[:SS]']...
exit 2
> search 2000 450 2027-11-07 00:59:59 60 0..8000@2027-11-07 02:00
Soonest: Sun 2027-11-07 02:00, from 0.00 to 80.00 m. At 20.00 m: until Mon 2027-11-08 10:00 (two-hour limit)
Here: Sun 2027-11-07 02:00, until Mon 2027-11-08 10:00 (two-hour limit)
> search 2000 450 2027-11-07 00:59:59 60 0..8000@2027-11-07 02:00 mover@2027-01-06 15:00
Soonest: Sun 2027-11-07 02:00, from 0.00 to 80.00 m. At 20.00 m: until Mon 2027-11-08 10:00 (two-hour limit)
Here: Sun 2027-11-07 02:00, until Mon 2027-11-08 10:00 (two-hour limit)
> 2000 450 2027-01-06 14:30 resident@2027-01-06 15:00
Here: until Wed 2027-01-06 16:30 (two-hour limit)
Longer from 60.00 to 80.00 m. At 60.00 m: until Tue 2027-01-19 06:00 (street sweeping)
> 2000 450 2027-01-06 09:00:30
parkhere: can't read that time
usage: parkhere POSITION_CM LENGTH_CM 'YYYY-MM-DD HH:MM' [resident] [commercial] [mover]
                ['PERMIT@YYYY-MM-DD HH:MM[:SS]']...
exit 2
> 2000 450 2027-01-06 09:00 6000..8000
parkhere: there's no such permit
usage: parkhere POSITION_CM LENGTH_CM 'YYYY-MM-DD HH:MM' [resident] [commercial] [mover]
                ['PERMIT@YYYY-MM-DD HH:MM[:SS]']...
exit 2
> 
parkhere: too few arguments
usage: parkhere POSITION_CM LENGTH_CM 'YYYY-MM-DD HH:MM' [resident] [commercial] [mover]
                ['PERMIT@YYYY-MM-DD HH:MM[:SS]']...
exit 2
> search 1000 450 2027-01-06 09:00
parkhere: too few arguments
usage: parkhere search POSITION_CM LENGTH_CM 'YYYY-MM-DD HH:MM[:SS]' MINUTES [resident] [commercial] [mover]
                       ['PERMIT@YYYY-MM-DD HH:MM[:SS]']... ['FROM_CM..TO_CM[@YYYY-MM-DD HH:MM[:SS]]']...
exit 2
> search x 450 noon y 0-500 mayor
parkhere: can't read that space
usage: parkhere search POSITION_CM LENGTH_CM 'YYYY-MM-DD HH:MM[:SS]' MINUTES [resident] [commercial] [mover]
                       ['PERMIT@YYYY-MM-DD HH:MM[:SS]']... ['FROM_CM..TO_CM[@YYYY-MM-DD HH:MM[:SS]]']...
exit 2
> search x 450 noon y mayor 0-500
parkhere: there's no such permit
usage: parkhere search POSITION_CM LENGTH_CM 'YYYY-MM-DD HH:MM[:SS]' MINUTES [resident] [commercial] [mover]
                       ['PERMIT@YYYY-MM-DD HH:MM[:SS]']... ['FROM_CM..TO_CM[@YYYY-MM-DD HH:MM[:SS]]']...
exit 2
> search x 450 noon y
parkhere: can't read that time
usage: parkhere search POSITION_CM LENGTH_CM 'YYYY-MM-DD HH:MM[:SS]' MINUTES [resident] [commercial] [mover]
                       ['PERMIT@YYYY-MM-DD HH:MM[:SS]']... ['FROM_CM..TO_CM[@YYYY-MM-DD HH:MM[:SS]]']...
exit 2
> search x 450 2027-01-06 09:00 y
parkhere: a position or a length is a whole number
usage: parkhere search POSITION_CM LENGTH_CM 'YYYY-MM-DD HH:MM[:SS]' MINUTES [resident] [commercial] [mover]
                       ['PERMIT@YYYY-MM-DD HH:MM[:SS]']... ['FROM_CM..TO_CM[@YYYY-MM-DD HH:MM[:SS]]']...
exit 2
> search 1000 450 2027-01-06 09:00 y
parkhere: the need is a whole number of minutes
usage: parkhere search POSITION_CM LENGTH_CM 'YYYY-MM-DD HH:MM[:SS]' MINUTES [resident] [commercial] [mover]
                       ['PERMIT@YYYY-MM-DD HH:MM[:SS]']... ['FROM_CM..TO_CM[@YYYY-MM-DD HH:MM[:SS]]']...
exit 2
> search 7000 450 2027-01-06 09:00 60 0..8000@2027-03-07 08:00
Soonest: Sun 2027-03-07 08:00, from 0.00 to 80.00 m. At 70.00 m: until at least Sun 2027-03-07 09:00
Here: Sun 2027-03-07 08:00, until at least Sun 2027-03-07 09:00
> search 7000 450 2027-01-06 09:00 60 0..8000@2027-03-07 08:00:01
Soonest: nothing in the next 60 days
Here: nothing in the next 60 days
