> 1000 450 2027-01-06 09:00
Here: no parking (loading zone)
Longer from 12.00 to 80.00 m. At 12.00 m: until Wed 2027-01-06 11:00 (two-hour limit)
> 200 800 2027-01-06 09:00 commercial
Here: until Wed 2027-01-06 11:00 (two-hour limit)
Longer from 60.00 to 80.00 m. At 60.00 m: until Tue 2027-01-19 06:00 (street sweeping)
> 200 800 2027-01-06 09:00 commercial resident
Here: until Tue 2027-01-19 06:00 (street sweeping)
Nowhere on this block allows longer.
> 2000 450 2027-01-06 17:00
Here: until Thu 2027-01-07 09:00 (two-hour limit)
Longer from 60.00 to 80.00 m. At 60.00 m: until Tue 2027-01-19 06:00 (street sweeping)
> 2000 450 2027-01-15 17:00
Here: until Tue 2027-01-19 06:00 (street sweeping)
Nowhere on this block allows longer.
> 3200 450 2027-01-08 19:00 resident
Here: until Sat 2027-01-09 08:00 (moving-day closure)
Longer from 12.00 to 30.00 m. At 25.50 m: until Tue 2027-01-19 06:00 (street sweeping)
> 3200 900 2027-01-09 08:00 mover
Here: until Mon 2027-01-11 10:00 (two-hour limit)
Longer from 60.00 to 80.00 m. At 60.00 m: until Tue 2027-01-19 06:00 (street sweeping)
> 7000 450 2027-03-13 12:00
Here: until Tue 2027-03-16 06:00 (street sweeping)
Nowhere on this block allows longer.
> 7700 450 2027-01-06 09:00
parkhere: the vehicle has to be on the block, from 0 to 8000
usage: parkhere POSITION_CM LENGTH_CM 'YYYY-MM-DD HH:MM' [resident] [commercial] [mover]
exit 2
> 2000 450 2027-03-14 02:30
parkhere: the clocks never show that time
usage: parkhere POSITION_CM LENGTH_CM 'YYYY-MM-DD HH:MM' [resident] [commercial] [mover]
exit 2
> 2000 450 2027-01-06 09:00 mayor
parkhere: there's no such permit
usage: parkhere POSITION_CM LENGTH_CM 'YYYY-MM-DD HH:MM' [resident] [commercial] [mover]
exit 2
