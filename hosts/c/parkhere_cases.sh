# Asks the built parkhere some questions. The answers should be those in parkhere_expected.txt.
set -e

ask() {
  echo "> $*"
  dist/parkhere "$@" || echo "exit $?"
}

# A car with its tail in the loading zone, and trucks inside it.
ask 1000 450 '2027-01-06 09:00'
ask 200 800 '2027-01-06 09:00' commercial
ask 200 800 '2027-01-06 09:00' commercial resident

# The limit's count stops for the night, the weekend and the holiday.
ask 2000 450 '2027-01-06 17:00'
ask 2000 450 '2027-01-15 17:00'

# Only the mover's permit lifts the closure.
ask 3200 450 '2027-01-08 19:00' resident
ask 3200 900 '2027-01-09 08:00' mover

# The clocks go forward before the next sweeping.
ask 7000 450 '2027-03-13 12:00'

ask 7700 450 '2027-01-06 09:00'
ask 2000 450 '2027-03-14 02:30'
ask 2000 450 '2027-01-06 09:00' mayor

# Searches, with spaces that are taken for good or until a given second.
ask search 1000 450 '2027-01-06 09:00' 180
ask search 1000 450 '2027-01-06 09:00' 120
ask search 1000 450 '2027-01-06 09:00' 180 6950..7500 5900..6500
ask search 1000 450 '2027-01-06 09:00' 180 '6000..8000@2027-01-06 10:30:15'
ask search 1000 450 '2027-01-06 09:00' 180 6000..8000 resident
ask search 3500 450 '2027-01-06 09:00' 1020 6000..8000
ask search 1000 450 '2027-01-06 09:00:30' 120 '-500..9000@2027-01-06 09:00'

# One offer, and neither.
ask search 5775 450 '2027-01-06 09:00' 60 5775..6225
ask search 7000 450 '2027-01-06 09:00' 28800

ask search 1000 450 '2027-01-06 09:00' 0
ask search 1000 450 '2027-01-06 09:00' 180 0..500 900..900
ask search 1000 450 '2027-01-06 09:00' 180 0-500
ask search 1000 450 '2027-01-06 09:00:61' 180

# Permits that run out, on any second, in both questions.
ask 2000 450 '2027-01-06 09:00' 'resident@2027-01-06 15:00'
ask 2000 450 '2027-01-06 09:00' 'resident@2027-01-06 10:00'
ask 2000 450 '2027-01-06 09:00' 'resident@2027-01-06 15:00' 'resident@2027-01-06 12:00'
ask 500 450 '2027-01-06 09:00' 'commercial@2027-01-06 10:15:30'
ask 500 450 '2027-01-06 09:00' 'commercial@2027-01-06 13:00' resident
ask search 2000 450 '2027-01-06 09:00' 361 'resident@2027-01-06 15:00'
ask search 2000 450 '2027-01-06 09:00' 180 6000..8000 'resident@2027-01-06 15:00' '1200..6000@2027-01-06 12:00'

ask 2000 450 '2027-01-06 09:00' 'resident@2027-01-06 15:00' commercial 'mover@1969-12-31 15:59:59'
ask search 2000 450 '2027-01-06 09:00' 0 'resident@9998-12-31 16:00:01'
ask 2000 450 '2027-01-06 09:00' resident@
ask 2000 450 '2027-01-06 09:00' 'mayor@2027-01-06 15:00'

# The clocks show 1:00 to 2:00 twice on 7 November. The seconds on either side of that mean one moment.
ask search 2000 450 '2027-11-07 01:15' 60 '0..8000@2027-11-07 01:45'
ask search 2000 450 '2027-11-07 01:15' 60 '0..8000@2027-11-07 01:45' 'mover@2027-01-06 15:00'
ask search 2000 450 '2027-11-07 00:30' 60 '0..8000@2027-11-07 01:59:59'
ask 2000 450 '2027-11-07 01:00'
ask 2000 450 '2027-01-06 09:00' 'resident@2027-11-07 01:30'
ask search 2000 450 '2027-11-07 00:59:59' 60 '0..8000@2027-11-07 02:00'
ask search 2000 450 '2027-11-07 00:59:59' 60 '0..8000@2027-11-07 02:00' 'mover@2027-01-06 15:00'
ask 2000 450 '2027-01-06 14:30' 'resident@2027-01-06 15:00'

# The plain question takes neither seconds in its arrival nor a space. Each question has its own usage.
ask 2000 450 '2027-01-06 09:00:30'
ask 2000 450 '2027-01-06 09:00' 6000..8000
ask
ask search 1000 450 '2027-01-06 09:00'

# The first bad permit or space is blamed, then the arrival, then the position, and then the need.
ask search x 450 noon y 0-500 mayor
ask search x 450 noon y mayor 0-500
ask search x 450 noon y
ask search x 450 '2027-01-06 09:00' y
ask search 1000 450 '2027-01-06 09:00' y

# A need may end at the horizon, but not a second past it.
ask search 7000 450 '2027-01-06 09:00' 60 '0..8000@2027-03-07 08:00'
ask search 7000 450 '2027-01-06 09:00' 60 '0..8000@2027-03-07 08:00:01'
