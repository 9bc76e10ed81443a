# Asks the built parkhere some questions. The answers should be those in parkhere_expected.txt.
set -e

ask() {
  echo "> $*"
  dist/parkhere "$@" || echo "exit $?"
}

# A car with its tail in the loading zone, and trucks inside it.
ask 1000 450 '2027-01-06 09:00'
ask 200 800 '2027-01-06 09:00' commercial
ask 200 800 '2027-01-06 09:00' commercial resident

# The limit's count stops for the night, the weekend and the holiday.
ask 2000 450 '2027-01-06 17:00'
ask 2000 450 '2027-01-15 17:00'

# Only the mover's permit lifts the closure.
ask 3200 450 '2027-01-08 19:00' resident
ask 3200 900 '2027-01-09 08:00' mover

# The clocks go forward before the next sweeping.
ask 7000 450 '2027-03-13 12:00'

ask 7700 450 '2027-01-06 09:00'
ask 2000 450 '2027-03-14 02:30'
ask 2000 450 '2027-01-06 09:00' mayor
