// Says whether a vehicle may stay at a curb, and until when.
