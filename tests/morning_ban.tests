// A curb with no parking from 6:00 to 8:00 every day, which shows what a zone's clocks say.

import /curb { Curb, Query }
import /rules/clock { TimeZone }
import /rules/helpers { daily }
import /rules/schedule { Schedule }
import /rules/sign { Sign }

pub fn leave_by(definition: [u8], arrival: Int) -> Int {
  ban = Sign { rule: :no_parking, from: 0, to: 8000, schedule: Schedule { hours: [daily(6, 8)] } }
  car = Query { position: 0, length: 450, arrival, horizon: arrival + 30 * 86_400 }
  Curb { length: 8000, signs: [ban] }.check(TimeZone.new(definition), car).stay.departure
}
