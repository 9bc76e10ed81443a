// The time, the zone, the sign and the car that the tests of the library start from.
#include <string.h>

#include "curb.h"
#include "expect.h"

enum { HOUR = 3600, DAY = 24 * HOUR, WEEK = 7 * DAY };
static const int64_t nine_am = 1799254800;  // Wednesday 6 January 2027, in San Francisco.
static const char pacific[] = "PST8PDT,M3.2.0,M11.1.0";
static const curb_Hours daytime = {.days = curb_weekdays, .start = 8 * 60, .end = 18 * 60};

static inline curb_Bytes bytes_of(const char *text) { return (curb_Bytes){(const uint8_t *)text, strlen(text)}; }

static inline curb_TimeZone pacific_zone(void) {
  curb_TimeZoneOrBadTimeZone made = curb_TimeZone_new(bytes_of(pacific));
  EXPECT(made.kind == curb_TimeZoneOrBadTimeZone_ok);
  return made.ok;
}

static inline curb_Sign two_hours(int64_t from, int64_t to) {
  return (curb_Sign){.rule = {.kind = curb_Rule_limit, .limit = 120}, .from = from, .to = to,
                     .schedule = {.hours = {&daytime, 1}}};
}

static inline curb_Query car_at(int64_t position) {
  return (curb_Query){.position = position, .length = 450, .arrival = nine_am, .horizon = nine_am + 30 * DAY};
}
