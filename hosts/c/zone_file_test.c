// Passes a zone's file from C, and compares the answers with the C library's reading of that file.
// The proofs take Stet's zones and calendar as given, so this is the second opinion on them.
#define _GNU_SOURCE
#include <limits.h>
#include <string.h>
#include <time.h>

#include "curb.h"
#include "expect.h"

static uint8_t file[4096];
static size_t file_size;

// The library gets a block of just this size, which is wiped and freed before the zone is used.
static curb_TimeZoneOrBadTimeZone read_zone(size_t size) {
  uint8_t *block = calloc(size, 1);
  EXPECT(block || size == 0);
  if (size > 0) memcpy(block, file, size);
  curb_TimeZoneOrBadTimeZone zone = curb_TimeZone_new((curb_Bytes){block, size});
  if (size > 0) explicit_bzero(block, size);
  free(block);
  return zone;
}

static int64_t leave_by(const curb_TimeZone *zone, curb_Sign sign, int64_t arrival) {
  curb_Curb curb = {.length = 450, .signs = {&sign, 1}};
  curb_Query query = {.length = 450, .arrival = arrival, .horizon = curb_max_time};
  curb_AnswerOrProblem answer = curb_Curb_check(&curb, zone, &query);
  EXPECT(answer.kind == curb_AnswerOrProblem_ok);
  return answer.ok.stay.departure;
}

// Expects a ban from 6:00 to 7:00 to start on just the days that the C library's calendar gives.
static void expect_bans(const curb_TimeZone *zone, curb_Hours hours, bool (*is_due)(const struct tm *),
                        int first_year, int last_year) {
  hours.start = 6 * 60;
  hours.end = 7 * 60;
  curb_Sign ban = {.rule = {.kind = curb_Rule_no_parking}, .to = 450, .schedule = {.hours = {&hours, 1}}};
  struct tm day = {.tm_year = first_year - 1900, .tm_mday = 1, .tm_hour = 5, .tm_isdst = -1};
  int64_t arrival = mktime(&day);

  for (day.tm_hour = 6;; day.tm_mday++) {
    day.tm_isdst = -1;
    int64_t start = mktime(&day);
    if (day.tm_year + 1900 > last_year) return;
    if (!is_due(&day)) continue;

    EXPECT(leave_by(zone, ban, arrival) == start);
    arrival = start + 3600;
  }
}

static bool is_any_day(const struct tm *day) {
  (void)day;
  return true;
}

static bool is_last_saturday(const struct tm *day) {
  struct tm next = *day;
  next.tm_mday += 7;
  timegm(&next);
  return day->tm_wday == 6 && next.tm_mon != day->tm_mon;
}

static void test_agrees_with_the_c_library(void) {
  curb_TimeZoneOrBadTimeZone zone = read_zone(file_size);
  EXPECT(zone.kind == curb_TimeZoneOrBadTimeZone_ok);

  curb_Hours daily = {.days = curb_every_day};
  expect_bans(&zone.ok, daily, is_any_day, 1970, 2100);
  expect_bans(&zone.ok, daily, is_any_day, 9990, 9998);

  // The calendar repeats after 400 years.
  curb_Hours sweeping = {.days = curb_saturday, .only_weeks = curb_last_week};
  expect_bans(&zone.ok, sweeping, is_last_saturday, 1970, 2400);
  curb_drop_TimeZone(&zone.ok);
}

static void test_cut_short(void) {
  for (size_t size = 0; size < file_size; size++) {
    curb_TimeZoneOrBadTimeZone zone = read_zone(size);
    EXPECT(zone.kind == curb_TimeZoneOrBadTimeZone_failed && zone.failed == curb_BadTimeZone_unreadable);
  }
}

static void test_last_line_emptied(void) {
  uint8_t *line = (uint8_t *)memrchr(file, '\n', file_size - 1) + 1, first = *line;
  *line = '\n';
  curb_TimeZoneOrBadTimeZone zone = read_zone(line + 1 - file);
  *line = first;
  EXPECT(zone.kind == curb_TimeZoneOrBadTimeZone_failed && zone.failed == curb_BadTimeZone_no_summer_dates);
}

// Damage may just make another zone, in which a limit still counts real time. A zone takes
// milliseconds to make, so this tries only every fifth byte.
static void test_damaged(void) {
  curb_Sign two_hours = {.rule = {.kind = curb_Rule_limit, .limit = 120}, .to = 450};
  int accepted = 0, refused = 0;
  for (size_t index = 0; index < file_size; index += 5) {
    file[index] ^= 0x41;
    curb_TimeZoneOrBadTimeZone zone = read_zone(file_size);
    file[index] ^= 0x41;
    if (zone.kind == curb_TimeZoneOrBadTimeZone_failed) {
      refused++;
      continue;
    }

    int64_t spring_night = 1805018400 - 3600;
    EXPECT(leave_by(&zone.ok, two_hours, spring_night) == spring_night + 7200);
    curb_drop_TimeZone(&zone.ok);
    accepted++;
  }
  EXPECT(accepted > 0 && refused > 0);
}

int main(int argc, char **argv) {
  // The C library needs the whole path, or it looks in its own folder of zones.
  char setting[PATH_MAX + 1] = ":";
  EXPECT(argc == 2 && realpath(argv[1], setting + 1));
  setenv("TZ", setting, 1);
  tzset();

  FILE *stream = fopen(argv[1], "rb");
  EXPECT(stream);
  file_size = fread(file, 1, sizeof file, stream);
  EXPECT(feof(stream) && fclose(stream) == 0);

  test_agrees_with_the_c_library();
  test_cut_short();
  test_last_line_emptied();
  test_damaged();
}
