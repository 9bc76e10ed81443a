// A small caller, which answers one question about a made-up block in San Francisco.
#define _GNU_SOURCE
#include <errno.h>
#include <stdio.h>
#include <stdlib.h>
#include <string.h>
#include <time.h>

#include "curb.h"

#define COUNT(array) (sizeof(array) / sizeof((array)[0]))
#define SLICE(array) {(array), COUNT(array)}

static const char time_zone[] = "PST8PDT,M3.2.0,M11.1.0";
enum { DAYS_AHEAD = 60 };

enum { RESIDENT, COMMERCIAL, MOVER };
static const char *const permit_names[] = {"resident", "commercial", "mover"};
static const int64_t residents[] = {RESIDENT}, trucks[] = {COMMERCIAL}, movers[] = {MOVER};

static const curb_Hours daytime[] = {{.days = curb_weekdays, .start = 8 * 60, .end = 18 * 60}};
static const curb_Hours deliveries[] = {{.days = curb_weekdays | curb_saturday, .start = 7 * 60, .end = 13 * 60}};
static const curb_Hours sweeping[] = {
  {.days = curb_tuesday, .start = 6 * 60, .end = 8 * 60, .only_weeks = curb_first_week | curb_third_week},
};

enum { TWO_HOURS, LOADING, SWEEPING, MOVING_DAY, HOLIDAY };

static const char *const sign_names[] = {
  [TWO_HOURS] = "two-hour limit",
  [LOADING] = "loading zone",
  [SWEEPING] = "street sweeping",
  [MOVING_DAY] = "moving-day closure",
  [HOLIDAY] = "holiday",
};

static const curb_Sign signs[] = {
  [TWO_HOURS] = {.rule = {.kind = curb_Rule_limit, .limit = 120}, .from = 0, .to = 6000, .precedence = 1,
                 .schedule = {.hours = SLICE(daytime)}, .lifted_by = SLICE(residents)},
  [LOADING] = {.rule = {.kind = curb_Rule_no_parking}, .from = 0, .to = 1200, .precedence = 3,
               .schedule = {.hours = SLICE(deliveries)}, .lifted_by = SLICE(trucks)},
  [SWEEPING] = {.rule = {.kind = curb_Rule_no_parking}, .from = 0, .to = 8000, .precedence = 3,
                .schedule = {.hours = SLICE(sweeping)}},
  // 9 January 2027, from 8:00 to 17:00.
  [MOVING_DAY] = {.rule = {.kind = curb_Rule_no_parking}, .from = 3000, .to = 4500, .precedence = 4,
                  .schedule = {.starts = {true, 1799510400}, .ends = {true, 1799542800}},
                  .lifted_by = SLICE(movers)},
  // All of 18 January 2027. Its precedence is above the two-hour limit's alone.
  [HOLIDAY] = {.rule = {.kind = curb_Rule_free}, .from = 0, .to = 8000, .precedence = 2,
               .schedule = {.starts = {true, 1800259200}, .ends = {true, 1800345600}}},
};

static const curb_Curb block = {.length = 8000, .signs = SLICE(signs)};

static _Noreturn void refuse(const char *why) {
  fprintf(stderr, "parkhere: %s\n", why);
  fputs("usage: parkhere POSITION_CM LENGTH_CM 'YYYY-MM-DD HH:MM' [resident] [commercial] [mover]\n", stderr);
  exit(2);
}

static int64_t read_centimeters(const char *text) {
  char *end;
  errno = 0;
  int64_t number = strtoll(text, &end, 10);
  if (errno || end == text || *end) refuse("a position or a length is a whole number");
  return number;
}

static int64_t read_local_time(const char *text) {
  struct tm given = {.tm_isdst = -1};
  const char *end = strptime(text, "%Y-%m-%d %H:%M", &given);
  if (!end || *end) refuse("can't read that time");

  struct tm found = given;
  time_t seconds = mktime(&found);
  if (found.tm_mday != given.tm_mday || found.tm_hour != given.tm_hour) refuse("the clocks never show that time");
  return seconds;
}

static int64_t read_permit(const char *name) {
  for (size_t permit = 0; permit < COUNT(permit_names); permit++) {
    if (strcmp(name, permit_names[permit]) == 0) return (int64_t)permit;
  }
  refuse("there's no such permit");
}

static const char *describe(curb_Problem problem) {
  switch (problem.kind) {
    case curb_Problem_bad_vehicle: return "the vehicle has to be on the block, from 0 to 8000";
    case curb_Problem_bad_times: return "that time is out of range";
    default: return "the block's signs are wrong";
  }
}

static void print_stay(curb_Stay stay, int64_t arrival) {
  char when[64];
  time_t departure = stay.departure;
  strftime(when, sizeof when, "%a %Y-%m-%d %H:%M", localtime(&departure));

  if (!stay.sign.is_some) printf("until at least %s\n", when);
  else if (stay.departure == arrival) printf("no parking (%s)\n", sign_names[stay.sign.value]);
  else printf("until %s (%s)\n", when, sign_names[stay.sign.value]);
}

int main(int argc, char **argv) {
  if (argc < 4) refuse("too few arguments");
  setenv("TZ", time_zone, 1);  // This is only for reading and printing times here.

  int64_t permits[argc];
  for (int i = 4; i < argc; i++) permits[i - 4] = read_permit(argv[i]);
  int64_t arrival = read_local_time(argv[3]);
  curb_Query query = {
    .position = read_centimeters(argv[1]),
    .length = read_centimeters(argv[2]),
    .permits = {permits, (size_t)argc - 4},
    .arrival = arrival,
    .horizon = arrival + DAYS_AHEAD * 86400,
  };

  // A daemon would make this once, and keep it.
  curb_TimeZoneOrBadTimeZone zone = curb_TimeZone_new((curb_Bytes){(const uint8_t *)time_zone, strlen(time_zone)});
  if (zone.kind != curb_TimeZoneOrBadTimeZone_ok) refuse("can't read the time zone");
  curb_AnswerOrProblem answer = curb_Curb_check(&block, &zone.ok, &query);
  curb_drop_TimeZone(&zone.ok);
  if (answer.kind != curb_AnswerOrProblem_ok) refuse(describe(answer.failed));

  printf("Here: ");
  print_stay(answer.ok.stay, arrival);
  if (answer.ok.longer.is_some) {
    curb_Stretch longer = answer.ok.longer.value;
    printf("Longer from %.2f to %.2f m. At %.2f m: ", longer.from / 100.0, longer.to / 100.0, longer.position / 100.0);
    print_stay(longer.stay, arrival);
  } else {
    puts("Nowhere on this block allows longer.");
  }
}
