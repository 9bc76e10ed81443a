// A small caller, which answers one question, or makes one search, on a made-up block in San Francisco.
#define _GNU_SOURCE
#include <ctype.h>
#include <errno.h>
#include <stdio.h>
#include <stdlib.h>
#include <string.h>
#include <time.h>

#include "curb.h"

#define COUNT(array) (sizeof(array) / sizeof((array)[0]))
#define SLICE(array) {(array), COUNT(array)}

static const char time_zone[] = "PST8PDT,M3.2.0,M11.1.0";
enum { DAYS_AHEAD = 60 };

enum { RESIDENT, COMMERCIAL, MOVER };
static const char *const permit_names[] = {"resident", "commercial", "mover"};
static const int64_t residents[] = {RESIDENT}, trucks[] = {COMMERCIAL}, movers[] = {MOVER};

static const curb_Hours daytime[] = {{.days = curb_weekdays, .start = 8 * 60, .end = 18 * 60}};
static const curb_Hours deliveries[] = {{.days = curb_weekdays | curb_saturday, .start = 7 * 60, .end = 13 * 60}};
static const curb_Hours sweeping[] = {
  {.days = curb_tuesday, .start = 6 * 60, .end = 8 * 60, .only_weeks = curb_first_week | curb_third_week},
};

enum { TWO_HOURS, LOADING, SWEEPING, MOVING_DAY, HOLIDAY };

static const char *const sign_names[] = {
  [TWO_HOURS] = "two-hour limit",
  [LOADING] = "loading zone",
  [SWEEPING] = "street sweeping",
  [MOVING_DAY] = "moving-day closure",
  [HOLIDAY] = "holiday",
};

static const curb_Sign signs[] = {
  [TWO_HOURS] = {.rule = {.kind = curb_Rule_limit, .limit = 120}, .from = 0, .to = 6000, .precedence = 1,
                 .schedule = {.hours = SLICE(daytime)}, .lifted_by = SLICE(residents)},
  [LOADING] = {.rule = {.kind = curb_Rule_no_parking}, .from = 0, .to = 1200, .precedence = 3,
               .schedule = {.hours = SLICE(deliveries)}, .lifted_by = SLICE(trucks)},
  [SWEEPING] = {.rule = {.kind = curb_Rule_no_parking}, .from = 0, .to = 8000, .precedence = 3,
                .schedule = {.hours = SLICE(sweeping)}},
  // 9 January 2027, from 8:00 to 17:00.
  [MOVING_DAY] = {.rule = {.kind = curb_Rule_no_parking}, .from = 3000, .to = 4500, .precedence = 4,
                  .schedule = {.starts = {true, 1799510400}, .ends = {true, 1799542800}},
                  .lifted_by = SLICE(movers)},
  // All of 18 January 2027. Its precedence is above the two-hour limit's alone.
  [HOLIDAY] = {.rule = {.kind = curb_Rule_free}, .from = 0, .to = 8000, .precedence = 2,
               .schedule = {.starts = {true, 1800259200}, .ends = {true, 1800345600}}},
};

static const curb_Curb block = {.length = 8000, .signs = SLICE(signs)};

// ---- Reading the arguments ----

// How a question is written. It begins with the position, the length, the arrival and any need, and then come any
// permits and taken spaces.
typedef struct {
  const char *usage;
  bool arrival_allows_seconds, has_need, allows_spaces;
} Syntax;

static const Syntax check_syntax = {
  .usage = "usage: parkhere POSITION_CM LENGTH_CM 'YYYY-MM-DD HH:MM' [resident] [commercial] [mover]\n"
           "                ['PERMIT@YYYY-MM-DD HH:MM[:SS]']...\n",
};

static const Syntax search_syntax = {
  .usage =
    "usage: parkhere search POSITION_CM LENGTH_CM 'YYYY-MM-DD HH:MM[:SS]' MINUTES [resident] [commercial] [mover]\n"
    "                       ['PERMIT@YYYY-MM-DD HH:MM[:SS]']... ['FROM_CM..TO_CM[@YYYY-MM-DD HH:MM[:SS]]']...\n",
  .arrival_allows_seconds = true,
  .has_need = true,
  .allows_spaces = true,
};

// What the library is asked. Only a search has a need and taken spaces.
typedef struct {
  curb_Query query;
  curb_PassSlice passes;
  int64_t minutes;
  curb_SpaceSlice taken;
} Question;

static const char *usage;  // This follows every refusal.

static _Noreturn void refuse(const char *why) {
  fprintf(stderr, "parkhere: %s\n%s", why, usage);
  exit(2);
}

static int64_t read_number(const char *text, const char *complaint) {
  char *end;
  errno = 0;
  int64_t number = strtoll(text, &end, 10);
  if (errno || end == text || *end) refuse(complaint);
  return number;
}

static int64_t read_centimeters(const char *text) {
  return read_number(text, "a position or a length is a whole number");
}

// Finds the moment at which the clocks show a time in summer, or in winter, if there is one. Left to choose between
// those, mktime would go by whichever time it was given last.
static bool find_moment(struct tm given, bool is_summer, int64_t *moment) {
  struct tm found = given;
  found.tm_isdst = is_summer;
  *moment = mktime(&found);
  return found.tm_isdst == is_summer && found.tm_mday == given.tm_mday && found.tm_hour == given.tm_hour &&
         found.tm_sec == given.tm_sec;
}

static int64_t read_local_time(const char *text, bool allows_seconds) {
  struct tm given = {0};
  const char *end = strptime(text, "%Y-%m-%d %H:%M", &given);
  if (allows_seconds && end && *end) end = strptime(end, ":%S", &given);
  if (!end || *end) refuse("can't read that time");

  int64_t winter, summer;
  bool in_winter = find_moment(given, false, &winter), in_summer = find_moment(given, true, &summer);
  if (!in_winter && !in_summer) refuse("the clocks never show that time");
  if (in_winter && in_summer) refuse("the clocks show that time twice");
  return in_winter ? winter : summer;
}

static int64_t read_permit(const char *name) {
  for (size_t permit = 0; permit < COUNT(permit_names); permit++) {
    if (strcmp(name, permit_names[permit]) == 0) return (int64_t)permit;
  }
  refuse("there's no such permit");
}

// Reads a permit that runs out, such as "resident@2027-01-06 15:00", cutting up the text.
static curb_Pass read_pass(char *text) {
  char *runs_out = text;
  int64_t permit = read_permit(strsep(&runs_out, "@"));
  return (curb_Pass){permit, read_local_time(runs_out, true)};
}

// Reads a taken space, such as "6000..8000" or "6000..8000@2027-01-06 10:30:15", cutting up the text.
static curb_Space read_space(char *text) {
  char *free_at = text, *from = strsep(&free_at, "@"), *dots = strstr(from, "..");
  if (!dots) refuse("can't read that space");
  *dots = '\0';

  curb_Space space = {.from = read_centimeters(from), .to = read_centimeters(dots + 2)};
  if (free_at) space.free_at = (curb_IntOrNone){true, read_local_time(free_at, true)};
  return space;
}

// The question's lists are kept in `permits`, `passes` and `taken`, which each have room for all of the words.
static Question read_question(const Syntax *syntax, int count, char **words, int64_t *permits, curb_Pass *passes,
                              curb_Space *taken) {
  int fixed_words = syntax->has_need ? 4 : 3;
  if (count < fixed_words) refuse("too few arguments");

  Question question = {.query.permits.data = permits, .passes.data = passes, .taken.data = taken};
  for (int i = fixed_words; i < count; i++) {
    char *word = words[i];
    if (syntax->allows_spaces && !isalpha((unsigned char)word[0])) taken[question.taken.size++] = read_space(word);
    else if (strchr(word, '@')) passes[question.passes.size++] = read_pass(word);
    else permits[question.query.permits.size++] = read_permit(word);
  }

  question.query.arrival = read_local_time(words[2], syntax->arrival_allows_seconds);
  question.query.horizon = question.query.arrival + DAYS_AHEAD * 86400;
  question.query.position = read_centimeters(words[0]);
  question.query.length = read_centimeters(words[1]);
  if (syntax->has_need) question.minutes = read_number(words[3], "the need is a whole number of minutes");
  return question;
}

// ---- Printing ----

static const char *describe(curb_Problem problem, curb_PassSlice passes) {
  static char text[96];
  switch (problem.kind) {
    case curb_Problem_bad_vehicle: return "the vehicle has to be on the block, from 0 to 8000";
    case curb_Problem_bad_times: return "that time is out of range";
    case curb_Problem_bad_pass:
      snprintf(text, sizeof text, "the time of timed permit %ld (%s) is out of range", (long)problem.bad_pass + 1,
               permit_names[passes.data[problem.bad_pass].permit]);
      return text;
    case curb_Problem_bad_need:
      snprintf(text, sizeof text, "the need has to be from a minute to %d days", DAYS_AHEAD);
      return text;
    case curb_Problem_bad_space:
      snprintf(text, sizeof text, "taken space %ld is empty or backward, or its time is out of range",
               (long)problem.bad_space + 1);
      return text;
    default: return "the block's signs are wrong";
  }
}

// Shows the seconds only if there are any. The text lasts until the next call.
static const char *show_time(time_t seconds) {
  static char text[64];
  const struct tm *local = localtime(&seconds);
  strftime(text, sizeof text, local->tm_sec ? "%a %Y-%m-%d %H:%M:%S" : "%a %Y-%m-%d %H:%M", local);
  return text;
}

static void print_stay(curb_Stay stay, int64_t arrival) {
  if (!stay.sign.is_some) printf("until at least %s\n", show_time(stay.departure));
  else if (stay.departure == arrival) printf("no parking (%s)\n", sign_names[stay.sign.value]);
  else printf("until %s (%s)\n", show_time(stay.departure), sign_names[stay.sign.value]);
}

static void print_stretch(curb_Stretch stretch, int64_t arrival) {
  printf("from %.2f to %.2f m. At %.2f m: ", stretch.from / 100.0, stretch.to / 100.0, stretch.position / 100.0);
  print_stay(stretch.stay, arrival);
}

// ---- Asking the library ----

// A daemon would make this once, and keep it.
static curb_TimeZone make_zone(void) {
  curb_TimeZoneOrBadTimeZone zone = curb_TimeZone_new((curb_Bytes){(const uint8_t *)time_zone, strlen(time_zone)});
  if (zone.kind != curb_TimeZoneOrBadTimeZone_ok) refuse("can't read the time zone");
  return zone.ok;
}

static void check(const curb_TimeZone *zone, Question question) {
  curb_AnswerOrProblem answer = curb_Curb_check_with_passes(&block, zone, &question.query, question.passes);
  if (answer.kind != curb_AnswerOrProblem_ok) refuse(describe(answer.failed, question.passes));

  printf("Here: ");
  print_stay(answer.ok.stay, question.query.arrival);
  if (answer.ok.longer.is_some) {
    printf("Longer ");
    print_stretch(answer.ok.longer.value, question.query.arrival);
  } else {
    puts("Nowhere on this block allows longer.");
  }
}

static void search(const curb_TimeZone *zone, Question question) {
  curb_OffersOrProblem offers =
    curb_Curb_search_with_passes(&block, zone, &question.query, question.minutes, question.taken, question.passes);
  if (offers.kind != curb_OffersOrProblem_ok) refuse(describe(offers.failed, question.passes));

  if (offers.ok.soonest.is_some) {
    curb_Soonest soonest = offers.ok.soonest.value;
    printf("Soonest: %s, ", show_time(soonest.start));
    print_stretch(soonest.stretch, soonest.start);
  } else {
    printf("Soonest: nothing in the next %d days\n", DAYS_AHEAD);
  }

  if (offers.ok.here.is_some) {
    curb_Here here = offers.ok.here.value;
    printf("Here: %s, ", show_time(here.start));
    print_stay(here.stay, here.start);
  } else {
    printf("Here: nothing in the next %d days\n", DAYS_AHEAD);
  }
}

int main(int argc, char **argv) {
  setenv("TZ", time_zone, 1);  // This is only for reading and printing times here.
  bool is_search = argc > 1 && strcmp(argv[1], "search") == 0;
  const Syntax *syntax = is_search ? &search_syntax : &check_syntax;
  usage = syntax->usage;

  int first = is_search ? 2 : 1;
  int64_t permits[argc];
  curb_Pass passes[argc];
  curb_Space taken[argc];
  Question question = read_question(syntax, argc - first, argv + first, permits, passes, taken);

  curb_TimeZone zone = make_zone();
  if (is_search) search(&zone, question);
  else check(&zone, question);
  curb_drop_TimeZone(&zone);
}
