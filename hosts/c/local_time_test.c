// Gives the built small caller drawn times from the nights on which the clocks may change. Each has to mean the one
// moment at which the clocks show it, or else be refused, wherever it's given and whatever comes with it.
#define _GNU_SOURCE
#include <stdbool.h>
#include <string.h>
#include <sys/wait.h>
#include <time.h>

#include "expect.h"

enum { HOUR = 3600, DAY = 24 * HOUR };

// A place for a time, which is in a question's own words or in the permit or space that follows them. Both are
// formats for strftime. A search for a minute offers the moment that its arrival or its space's time means.
typedef struct { const char *question, *permit_or_space; bool is_offered; } Place;

static const Place places[] = {
  {"2000 450 '%F %R'", "", false},
  {"2000 450 '%F 00:00'", "'resident@%F %T'", false},
  {"search 2000 450 '%F %T' 1", "", true},
  {"search 2000 450 '%F 00:00' 1", "'0..8000@%F %T'", true},
  {"search 2000 450 '%F 00:00' 1", "'resident@%F %T'", false},
};

// Passes that ran out long ago, in winter and in summer, and so should change nothing.
static const char *const others[] = {"", "'mover@1971-01-06 15:00'", "'mover@1971-07-06 15:00'"};

typedef struct { int status; char output[1024]; } Run;

// `before` and `after` go on either side of the place's permit or space.
static Run run(const char *program, Place place, const struct tm *wall, const char *before, const char *after) {
  char question[64], permit_or_space[64] = "", command[512];
  strftime(question, sizeof question, place.question, wall);
  strftime(permit_or_space, sizeof permit_or_space, place.permit_or_space, wall);
  snprintf(command, sizeof command, "%s %s %s %s %s 2>&1", program, question, before, permit_or_space, after);

  Run result = {0};
  FILE *stream = popen(command, "r");
  EXPECT(stream && fread(result.output, 1, sizeof result.output - 1, stream) > 0);
  result.status = WEXITSTATUS(pclose(stream));
  return result;
}

// Counts the moments at which the clocks show a time, by looking at them every half hour for two days.
static int times_shown(struct tm wall) {
  time_t shown = timegm(&wall);
  int count = 0;
  for (time_t now = shown - DAY; now < shown + DAY; now += HOUR / 2) count += timegm(localtime(&now)) == shown;
  return count;
}

// A time from 0:00 to 3:59:59 on one of the first two Sundays of March or November. Half are next to an hour.
static struct tm some_time(void) {
  struct tm day = {.tm_year = 72 + rand() % (rand() % 2 ? 100 : 8000), .tm_mon = rand() % 2 ? 2 : 10, .tm_mday = 1};
  time_t first = timegm(&day), sunday = first + ((7 - day.tm_wday) % 7 + 7 * (rand() % 2)) * DAY;
  time_t shown = sunday + (rand() % 2 ? rand() % (4 * HOUR) : (1 + rand() % 3) * HOUR - rand() % 2);
  return *gmtime(&shown);
}

int main(int argc, char **argv) {
  EXPECT(argc == 2);
  setenv("TZ", "PST8PDT,M3.2.0,M11.1.0", 1);

  int tally[3] = {0};
  for (int i = 0; i < 300; i++) {
    Place place = places[i % (sizeof places / sizeof *places)];
    struct tm wall = some_time();
    int count = times_shown(wall);
    tally[count]++;

    Run alone = run(argv[1], place, &wall, "", "");
    Run among_others = run(argv[1], place, &wall, others[rand() % 3], others[1 + rand() % 2]);
    EXPECT(alone.status == (count == 1 ? 0 : 2));
    EXPECT(among_others.status == alone.status && strcmp(among_others.output, alone.output) == 0);

    char expected[64] = "";
    if (count == 0) strcpy(expected, "parkhere: the clocks never show that time\n");
    if (count == 2) strcpy(expected, "parkhere: the clocks show that time twice\n");
    if (count == 1 && place.is_offered) {
      strftime(expected, sizeof expected, wall.tm_sec ? "Soonest: %a %F %T," : "Soonest: %a %F %R,", &wall);
    }
    EXPECT(strncmp(alone.output, expected, strlen(expected)) == 0);

    // A refusal is all on standard error.
    if (count != 1) EXPECT(strcmp(run(argv[1], place, &wall, "", "2>/dev/null | wc -c").output, "0\n") == 0);
  }
  EXPECT(tally[0] >= 10 && tally[1] >= 10 && tally[2] >= 10);
}
