// Tests that a daemon which guards its calls as README.md says keeps its zone, and goes on answering.
#include <string.h>

#include "curb.h"
#include "expect.h"

// README.md says only to make each call inside curb_TRY, so this uses one heap until that's lost.
static curb_Heap heap;

static curb_TryStatus load_zone(curb_Heap *zone_heap, curb_Bytes definition, curb_TimeZoneOrBadTimeZone *zone) {
  (void)zone_heap;
  return curb_TRY(&heap, *zone = curb_TimeZone_new(definition));
}

#define GUARDED(...) ({                                   \
  curb_TryStatus status = curb_TRY(&heap, __VA_ARGS__);   \
  if (status != curb_RETURNED) heap = (curb_Heap){0};     \
  status;                                                 \
})

enum { HOUR = 3600, DAY = 24 * HOUR };
static const int64_t nine_am = 1799254800;  // Wednesday 6 January 2027, in San Francisco.
static const char pacific[] = "PST8PDT,M3.2.0,M11.1.0";
static const curb_Bytes definition = {(const uint8_t *)pacific, sizeof pacific - 1};
static const curb_Hours daytime = {.days = curb_weekdays, .start = 8 * 60, .end = 18 * 60};
static const curb_Sign two_hours = {.rule = {.kind = curb_Rule_limit, .limit = 120}, .to = 6000,
                                    .schedule = {.hours = {&daytime, 1}}};
static const curb_Query car = {.position = 1000, .length = 450, .arrival = nine_am, .horizon = nine_am + 30 * DAY};
static curb_TimeZoneOrBadTimeZone zone;

static void test_a_mended_sign_is_answered_with_the_same_zone(void) {
  curb_Sign sign = two_hours;
  curb_Curb curb = {.length = 8000, .signs = {&sign, 1}};
  static curb_AnswerOrProblem answer;

  sign.rule.kind = 99;
  EXPECT(GUARDED(answer = curb_Curb_check(&curb, &zone.ok, &car)) == curb_PANICKED);

  sign.rule.kind = curb_Rule_limit;
  EXPECT(GUARDED(answer = curb_Curb_check(&curb, &zone.ok, &car)) == curb_RETURNED);
  EXPECT(answer.kind == curb_AnswerOrProblem_ok && answer.ok.stay.departure == nine_am + 2 * HOUR);
}

int main(void) {
  curb_Heap zone_heap = {0};
  EXPECT(load_zone(&zone_heap, definition, &zone) == curb_RETURNED && zone.kind == curb_TimeZoneOrBadTimeZone_ok);
  test_a_mended_sign_is_answered_with_the_same_zone();
  curb_free_heap(&zone_heap);
}
