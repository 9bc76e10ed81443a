// Tests the answers for the longest curbs and the farthest horizon. It prints the checks' times, for a person to read.
#include "fixtures.h"
#include "timer.h"

static curb_TimeZone zone;

static curb_Answer ask_and_print(const char *what, curb_Curb curb, curb_Query query) {
  curb_AnswerOrProblem answer;
  double seconds = BEST_SECONDS(1, answer = curb_Curb_check(&curb, &zone, &query));
  EXPECT(answer.kind == curb_AnswerOrProblem_ok);
  printf("%s, signs: %zu, %.1f us\n", what, curb.signs.size, seconds * 1e6);
  return answer.ok;
}

// Each point is under `depth` signs, and the only better place is at the far end.
static void test_long_curb(int count, int depth) {
  curb_Sign *signs = calloc(count, sizeof *signs);
  EXPECT(signs);
  for (int i = 0; i < count; i++) signs[i] = two_hours(i * 100, (i + depth) * 100);
  int64_t end = signs[count - 1].to;

  curb_Answer answer = ask_and_print("far stretch", (curb_Curb){end + 450, {signs, count}}, car_at(0));
  EXPECT(answer.stay.departure == nine_am + 2 * HOUR && answer.longer.value.position == end);
  free(signs);
}

// A ban that's set aside every day has to be followed day by day, all the way to the horizon.
static void test_farthest_horizon(void) {
  curb_Sign signs[] = {two_hours(0, 450), two_hours(0, 450)};
  signs[0].rule.kind = curb_Rule_no_parking;
  signs[1].rule.kind = curb_Rule_free;
  signs[1].precedence = 1;

  curb_Query query = car_at(0);
  query.horizon = curb_max_time;
  curb_Answer answer = ask_and_print("to the year 9999", (curb_Curb){450, {signs, 2}}, query);
  EXPECT(answer.stay.departure == curb_max_time && !answer.stay.sign.is_some);
}

// Four days never fit under the limit, which only shows once every day to the horizon has been read.
static void test_farthest_search(void) {
  curb_Sign sign = two_hours(0, 450);
  curb_Curb curb = {450, {&sign, 1}};
  curb_Space taken = {.from = 450, .to = 900};
  curb_Query query = car_at(0);
  query.horizon = curb_max_time;
  int64_t minutes[] = {4 * 24 * 60, (curb_max_time - nine_am) / 60};
  for (int i = 0; i < 2; i++) {
    curb_OffersOrProblem offers = curb_Curb_search(&curb, &zone, &query, minutes[i], (curb_SpaceSlice){&taken, 1});
    EXPECT(offers.kind == curb_OffersOrProblem_ok && !offers.ok.soonest.is_some && !offers.ok.here.is_some);
  }
}

int main(void) {
  zone = pacific_zone();

  test_long_curb(20, 4);
  test_long_curb(1000, 4);
  test_long_curb(10000, 4);
  test_long_curb(200, 200);
  test_farthest_horizon();
  test_farthest_search();
  curb_drop_TimeZone(&zone);
}
