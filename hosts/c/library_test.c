// Tests what only a program in C shows: bad values at the boundary, and threads.
#include <pthread.h>

#include "fixtures.h"

static curb_TimeZone zone;

static curb_Answer ask(curb_Curb curb, curb_Query query) {
  curb_AnswerOrProblem answer = curb_Curb_check(&curb, &zone, &query);
  EXPECT(answer.kind == curb_AnswerOrProblem_ok);
  return answer.ok;
}

static curb_OffersOrProblem search(curb_Curb curb, curb_Query query, int64_t minutes, curb_Space taken) {
  return curb_Curb_search(&curb, &zone, &query, minutes, (curb_SpaceSlice){&taken, 1});
}

static void test_fields_left_zero(void) {
  curb_Answer open = ask((curb_Curb){.length = 1000}, car_at(0));
  EXPECT(open.stay.departure == nine_am + 30 * DAY && !open.stay.sign.is_some && !open.longer.is_some);

  // A sign with only an extent bans everyone, always.
  curb_Sign hydrant = {.from = 0, .to = 100};
  curb_Answer banned = ask((curb_Curb){.length = 1000, .signs = {&hydrant, 1}}, car_at(0));
  EXPECT(banned.stay.departure == nine_am && banned.stay.sign.is_some && banned.stay.sign.value == 0);
  EXPECT(banned.longer.is_some && banned.longer.value.position == 100);
}

static void test_bad_zone(void) {
  curb_TimeZoneOrBadTimeZone made = curb_TimeZone_new(bytes_of("Pacific Time"));
  EXPECT(made.kind == curb_TimeZoneOrBadTimeZone_failed && made.failed == curb_BadTimeZone_unreadable);

  made = curb_TimeZone_new(bytes_of("AEST-10AEDT"));
  EXPECT(made.kind == curb_TimeZoneOrBadTimeZone_failed && made.failed == curb_BadTimeZone_no_summer_dates);
}

static void test_bad_input(void) {
  curb_Sign signs[] = {two_hours(0, 500), two_hours(500, 1000)};
  curb_Curb curb = {.length = 1000, .signs = {signs, 2}};
  EXPECT(!curb_Curb_problem(&curb).is_some);

  curb_Query query = car_at(0);
  query.horizon = 0;
  curb_AnswerOrProblem answer = curb_Curb_check(&curb, &zone, &query);
  EXPECT(answer.kind == curb_AnswerOrProblem_failed && answer.failed.kind == curb_Problem_bad_times);

  signs[1].rule.limit = -120;
  curb_ProblemOrNone problem = curb_Curb_problem(&curb);
  EXPECT(problem.is_some && problem.value.kind == curb_Problem_bad_sign);
  EXPECT(problem.value.bad_sign.index == 1 && problem.value.bad_sign.flaw == curb_Flaw_bad_limit);

  // A kind that doesn't exist stops the call, which curb_TRY survives.
  signs[1].rule.kind = 99;
  query = car_at(0);
  curb_Heap heap = {0};
  EXPECT(curb_TRY(&heap, answer = curb_Curb_check(&curb, &zone, &query)) != curb_RETURNED);
  curb_free_heap(&heap);
  curb.signs.size = 1;
  EXPECT(ask(curb, query).stay.departure == nine_am + 2 * HOUR);
}

static void test_bad_search(void) {
  curb_Curb curb = {.length = 1000};
  curb_OffersOrProblem offers = search(curb, car_at(0), 0, (curb_Space){0});
  EXPECT(offers.kind == curb_OffersOrProblem_failed && offers.failed.kind == curb_Problem_bad_need);

  offers = search(curb, car_at(0), 60, (curb_Space){0});
  EXPECT(offers.kind == curb_OffersOrProblem_failed && offers.failed.kind == curb_Problem_bad_space);
  EXPECT(offers.failed.bad_space == 0);

  // The reasons that callers already know keep their numbers.
  EXPECT(curb_Problem_bad_curb == 0 && curb_Problem_bad_sign == 1);
  EXPECT(curb_Problem_bad_vehicle == 2 && curb_Problem_bad_times == 3);
  EXPECT(curb_Problem_bad_need == 4 && curb_Problem_bad_space == 5);
}

// A daemon from before passes may list a query's fields in order, or set them over whatever was there.
static void test_a_query_needs_no_new_field(void) {
  curb_Sign sign = two_hours(0, 500);
  curb_Curb curb = {.length = 1000, .signs = {&sign, 1}};
  curb_Query listed = {0, 450, {NULL, 0}, nine_am, nine_am + DAY}, set;
  memset(&set, 0xff, sizeof set);
  set.position = 0;
  set.length = 450;
  set.permits = listed.permits;
  set.arrival = nine_am;
  set.horizon = nine_am + DAY;
  EXPECT(ask(curb, listed).stay.departure == nine_am + 2 * HOUR);
  EXPECT(ask(curb, set).stay.departure == nine_am + 2 * HOUR);
}

static void test_passes(void) {
  const int64_t resident = 7;
  curb_Sign sign = two_hours(0, 500);
  sign.lifted_by = (curb_IntSlice){&resident, 1};
  curb_Curb curb = {.length = 1000, .signs = {&sign, 1}};
  curb_Query query = car_at(0);
  curb_Pass passes[] = {{.permit = resident, .runs_out = nine_am + 6 * HOUR}, {.permit = 8, .runs_out = -1}};
  curb_PassSlice good = {passes, 1}, bad = {passes, 2};

  curb_AnswerOrProblem answer = curb_Curb_check_with_passes(&curb, &zone, &query, good);
  EXPECT(answer.kind == curb_AnswerOrProblem_ok && answer.ok.stay.departure == nine_am + 6 * HOUR);
  curb_OffersOrProblem offers = curb_Curb_search_with_passes(&curb, &zone, &query, 360, (curb_SpaceSlice){0}, good);
  EXPECT(offers.kind == curb_OffersOrProblem_ok && offers.ok.here.value.start == nine_am);

  answer = curb_Curb_check_with_passes(&curb, &zone, &query, bad);
  EXPECT(answer.kind == curb_AnswerOrProblem_failed && answer.failed.kind == curb_Problem_bad_pass);
  offers = curb_Curb_search_with_passes(&curb, &zone, &query, 360, (curb_SpaceSlice){0}, bad);
  EXPECT(offers.kind == curb_OffersOrProblem_failed && offers.failed.kind == curb_Problem_bad_pass);
  EXPECT(answer.failed.bad_pass == 1 && offers.failed.bad_pass == 1);
}

static void *ask_repeatedly(void *curb) {
  for (int i = 0; i < 20000; i++) {
    curb_Query query = car_at(i % 500);
    query.arrival += i;
    curb_Answer answer = ask(*(const curb_Curb *)curb, query);
    EXPECT(answer.stay.departure == query.arrival + 2 * HOUR && answer.longer.value.position == 500);

    curb_Space taken = {.from = 500, .to = 1000, .free_at = {true, query.arrival + 1}};
    curb_OffersOrProblem offers = search(*(const curb_Curb *)curb, query, 180, taken);
    EXPECT(offers.kind == curb_OffersOrProblem_ok && offers.ok.soonest.value.start == query.arrival + 1);
    EXPECT(offers.ok.here.value.start == nine_am + 7 * HOUR);
  }
  return NULL;
}

static void test_threads_share_a_curb_and_a_zone(void) {
  curb_Sign sign = two_hours(0, 500);
  curb_Curb curb = {.length = 1000, .signs = {&sign, 1}};
  pthread_t threads[4];
  for (int i = 0; i < 4; i++) EXPECT(pthread_create(&threads[i], NULL, ask_repeatedly, &curb) == 0);
  for (int i = 0; i < 4; i++) EXPECT(pthread_join(threads[i], NULL) == 0);
}

int main(void) {
  zone = pacific_zone();

  test_fields_left_zero();
  test_bad_zone();
  test_bad_input();
  test_bad_search();
  test_a_query_needs_no_new_field();
  test_passes();
  test_threads_share_a_curb_and_a_zone();
  curb_drop_TimeZone(&zone);
}
