// Tests that an answer takes only the work that it needs. Most tests compare the processor time of
// two calls, so they don't depend on how fast or busy the machine is.
#include "blocks.h"
#include "timer.h"

static curb_TimeZone zone;

typedef struct { curb_Answer answer; double seconds; } Timed;
typedef struct { curb_Offers offers; double seconds; } TimedSearch;

static Timed ask_with_passes(const Block *block, curb_Query query, curb_PassSlice passes) {
  curb_Curb curb = curb_of(block);
  curb_AnswerOrProblem answer;
  double seconds = BEST_SECONDS(3, answer = curb_Curb_check_with_passes(&curb, &zone, &query, passes));
  EXPECT(answer.kind == curb_AnswerOrProblem_ok);
  return (Timed){answer.ok, seconds};
}

static Timed ask(const Block *block, curb_Query query) { return ask_with_passes(block, query, (curb_PassSlice){0}); }

// This takes ten rounds, since a shared machine can be ten times slower for several in a row.
static TimedSearch search_for(const Block *block, curb_Query query, int64_t minutes, curb_SpaceSlice taken) {
  curb_Curb curb = curb_of(block);
  curb_OffersOrProblem offers;
  double seconds = BEST_SECONDS(10, offers = curb_Curb_search(&curb, &zone, &query, minutes, taken));
  EXPECT(offers.kind == curb_OffersOrProblem_ok);
  return (TimedSearch){offers.ok, seconds};
}

// ---- Checks with a far horizon ----

static void test_two_hours_in_a_bay_with_the_farthest_horizon(void) {
  Block block = block_of_bays(20);
  Timed near = ask(&block, car_at_the_end(&block, nine_am + WEEK));
  Timed far = ask(&block, car_at_the_end(&block, curb_max_time));
  EXPECT(far.answer.longer.is_some && far.answer.longer.value.stay.departure == nine_am + 2 * HOUR);
  EXPECT(far.seconds < 10 * near.seconds);
}

// A resident may stay in any of the bays for good, but only one of those stays is asked for.
static void test_bays_that_are_passed_cost_little(void) {
  Block one = block_of_bays(1), many = block_of_bays(100);
  curb_Query query = car_at_the_end(&one, nine_am + (int64_t)100 * 365 * DAY);
  query.permits = (curb_IntSlice){&resident, 1};
  Timed first = ask(&one, query);

  query.position = car_at_the_end(&many, query.horizon).position;
  Timed last = ask(&many, query);
  EXPECT(last.answer.longer.is_some && last.answer.longer.value.stay.departure == query.horizon);
  EXPECT(last.seconds < 10 * first.seconds);
}

static void test_time_after_the_answer_costs_little(void) {
  int tried = 0;
  for (int i = 0; i < 400; i++) {
    Block block = some_block();
    curb_Query query = some_query(&block);
    Timed far = ask(&block, query);
    curb_Stay last = far.answer.longer.is_some ? far.answer.longer.value.stay : far.answer.stay;
    if (!last.sign.is_some) continue;

    query.horizon = last.departure + WEEK;
    EXPECT(far.seconds < 50 * ask(&block, query).seconds);
    tried++;
  }
  EXPECT(tried >= 100);
}

// ---- Searches ----

// A search should take a few milliseconds at most. These take up to 2, so this leaves room for a slow machine.
static const double search_seconds = 0.010;

static TimedSearch search(const Block *block, int64_t horizon, int64_t minutes, const curb_Space taken[SPACES]) {
  curb_Query query = {.position = BLOCK / 2, .length = 450, .arrival = nine_am, .horizon = horizon};
  return search_for(block, query, minutes, (curb_SpaceSlice){taken, SPACES});
}

static void test_a_month_is_searched_in_milliseconds(void) {
  int unserved = 0;
  for (int i = 0; i < 300; i++) {
    curb_Hours hours[SIGNS];
    curb_Space taken[SPACES];
    Block block = some_crowded_block(hours);
    take_spaces(taken);
    TimedSearch timed = search(&block, nine_am + 30 * DAY, 1 + below(40 << below(11)), taken);
    EXPECT(timed.seconds < search_seconds);
    unserved += !timed.offers.soonest.is_some;
  }
  EXPECT(50 <= unserved && unserved <= 250);
}

// Every start of the month misses by just a minute, so trying one after another would be slow.
static void test_near_misses_are_searched_in_milliseconds(void) {
  Block block = {.length = BLOCK};
  curb_Space taken[SPACES];
  take_spaces(taken);
  for (int i = 0; i < SIGNS; i++) {
    add(&block, (curb_Sign){.rule = {.kind = curb_Rule_limit, .limit = 120}, .from = i * 100, .to = BLOCK - i * 100});
  }

  TimedSearch timed = search(&block, nine_am + 30 * DAY, 121, taken);
  EXPECT(!timed.offers.soonest.is_some && timed.seconds < search_seconds);
}

static void test_time_after_the_offers_costs_little(void) {
  Block block = block_of_bays(BLOCK / 1000);
  curb_Space taken[SPACES];
  take_spaces(taken);
  TimedSearch near = search(&block, nine_am + 60 * DAY, 180, taken), far = search(&block, curb_max_time, 180, taken);
  EXPECT(far.offers.here.is_some && far.offers.here.value.start == near.offers.here.value.start);
  EXPECT(far.seconds < 10 * near.seconds);
}

// ---- Long passes, and far dates that end a stay ----

// The days until a pass runs out are skipped, even for a ban that's set aside on all of them. Following them
// would take most of a second.
static void test_a_long_pass_costs_little(void) {
  Block block = block_of_bays(1);
  block.signs[0].lifted_by = (curb_IntSlice){&resident, 1};
  curb_Curb curb = {.length = 450, .signs = {block.signs, block.count}};
  curb_Query query = {.length = 450, .arrival = nine_am, .horizon = curb_max_time};
  curb_Pass pass = {.permit = resident, .runs_out = curb_max_time - WEEK};
  curb_PassSlice passes = {&pass, 1};

  curb_AnswerOrProblem answer;
  EXPECT(BEST_SECONDS(1, answer = curb_Curb_check_with_passes(&curb, &zone, &query, passes)) < 0.010);
  EXPECT(answer.kind == curb_AnswerOrProblem_ok && answer.ok.stay.sign.is_some);
  EXPECT(answer.ok.stay.departure >= pass.runs_out);
}

static bool is_stay(curb_Stay stay, int64_t departure, int64_t sign) {
  return stay.departure == departure && stay.sign.is_some && stay.sign.value == sign;
}

// The ban is followed for 8,000 years under the vehicle, as it is for a permit with no time, but not in each bay.
static void test_a_far_date_ends_the_stay_in_100_bays(void) {
  const int64_t far_date = 253370160000;
  Block block = block_of_bays(100);
  curb_Query visitor = {.length = 450, .arrival = nine_am, .horizon = curb_max_time}, lifelong = visitor;
  lifelong.permits = (curb_IntSlice){&resident, 1};
  Timed no_time = ask(&block, lifelong);

  Timed far_pass = ask_with_passes(&block, visitor, (curb_PassSlice){&(curb_Pass){resident, far_date}, 1});
  EXPECT(is_stay(far_pass.answer.stay, far_date, 1) && !far_pass.answer.longer.is_some);
  EXPECT(far_pass.seconds < 3 * no_time.seconds);

  add(&block, (curb_Sign){.rule = {.kind = curb_Rule_no_parking}, .to = block.length, .precedence = 4,
                          .schedule = {.starts = {true, far_date}}});
  Timed far_ban = ask(&block, lifelong);
  EXPECT(is_stay(far_ban.answer.stay, far_date, 101) && !far_ban.answer.longer.is_some);
  EXPECT(far_ban.seconds < 3 * no_time.seconds);
}

// A resident could stay in any bay for good, until a far date ends that in all of them. Whatever happens on that date,
// and whatever the hours, limits and order of the signs, the other bays should add little to the vehicle's own.
static void test_a_far_date_costs_no_more_than_none(void) {
  enum { PASS_RUNS_OUT, BAN_GOES_UP, BAYS_COME_DOWN, KINDS };
  for (int i = 0; i < 8 * KINDS; i++) {
    int bays = 20 + below(40);
    Block block = block_of_bays(bays);
    curb_HoursSlice usual = {&lines[below(2)], 1 + below(2)};
    for (size_t at = 0; at < block.count; at++) block.signs[at].schedule.hours = usual;
    for (size_t at = 1; at < block.count; at++) block.signs[at].rule.limit = 30 << below(9);
    shuffle(&block);

    curb_Query query = some_query(&block);
    query.position = 1000 * below(bays);
    query.permits.size = 1;
    Timed for_good = ask(&block, query);
    EXPECT(!for_good.answer.stay.sign.is_some);

    curb_Pass pass = {.permit = resident, .runs_out = query.horizon - 400 * DAY - below(4000 * DAY)};
    curb_IntOrNone far_date = {true, pass.runs_out};
    if (i % KINDS == PASS_RUNS_OUT) query.permits.size = 0;
    if (i % KINDS == BAN_GOES_UP) {
      add(&block, (curb_Sign){.rule = {.kind = curb_Rule_no_parking}, .to = block.length, .precedence = 2 + below(3),
                              .schedule = {.hours = {&lines[below(3)], below(2)}, .starts = far_date}});
    }
    for (size_t at = 0; at < block.count && i % KINDS == BAYS_COME_DOWN; at++) {
      if (block.signs[at].rule.kind == curb_Rule_limit) block.signs[at].schedule.ends = far_date;
    }
    shuffle(&block);

    Timed ended = ask_with_passes(&block, query, (curb_PassSlice){&pass, 1});
    EXPECT(ended.answer.stay.sign.is_some && ended.answer.stay.departure >= pass.runs_out);
    EXPECT(!ended.answer.longer.is_some && ended.seconds < 3 * for_good.seconds);
  }
}

// ---- Signs whose dates have ended ----

static void test_closures_that_are_over_cost_little(void) {
  Block block = {.length = BLOCK};
  add(&block, two_hours_except_residents(0, BLOCK));
  for (int i = 1; i <= 1600; i++) {
    int64_t from = i * 37 % 6500, starts = nine_am - i * DAY;
    add(&block, (curb_Sign){.rule = {.kind = curb_Rule_no_parking}, .from = from, .to = from + 1500, .precedence = 4,
                            .schedule = {.starts = {true, starts}, .ends = {true, starts + 9 * HOUR}}});
  }
  curb_Query near = {.position = 3000, .length = 450, .permits = {&resident, 1}, .arrival = nine_am,
                     .horizon = nine_am + 30 * DAY}, far = near;
  far.horizon = curb_max_time;

  Timed asked = ask(&block, far);
  EXPECT(asked.answer.stay.departure == curb_max_time && !asked.answer.stay.sign.is_some);
  EXPECT(asked.seconds < 10 * ask(&block, near).seconds);

  TimedSearch searched = search_for(&block, far, 180, (curb_SpaceSlice){0});
  curb_Soonest soonest = searched.offers.soonest.value;
  EXPECT(searched.offers.soonest.is_some && soonest.start == nine_am && soonest.stretch.position == 3000);
  EXPECT(soonest.stretch.from == 0 && soonest.stretch.to == BLOCK);
  EXPECT(searched.offers.here.is_some && searched.offers.here.value.start == nine_am);
  EXPECT(searched.seconds < 10 * search_for(&block, near, 180, (curb_SpaceSlice){0}).seconds);
}

// Whatever the rest of the block costs, they may add only about what they do with a near horizon. So they mustn't be
// followed, be looked at each day, or cut the curb into more parts for another sign to be followed in.
static void test_ended_signs_add_little_to_any_check(void) {
  for (int i = 0; i < 60; i++) {
    Block bare = some_block();
    curb_Query far = some_query(&bare), near = far;
    near.horizon = near.arrival + 30 * DAY;
    Block block = with_ended_signs(bare, far.position, far.arrival);
    EXPECT(ask(&block, far).seconds < 3 * ask(&bare, far).seconds + 10 * ask(&block, near).seconds);
  }
}

// Some of these searches find nothing, and so read the signs all the way. Some have a need of years.
static void test_ended_signs_add_little_to_any_search(void) {
  const curb_SpaceSlice none = {0};
  int unserved = 0;
  for (int i = 0; i < 40; i++) {
    Block bare = some_block();
    curb_Query far = some_query(&bare), near = far;
    near.horizon = near.arrival + 30 * DAY;
    far.horizon = far.arrival + 2100 * DAY;
    Block block = with_ended_signs(bare, far.position, far.arrival);
    int64_t minutes = 1 + below(20 * DAY / 60), far_minutes = minutes * (below(4) ? 1 : 100);

    TimedSearch timed = search_for(&block, far, far_minutes, none);
    EXPECT(timed.seconds < 3 * search_for(&bare, far, far_minutes, none).seconds +
                             10 * search_for(&block, near, minutes, none).seconds);
    unserved += !timed.offers.here.is_some;
  }
  EXPECT(5 <= unserved && unserved <= 35);
}

// A sign costs as little once it has come down during the stay, or the search.
static void test_signs_that_end_soon_cost_little(void) {
  Block bare = {.length = BLOCK}, block = with_ended_signs(bare, 0, nine_am + HOUR);
  curb_Sign limit = two_hours(0, BLOCK);
  for (size_t at = 0; at < block.count; at++) block.signs[at].rule = limit.rule;
  curb_Query near = car_at(0), far = near;
  far.horizon = curb_max_time;
  EXPECT(ask(&block, far).seconds < 10 * ask(&block, near).seconds);

  // Nothing serves under the limit, so every day of a century is read.
  add(&bare, limit);
  add(&block, limit);
  far.horizon = nine_am + (int64_t)100 * 365 * DAY;
  const curb_SpaceSlice none = {0};
  EXPECT(search_for(&block, far, WEEK / 60, none).seconds < 3 * search_for(&bare, far, WEEK / 60, none).seconds);
}

int main(void) {
  zone = pacific_zone();

  test_two_hours_in_a_bay_with_the_farthest_horizon();
  test_bays_that_are_passed_cost_little();
  test_time_after_the_answer_costs_little();

  test_a_month_is_searched_in_milliseconds();
  test_near_misses_are_searched_in_milliseconds();
  test_time_after_the_offers_costs_little();

  test_a_long_pass_costs_little();
  test_a_far_date_ends_the_stay_in_100_bays();
  test_a_far_date_costs_no_more_than_none();

  test_closures_that_are_over_cost_little();
  test_ended_signs_add_little_to_any_check();
  test_ended_signs_add_little_to_any_search();
  test_signs_that_end_soon_cost_little();

  curb_drop_TimeZone(&zone);
}
