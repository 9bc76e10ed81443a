// Blocks of signs for work_test.c to time: a block of bays, and several kinds of random ones.
#include "fixtures.h"

enum { MAX_SIGNS = 2000, BLOCK = 8000, SIGNS = 30, SPACES = 20 };
static const int64_t resident = 1;

typedef struct { int64_t length; size_t count; curb_Sign signs[MAX_SIGNS]; } Block;

static void add(Block *block, curb_Sign sign) {
  EXPECT(block->count < MAX_SIGNS);
  block->signs[block->count++] = sign;
}

static curb_Curb curb_of(const Block *block) { return (curb_Curb){block->length, {block->signs, block->count}}; }

static curb_Sign two_hours_except_residents(int64_t from, int64_t to) {
  curb_Sign sign = two_hours(from, to);
  sign.precedence = 1;
  sign.lifted_by = (curb_IntSlice){&resident, 1};
  return sign;
}

// No parking in the daytime, apart from a two-hour bay of 6 m at the start of every 10 m.
static Block block_of_bays(int bays) {
  Block block = {.length = bays * 1000};
  add(&block, (curb_Sign){.rule = {.kind = curb_Rule_no_parking}, .to = block.length,
                          .schedule = {.hours = {&daytime, 1}}});
  for (int i = 0; i < bays; i++) add(&block, two_hours_except_residents(i * 1000, i * 1000 + 600));
  return block;
}

// This car sticks out of the last bay.
static curb_Query car_at_the_end(const Block *block, int64_t horizon) {
  return (curb_Query){.position = block->length - 500, .length = 450, .arrival = nine_am, .horizon = horizon};
}

// ---- Random blocks ----

static int below(int bound) {
  static uint64_t state = 1;
  state = state * 6364136223846793005u + 1442695040888963407u;
  return (state >> 33) % bound;
}

// There are few of these, so that one sign often sets another aside for all of its hours.
static const curb_Hours lines[] = {
  {.days = curb_weekdays, .start = 8 * 60, .end = 18 * 60},
  {.days = curb_every_day, .start = 22 * 60, .end = 6 * 60},
  {.days = curb_tuesday, .start = 6 * 60, .end = 8 * 60, .only_weeks = curb_last_week, .only_months = 1 << 3},
};

static curb_Rule some_rule(void) {
  if (below(3) == 0) return (curb_Rule){.kind = below(2) ? curb_Rule_no_parking : curb_Rule_free};
  return (curb_Rule){.kind = curb_Rule_limit, .limit = 30 << below(10)};
}

static void shuffle(Block *block) {
  for (size_t i = 1; i < block->count; i++) {
    curb_Sign *other = &block->signs[below(i + 1)], sign = block->signs[i];
    block->signs[i] = *other;
    *other = sign;
  }
}

// A ban with up to 60 bays in it, and a few other signs that may be temporary, in any order.
static Block some_block(void) {
  int bays = 1 + below(60);
  Block block = {.length = bays * 1000};
  curb_Schedule usual = {.hours = {&lines[below(2)], 1 + below(2)}};
  add(&block, (curb_Sign){.rule = {.kind = curb_Rule_no_parking}, .to = block.length, .schedule = usual});

  for (int i = 0; i < bays; i++) {
    curb_Rule rule = some_rule();
    add(&block, (curb_Sign){.rule = rule, .from = i * 1000, .to = i * 1000 + 400 + below(601), .precedence = 1,
                            .schedule = usual, .lifted_by = {&resident, rule.kind != curb_Rule_free}});
  }

  for (int others = below(3); others > 0; others--) {
    int64_t from = below(block.length);
    add(&block, (curb_Sign){.rule = some_rule(), .from = from, .to = from + 1 + below(block.length),
                            .precedence = below(3),
                            .schedule = {.hours = {&lines[below(3)], below(2)},
                                         .starts = {below(2), nine_am + below(400 * DAY)}}});
  }

  shuffle(&block);
  return block;
}

// The horizon is 50 years off.
static curb_Query some_query(const Block *block) {
  int64_t arrival = nine_am + below(WEEK);
  return (curb_Query){.position = below(block->length - 449), .length = 450, .permits = {&resident, below(2)},
                      .arrival = arrival, .horizon = arrival + (int64_t)50 * 365 * DAY};
}

// Each is free again within the month.
static void take_spaces(curb_Space taken[SPACES]) {
  for (int i = 0; i < SPACES; i++) {
    int64_t from = below(BLOCK);
    taken[i] = (curb_Space){from, from + 1 + below(450), {true, nine_am + below(30 * DAY)}};
  }
}

// The signs overlap, and each has daily hours of its own, which are kept in `hours`.
static Block some_crowded_block(curb_Hours hours[SIGNS]) {
  Block block = {.length = BLOCK};
  int margin = 1 + below(BLOCK / 2);
  for (int i = 0; i < SIGNS; i++) {
    int start = below(1440);
    hours[i] = (curb_Hours){.days = curb_every_day, .start = start, .end = (start + 1 + below(600)) % 1440};
    add(&block, (curb_Sign){.rule = some_rule(), .from = below(margin), .to = BLOCK - below(margin),
                            .precedence = below(10), .schedule = {.hours = {&hours[i], 1}}});
  }
  return block;
}

// Adds signs of any kind that have come down by `ended`. Half of them lie around `position`.
static Block with_ended_signs(Block block, int64_t position, int64_t ended) {
  for (int i = 0; i < 200; i++) {
    int64_t from = i % 2 ? below(block.length) : position - 450 + below(900);
    int64_t ends = ended - (below(2) ? below(400 * DAY) : 0);
    add(&block, (curb_Sign){.rule = some_rule(), .from = from, .to = from + 1 + below(1500), .precedence = below(5),
                            .schedule = {.hours = {&lines[below(3)], below(2)},
                                         .starts = {below(2), ends - 1 - below(WEEK)}, .ends = {true, ends}}});
  }
  return block;
}
