// Tests that a daemon which guards its calls as README.md says keeps its zone, and goes on answering.
#include <pthread.h>
#include <stdatomic.h>

#include "fixtures.h"
#include "guard.h"  // test/hosts.sh copies this out of README.md.

static curb_TimeZoneOrBadTimeZone zone;

static void test_a_mended_sign_is_answered_with_the_same_zone(void) {
  curb_Sign sign = two_hours(0, 6000);
  curb_Query car = car_at(1000);
  curb_Curb curb = {.length = 8000, .signs = {&sign, 1}};
  curb_AnswerOrProblem answer;

  sign.rule.kind = 99;
  EXPECT(GUARDED(answer = curb_Curb_check(&curb, &zone.ok, &car)) == curb_PANICKED);

  sign.rule.kind = curb_Rule_limit;
  EXPECT(GUARDED(answer = curb_Curb_check(&curb, &zone.ok, &car)) == curb_RETURNED);
  EXPECT(answer.kind == curb_AnswerOrProblem_ok && answer.ok.stay.departure == nine_am + 2 * HOUR);
}

// ---- Every way to stop ----

// The library's memory is counted, and each thread's runs out after `blocks_left` more blocks, unless that's negative.
static atomic_long blocks_held;
static _Thread_local long blocks_left = -1;

static bool has_room(void) { return blocks_left < 0 || (blocks_left > 0 && blocks_left--); }

static void *counted(void *block) {
  blocks_held += block != NULL;
  return block;
}

static void *allocate(size_t size) { return has_room() ? counted(malloc(size)) : NULL; }
static void *allocate_zeros(size_t size) { return has_room() ? counted(calloc(size, 1)) : NULL; }

static void *resize(void *block, size_t size) {
  if (!block) return allocate(size);
  return has_room() ? realloc(block, size) : NULL;
}

static void release(void *block) {
  blocks_held -= block != NULL;
  free(block);
}

enum { CHECK, CHECK_WITH_PASSES, SEARCH, SEARCH_WITH_PASSES, QUESTIONS };

// Asks one of the questions, and expects the right answer if it returns.
static curb_TryStatus ask(int question, curb_Sign sign) {
  curb_AnswerOrProblem answer;
  curb_OffersOrProblem offers;
  curb_Query car = car_at(1000);
  curb_Curb curb = {.length = 8000, .signs = {&sign, 1}};
  curb_PassSlice passes = {&(curb_Pass){.permit = 1, .runs_out = nine_am + DAY}, 1};
  curb_SpaceSlice taken = {&(curb_Space){.from = 6000, .to = 8000}, 1};

  curb_TryStatus status =
    question == CHECK ? GUARDED(answer = curb_Curb_check(&curb, &zone.ok, &car))
    : question == CHECK_WITH_PASSES ? GUARDED(answer = curb_Curb_check_with_passes(&curb, &zone.ok, &car, passes))
    : question == SEARCH ? GUARDED(offers = curb_Curb_search(&curb, &zone.ok, &car, 180, taken))
    : GUARDED(offers = curb_Curb_search_with_passes(&curb, &zone.ok, &car, 180, taken, passes));
  if (status != curb_RETURNED) return status;

  if (question < SEARCH) {
    EXPECT(answer.kind == curb_AnswerOrProblem_ok && answer.ok.stay.departure == nine_am + 2 * HOUR);
  } else {
    EXPECT(offers.kind == curb_OffersOrProblem_ok && offers.ok.here.value.start == nine_am + 7 * HOUR);
  }
  return status;
}

// Stops each question with a bad kind, and at each block that it allocates. The next one is always answered.
static void *stop_in_every_way(void *unused) {
  curb_Sign good = two_hours(0, 6000), bad = good;
  bad.rule.kind = 99;
  for (int round = 0; round < 200 * QUESTIONS; round++) {
    int question = round % QUESTIONS;
    EXPECT(ask(question, bad) == curb_PANICKED);
    EXPECT(ask(question, good) == curb_RETURNED);

    for (long room = 0;; room++) {
      blocks_left = room;
      curb_TryStatus status = ask(question, good);
      blocks_left = -1;
      if (status == curb_RETURNED && room > 0) break;
      EXPECT(status == curb_OUT_OF_MEMORY && ask(question, good) == curb_RETURNED);
    }
  }
  return unused;
}

static void test_threads_stop_calls_and_lose_nothing(void) {
  long held = blocks_held;
  pthread_t threads[4];
  for (int i = 0; i < 4; i++) EXPECT(pthread_create(&threads[i], NULL, stop_in_every_way, NULL) == 0);
  for (int i = 0; i < 4; i++) EXPECT(pthread_join(threads[i], NULL) == 0);
  EXPECT(blocks_held == held);
}

// A daemon may reload its zone while it keeps the old one.
static void test_a_stopped_load_loses_no_other_zone(void) {
  long held = blocks_held;
  curb_TryStatus status = curb_OUT_OF_MEMORY;
  for (long room = 0; status == curb_OUT_OF_MEMORY; room++) {
    curb_Heap other_heap = {0};
    curb_TimeZoneOrBadTimeZone other;
    blocks_left = room;
    status = load_zone(&other_heap, bytes_of(pacific), &other);
    blocks_left = -1;
    curb_free_heap(&other_heap);
    EXPECT(ask(CHECK, two_hours(0, 6000)) == curb_RETURNED && blocks_held == held);
    EXPECT(status == curb_OUT_OF_MEMORY || (status == curb_RETURNED && room > 0));
  }
}

int main(void) {
  static const curb_Allocator allocator = {allocate, allocate_zeros, resize, release};
  curb_use_allocator(&allocator);

  curb_Heap zone_heap = {0};
  EXPECT(load_zone(&zone_heap, bytes_of(pacific), &zone) == curb_RETURNED);
  EXPECT(zone.kind == curb_TimeZoneOrBadTimeZone_ok);
  test_a_mended_sign_is_answered_with_the_same_zone();
  test_threads_stop_calls_and_lose_nothing();
  test_a_stopped_load_loses_no_other_zone();
  curb_free_heap(&zone_heap);
  EXPECT(blocks_held == 0);
}
