// Tests the library through its C header, as a line program would call it.
#include <stdio.h>
#include "memory_check.h"
#include "sampler.h"
#include "test_support.h"

enum { MACHINE = 1, REEL = 10 };

// Starts a line that relaxes after 2 good boards, and then inspects one board in 3.
static sampler_Sampler start(int64_t bench_capacity) {
  sampler_Plan plan = {.required_streak = 2, .sample_interval = 3, .bench_capacity = bench_capacity};
  sampler_SamplerOrBadPlan made = sampler_Sampler_new(&plan);
  EXPECT(made.kind == sampler_SamplerOrBadPlan_ok);
  return made.ok;
}

static sampler_Instruction board_with_reel(sampler_Sampler *line, uint64_t id, uint64_t reel) {
  sampler_U64Slice reels = {&reel, 1};
  sampler_InstructionOrRefusal answer = sampler_Sampler_report_board(line, id, MACHINE, reels);
  EXPECT(answer.kind == sampler_InstructionOrRefusal_ok);
  return answer.ok;
}

static int board(sampler_Sampler *line, uint64_t id) {
  return board_with_reel(line, id, REEL).kind;
}

static void good(sampler_Sampler *line, uint64_t id) {
  EXPECT(sampler_Sampler_report_good(line, id).kind == sampler_NothingOrRefusal_ok);
}

static void test_bad_plan(void) {
  sampler_Plan plan = {.required_streak = 2, .sample_interval = 3, .bench_capacity = 0};
  sampler_SamplerOrBadPlan made = sampler_Sampler_new(&plan);
  EXPECT(made.kind == sampler_SamplerOrBadPlan_failed && made.failed == sampler_BadPlan_bench_capacity);
}

static void test_full_bench(void) {
  sampler_Sampler line = start(1);
  EXPECT(board(&line, 1) == sampler_Instruction_inspect);
  EXPECT(sampler_Sampler_is_paused(&line));
  EXPECT(board(&line, 2) == sampler_Instruction_pause);
  good(&line, 1);
  EXPECT(board(&line, 2) == sampler_Instruction_inspect);
  sampler_drop_Sampler(&line);
}

static void test_streak(void) {
  sampler_Sampler line = start(10);
  for (uint64_t id = 1; id <= 3; id++) EXPECT(board(&line, id) == sampler_Instruction_inspect);
  good(&line, 3);
  good(&line, 2);
  EXPECT(!sampler_Sampler_is_relaxed(&line, MACHINE));
  good(&line, 1);
  EXPECT(board(&line, 4) == sampler_Instruction_pass);
  EXPECT(board(&line, 5) == sampler_Instruction_pass);
  EXPECT(board(&line, 6) == sampler_Instruction_inspect);
  sampler_drop_Sampler(&line);
}

static void test_reel_change(void) {
  sampler_Sampler line = start(10);
  for (uint64_t id = 1; id <= 2; id++) {
    EXPECT(board(&line, id) == sampler_Instruction_inspect);
    good(&line, id);
  }
  EXPECT(board(&line, 3) == sampler_Instruction_pass);
  sampler_Instruction change = board_with_reel(&line, 4, REEL + 1);
  EXPECT(change.kind == sampler_Instruction_fetch && change.fetch == 3);
  EXPECT(board_with_reel(&line, 4, REEL + 1).kind == sampler_Instruction_inspect);
  EXPECT(!sampler_Sampler_is_relaxed(&line, MACHINE));
  sampler_drop_Sampler(&line);
}

static void test_stop(void) {
  sampler_Sampler line = start(1);
  for (uint64_t id = 1; id <= 2; id++) {
    EXPECT(board(&line, id) == sampler_Instruction_inspect);
    good(&line, id);
  }
  EXPECT(board(&line, 3) == sampler_Instruction_pass);

  sampler_U64Slice no_reels = {NULL, 0};
  EXPECT(sampler_Sampler_report_board(&line, 4, MACHINE + 1, no_reels).kind == sampler_InstructionOrRefusal_ok);
  EXPECT(sampler_Sampler_report_stop(&line, MACHINE).kind == sampler_StopInstruction_pause);
  good(&line, 4);

  sampler_StopInstruction stop = sampler_Sampler_report_stop(&line, MACHINE);
  EXPECT(stop.kind == sampler_StopInstruction_fetch && stop.fetch == 3);
  EXPECT(sampler_Sampler_report_stop(&line, MACHINE).kind == sampler_StopInstruction_nothing_to_fetch);
  sampler_drop_Sampler(&line);
}

static void test_hold(void) {
  sampler_Sampler line = start(10);
  for (uint64_t id = 1; id <= 6; id++) {
    board(&line, id);
    if (id <= 2) good(&line, id);
  }

  sampler_U64ListOrRefusal hold = sampler_Sampler_report_defect(&line, 5);
  EXPECT(hold.kind == sampler_U64ListOrRefusal_ok && hold.ok.size == 4);
  for (size_t i = 0; i < hold.ok.size; i++) EXPECT(hold.ok.data[i] == 3 + i);
  sampler_drop_U64List(&hold.ok);
  EXPECT(board(&line, 7) == sampler_Instruction_inspect);

  sampler_U64ListOrRefusal again = sampler_Sampler_report_defect(&line, 5);
  EXPECT(again.kind == sampler_U64ListOrRefusal_failed && again.failed == sampler_Refusal_already_checked);
  sampler_drop_Sampler(&line);
}

// Checks a list, and frees it.
static bool is_range(sampler_U64List list, uint64_t first, size_t size) {
  bool is_same = list.size == size;
  for (size_t i = 0; is_same && i < size; i++) is_same = list.data[i] == first + i;
  sampler_drop_U64List(&list);
  return is_same;
}

static void test_shipping_and_release(void) {
  sampler_Sampler line = start(10);
  for (uint64_t id = 1; id <= 6; id++) {
    if (board(&line, id) == sampler_Instruction_inspect) good(&line, id);
  }
  EXPECT(is_range(sampler_Sampler_boards_with(&line, sampler_Standing_ready), 1, 5));
  EXPECT(sampler_Sampler_report_shipped(&line, 3).kind == sampler_NothingOrShipmentRefusal_ok);

  sampler_U64ListOrRefusal hold = sampler_Sampler_report_defect(&line, 5);
  EXPECT(hold.kind == sampler_U64ListOrRefusal_ok && is_range(hold.ok, 3, 4));
  sampler_StandingOrRefusal standing = sampler_Sampler_standing(&line, 3);
  EXPECT(standing.kind == sampler_StandingOrRefusal_ok && standing.ok == sampler_Standing_recall);
  sampler_U64ListOrRefusal holds = sampler_Sampler_holds_on(&line, 4);
  EXPECT(holds.kind == sampler_U64ListOrRefusal_ok && is_range(holds.ok, 5, 1));

  size_t before = bytes_in_use();
  sampler_NothingOrShipmentRefusal shipment = sampler_Sampler_report_shipped(&line, 3);
  EXPECT(shipment.kind == sampler_NothingOrShipmentRefusal_failed && shipment.failed == sampler_ShipmentRefusal_already_shipped);
  shipment = sampler_Sampler_report_shipped(&line, 4);
  EXPECT(shipment.kind == sampler_NothingOrShipmentRefusal_failed && shipment.failed == sampler_ShipmentRefusal_not_ready);
  sampler_U64ListOrReleaseRefusal release = sampler_Sampler_release_hold(&line, 4);
  EXPECT(release.kind == sampler_U64ListOrReleaseRefusal_failed && release.failed == sampler_ReleaseRefusal_no_open_hold);
  EXPECT(bytes_in_use() == before);

  good(&line, 6);
  release = sampler_Sampler_release_hold(&line, 5);
  EXPECT(release.kind == sampler_U64ListOrReleaseRefusal_ok && is_range(release.ok, 3, 2));
  EXPECT(is_range(sampler_Sampler_boards_with(&line, sampler_Standing_held), 0, 0));
  sampler_drop_Sampler(&line);
}

// A line program may have stored these numbers before there was a lost standing.
_Static_assert(sampler_Standing_defective == 0 && sampler_Standing_waiting == 6, "the standings keep their numbers");

static bool is_loss_refused(sampler_Sampler *line, uint64_t id, sampler_LossRefusal reason) {
  sampler_NothingOrLossRefusal answer = sampler_Sampler_report_lost(line, id);
  return answer.kind == sampler_NothingOrLossRefusal_failed && answer.failed == reason;
}

static void test_loss(void) {
  sampler_Sampler line = start(1);
  for (uint64_t id = 1; id <= 5; id++) {
    board(&line, id);
    if (id <= 2) good(&line, id);
  }
  EXPECT(board(&line, 6) == sampler_Instruction_pause);

  size_t before = bytes_in_use();
  EXPECT(is_loss_refused(&line, 6, sampler_LossRefusal_unknown_board));
  EXPECT(is_loss_refused(&line, 2, sampler_LossRefusal_already_checked));
  EXPECT(bytes_in_use() == before);

  EXPECT(sampler_Sampler_report_lost(&line, 5).kind == sampler_NothingOrLossRefusal_ok);
  EXPECT(is_range(sampler_Sampler_boards_with(&line, sampler_Standing_lost), 5, 1));
  EXPECT(is_range(sampler_Sampler_boards_in_doubt(&line), 3, 2));
  EXPECT(sampler_Sampler_is_relaxed(&line, MACHINE));
  EXPECT(board(&line, 6) == sampler_Instruction_inspect);

  good(&line, 6);
  EXPECT(sampler_Sampler_report_shipped(&line, 3).kind == sampler_NothingOrShipmentRefusal_ok);
  before = bytes_in_use();
  EXPECT(is_loss_refused(&line, 3, sampler_LossRefusal_not_on_bench));
  EXPECT(bytes_in_use() == before);
  EXPECT(sampler_Sampler_report_lost(&line, 4).kind == sampler_NothingOrLossRefusal_ok);
  EXPECT(is_range(sampler_Sampler_boards_with(&line, sampler_Standing_lost), 4, 2));
  EXPECT(is_range(sampler_Sampler_boards_in_doubt(&line), 0, 0));
  sampler_drop_Sampler(&line);
}

static void test_refusals(void) {
  sampler_Sampler line = start(1);
  EXPECT(board(&line, UINT64_MAX) == sampler_Instruction_inspect);

  sampler_U64Slice no_reels = {NULL, 0};
  sampler_InstructionOrRefusal again = sampler_Sampler_report_board(&line, UINT64_MAX, MACHINE, no_reels);
  EXPECT(again.kind == sampler_InstructionOrRefusal_failed && again.failed == sampler_Refusal_duplicate_board);

  sampler_NothingOrRefusal stray = sampler_Sampler_report_good(&line, 0);
  EXPECT(stray.kind == sampler_NothingOrRefusal_failed && stray.failed == sampler_Refusal_unknown_board);
  sampler_drop_Sampler(&line);
}

// A line may repeat a paused board for hours, so what records nothing mustn't keep any memory.
static void test_pauses_and_refusals_keep_no_memory(void) {
  sampler_Sampler line = start(1);
  EXPECT(board(&line, 1) == sampler_Instruction_inspect);
  sampler_U64ListOrRefusal hold = sampler_Sampler_report_defect(&line, 1);
  EXPECT(hold.kind == sampler_U64ListOrRefusal_ok);
  sampler_drop_U64List(&hold.ok);
  EXPECT(board(&line, 2) == sampler_Instruction_inspect);

  size_t before = bytes_in_use();
  for (uint64_t id = 3; id < 1000; id++) {
    sampler_U64Slice reels = {&id, 1};
    EXPECT(board_with_reel(&line, id, id).kind == sampler_Instruction_pause);
    EXPECT(sampler_Sampler_report_board(&line, 1, id, reels).kind == sampler_InstructionOrRefusal_failed);
    EXPECT(sampler_Sampler_report_good(&line, 1).kind == sampler_NothingOrRefusal_failed);
    EXPECT(sampler_Sampler_report_good(&line, id).kind == sampler_NothingOrRefusal_failed);
    EXPECT(sampler_Sampler_report_defect(&line, 1).kind == sampler_U64ListOrRefusal_failed);
    EXPECT(sampler_Sampler_report_defect(&line, id).kind == sampler_U64ListOrRefusal_failed);
    EXPECT(sampler_Sampler_report_stop(&line, id).kind == sampler_StopInstruction_nothing_to_fetch);
    EXPECT(sampler_Sampler_is_paused(&line) && !sampler_Sampler_is_relaxed(&line, id));
  }
  EXPECT(bytes_in_use() == before);
  sampler_drop_Sampler(&line);
}

static void test_hold_outlives_sampler(void) {
  sampler_Sampler line = start(10);
  for (uint64_t id = 1; id <= 3; id++) board(&line, id);
  sampler_U64ListOrRefusal hold = sampler_Sampler_report_defect(&line, 2);
  sampler_drop_Sampler(&line);

  EXPECT(hold.kind == sampler_U64ListOrRefusal_ok && hold.ok.size == 3);
  EXPECT(bytes_in_use() == hold.ok.capacity * sizeof(uint64_t));
  for (size_t i = 0; i < hold.ok.size; i++) EXPECT(hold.ok.data[i] == 1 + i);
  sampler_drop_U64List(&hold.ok);
}

static sampler_TryStatus try_board(sampler_Heap *heap, sampler_Sampler *line, uint64_t id) {
  sampler_U64Slice new_reel = {&id, 1};
  return sampler_TRY(heap, sampler_Sampler_report_board(line, id, MACHINE, new_reel));
}

// The call that runs out stops, and the sampler is freed along with its heap.
static void test_out_of_memory(void) {
  sampler_Heap heap = {.limit = 1 << 20};
  sampler_Plan plan = {.required_streak = 2, .sample_interval = 3, .bench_capacity = INT64_MAX};
  static sampler_SamplerOrBadPlan made;
  EXPECT(sampler_TRY(&heap, made = sampler_Sampler_new(&plan)) == sampler_RETURNED);

  sampler_TryStatus status = sampler_RETURNED;
  for (uint64_t id = 0; id < 100000 && status == sampler_RETURNED; id++) status = try_board(&heap, &made.ok, id);
  EXPECT(status == sampler_OUT_OF_MEMORY && heap.size == 0);
}

// Runs a test, and checks that the library has then freed all that it took.
static void run(void (*test)(void)) {
  test();
  EXPECT(bytes_in_use() == 0);
}

int main(void) {
  run(test_bad_plan);
  run(test_full_bench);
  run(test_streak);
  run(test_reel_change);
  run(test_stop);
  run(test_hold);
  run(test_shipping_and_release);
  run(test_loss);
  run(test_refusals);
  run(test_pauses_and_refusals_keep_no_memory);
  run(test_hold_outlives_sampler);
  run(test_out_of_memory);
  puts("The C tests passed.");
}
