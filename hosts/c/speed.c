// Checks that a long history doesn't slow the line down. It only compares one processor time with
// another, so it doesn't matter how fast or busy the computer is.
#include <stdio.h>
#include <stdlib.h>
#include <time.h>
#include "sampler.h"

enum { REELS = 100 };

typedef struct { uint64_t id, reels[REELS]; } Machine;
typedef struct { sampler_Sampler sampler; uint64_t next_board, next_reel; } Line;

static void expect(bool is_true, const char *what) {
  if (is_true) return;
  fflush(stdout);
  fprintf(stderr, "speed.c: failed: %s\n", what);
  _Exit(1);  // This skips the memory check, which would only report what's still in use.
}

static double seconds(void) { return (double)clock() / CLOCKS_PER_SEC; }

static Line start(void) {
  sampler_Plan plan = {.required_streak = 3, .sample_interval = 5, .bench_capacity = INT64_MAX};
  sampler_SamplerOrBadPlan made = sampler_Sampler_new(&plan);
  expect(made.kind == sampler_SamplerOrBadPlan_ok, "the plan is accepted");
  return (Line){.sampler = made.ok};
}

static void change_over(Line *line, Machine *machine) {
  for (int slot = 0; slot < REELS; slot++) machine->reels[slot] = line->next_reel++;
}

static sampler_Instruction report_board(Line *line, uint64_t id, const Machine *machine) {
  sampler_U64Slice reels = {machine->reels, REELS};
  sampler_InstructionOrRefusal answer = sampler_Sampler_report_board(&line->sampler, id, machine->id, reels);
  expect(answer.kind == sampler_InstructionOrRefusal_ok, "a new board is accepted");
  return answer.ok;
}

static void report_good(Line *line, uint64_t id) {
  expect(sampler_Sampler_report_good(&line->sampler, id).kind == sampler_NothingOrRefusal_ok, "a result is accepted");
}

// Makes at least this many boards, whose checks are all good, and stops after one that's checked.
static void make_good_boards(Line *line, const Machine *machine, long count) {
  for (bool was_checked = false; count > 0 || !was_checked; count--) {
    uint64_t id = line->next_board++;
    was_checked = report_board(line, id, machine) == sampler_Instruction_inspect;
    if (was_checked) report_good(line, id);
  }
}

// One of a new product's reels is bad, so its first boards are all defective.
static void test_bad_changeover(void) {
  Line line = start();
  Machine machine = {.id = 1};
  change_over(&line, &machine);

  double began = seconds();
  make_good_boards(&line, &machine, 200000);
  double history = seconds() - began;

  began = seconds();
  change_over(&line, &machine);
  for (size_t count = 1; count <= 50; count++) {
    uint64_t id = line.next_board++;
    expect(report_board(&line, id, &machine) == sampler_Instruction_inspect, "the new boards are inspected");
    sampler_U64ListOrRefusal hold = sampler_Sampler_report_defect(&line.sampler, id);
    expect(hold.kind == sampler_U64ListOrRefusal_ok && hold.ok.size == count, "just the new boards are held");
    sampler_drop_U64List(&hold.ok);
  }
  double defects = seconds() - began;

  printf("200,000 good boards took %.3f s, and then 50 defective ones took %.3f s.\n", history, defects);
  expect(defects < history, "a few defects take less time than the whole history before them");
  sampler_drop_Sampler(&line.sampler);
}

int main(void) {
  test_bad_changeover();
}
