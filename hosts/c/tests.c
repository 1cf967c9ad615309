// Tests the library through its C header, as a line program would call it.
#include <stdio.h>
#include <stdlib.h>
#include "sampler.h"

#define EXPECT(condition) expect(condition, #condition, __LINE__)

static void expect(bool is_true, const char *condition, int line) {
  if (is_true) return;
  fprintf(stderr, "tests.c:%d: failed: %s\n", line, condition);
  exit(1);
}

static sampler_Sampler start(sampler_Plan plan) {
  sampler_SamplerOrBadPlan made = sampler_Sampler_new(&plan);
  EXPECT(made.kind == sampler_SamplerOrBadPlan_ok);
  return made.ok;
}

static sampler_Instruction board(sampler_Sampler *line, uint64_t id) {
  sampler_InstructionOrRefusal answer = sampler_Sampler_report_board(line, id);
  EXPECT(answer.kind == sampler_InstructionOrRefusal_ok);
  return answer.ok;
}

static void good(sampler_Sampler *line, uint64_t id) {
  EXPECT(sampler_Sampler_report_good(line, id).kind == sampler_NothingOrRefusal_ok);
}

static void test_bad_plan(void) {
  sampler_SamplerOrBadPlan made = sampler_Sampler_new(&(sampler_Plan){.bench_capacity = 0});
  EXPECT(made.kind == sampler_SamplerOrBadPlan_failed && made.failed == sampler_BadPlan_bench_capacity);
}

static void test_full_bench(void) {
  sampler_Sampler line = start((sampler_Plan){.bench_capacity = 1});
  EXPECT(board(&line, 1) == sampler_Instruction_inspect);
  EXPECT(sampler_Sampler_is_paused(&line));
  EXPECT(board(&line, 2) == sampler_Instruction_pause);
  good(&line, 1);
  EXPECT(board(&line, 2) == sampler_Instruction_inspect);
  sampler_drop_Sampler(&line);
}

static void test_refusals(void) {
  sampler_Sampler line = start((sampler_Plan){.bench_capacity = 1});
  EXPECT(board(&line, UINT64_MAX) == sampler_Instruction_inspect);

  sampler_InstructionOrRefusal again = sampler_Sampler_report_board(&line, UINT64_MAX);
  EXPECT(again.kind == sampler_InstructionOrRefusal_failed && again.failed == sampler_Refusal_duplicate_board);

  sampler_NothingOrRefusal stray = sampler_Sampler_report_good(&line, 0);
  EXPECT(stray.kind == sampler_NothingOrRefusal_failed && stray.failed == sampler_Refusal_unknown_board);
  sampler_drop_Sampler(&line);
}

int main(void) {
  test_bad_plan();
  test_full_bench();
  test_refusals();
  puts("The C tests passed.");
}
