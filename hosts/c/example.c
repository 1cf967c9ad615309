#include <inttypes.h>
#include <stdio.h>
#include <stdlib.h>
#include "sampler.h"

// This stands in for the bench. It answers at once, and finds only board 9 defective.
static void inspect(sampler_Sampler *s, uint64_t board) {
  printf("inspect %" PRIu64 "\n", board);
  if (board != 9) {
    if (sampler_Sampler_report_good(s, board).kind != sampler_NothingOrRefusal_ok) exit(1);
    return;
  }

  sampler_U64ListOrRefusal hold = sampler_Sampler_report_defect(s, board);
  if (hold.kind != sampler_U64ListOrRefusal_ok) exit(1);
  for (size_t i = 0; i < hold.ok.size; i++) printf("hold %" PRIu64 "\n", hold.ok.data[i]);
  sampler_drop_U64List(&hold.ok);
}

int main(void) {
  sampler_Plan plan = {.required_streak = 2, .sample_interval = 5, .bench_capacity = 2};
  sampler_SamplerOrBadPlan made = sampler_Sampler_new(&plan);
  if (made.kind != sampler_SamplerOrBadPlan_ok) return 1;
  sampler_Sampler s = made.ok;

  // The bench never fills and the reels never change, so no board gets `pause` or `fetch`.
  uint64_t machine = 1, reels[] = {10, 20};
  for (uint64_t board = 1; board <= 9; board++) {
    sampler_InstructionOrRefusal answer =
      sampler_Sampler_report_board(&s, board, machine, (sampler_U64Slice){reels, 2});
    if (answer.kind != sampler_InstructionOrRefusal_ok) return 1;
    if (answer.ok.kind == sampler_Instruction_inspect) inspect(&s, board);
    else if (answer.ok.kind != sampler_Instruction_pass) return 1;
  }

  // The job is over, so its last board is checked too.
  sampler_StopInstruction stop = sampler_Sampler_report_stop(&s, machine);
  if (stop.kind == sampler_StopInstruction_fetch) inspect(&s, stop.fetch);

  sampler_U64List ready = sampler_Sampler_boards_with(&s, sampler_Standing_ready);
  printf("ship");
  for (size_t i = 0; i < ready.size; i++) {
    sampler_NothingOrShipmentRefusal answer = sampler_Sampler_report_shipped(&s, ready.data[i]);
    if (answer.kind == sampler_NothingOrShipmentRefusal_ok) printf(" %" PRIu64, ready.data[i]);
  }
  printf("\n");
  sampler_drop_U64List(&ready);
  sampler_drop_Sampler(&s);
}
