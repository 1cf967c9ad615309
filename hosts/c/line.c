// A small line program, with a simulated machine and bench in place of the scanners and gates.
//
// The machine makes a board a minute, and the bench takes three minutes over one. The machine's
// second reel goes bad partway through, and is replaced when the first defect is found. The last
// board off that reel is fetched for a check, and so is the last board of the job.
#include <inttypes.h>
#include <stdio.h>
#include <stdlib.h>
#include "sampler.h"

enum { MACHINE = 1, BOARDS = 30, FIRST_BAD_BOARD = 12, BENCH_CAPACITY = 2, BENCH_MINUTES = 3 };

typedef struct { uint64_t board; int ready_at; } Check;

typedef struct {
  sampler_Sampler sampler;
  int minute;
  uint64_t next_board;
  uint64_t reels[2];
  bool is_reel_bad;
  bool is_defective[BOARDS + 1];
  Check bench[BENCH_CAPACITY];  // The oldest is first.
  int on_bench;
  bool has_stopped;
} Line;

// This program never repeats or invents a board, so a refusal would be its own bug.
static void refused(sampler_Refusal reason) {
  fprintf(stderr, "A report was refused, for reason %d.\n", reason);
  exit(1);
}

static void send_to_bench(Line *line, uint64_t board) {
  line->bench[line->on_bench++] = (Check){board, line->minute + BENCH_MINUTES};
}

static void report_next_board(Line *line) {
  uint64_t board = line->next_board;
  if (board == FIRST_BAD_BOARD) line->is_reel_bad = true;
  line->is_defective[board] = line->is_reel_bad;

  sampler_U64Slice reels = {line->reels, 2};
  sampler_InstructionOrRefusal answer = sampler_Sampler_report_board(&line->sampler, board, MACHINE, reels);
  if (answer.kind != sampler_InstructionOrRefusal_ok) refused(answer.failed);

  printf("%3d min  board %2" PRIu64 "  ", line->minute, board);
  switch (answer.ok.kind) {
    case sampler_Instruction_pause:
      puts("pause, the bench is full");
      return;  // The same board is reported again.
    case sampler_Instruction_fetch:
      printf("fetch %" PRIu64 ", the last off the old reels\n", answer.ok.fetch);
      send_to_bench(line, answer.ok.fetch);
      return;  // The new board is reported again.
    case sampler_Instruction_inspect:
      puts("inspect");
      send_to_bench(line, board);
      break;
    case sampler_Instruction_pass:
      puts("pass");
      break;
  }
  line->next_board++;
}

static void report_stop(Line *line) {
  sampler_StopInstruction answer = sampler_Sampler_report_stop(&line->sampler, MACHINE);

  printf("%3d min  stopped   ", line->minute);
  switch (answer.kind) {
    case sampler_StopInstruction_pause:
      puts("pause, the bench is full");
      return;  // The stop is reported again.
    case sampler_StopInstruction_fetch:
      printf("fetch %" PRIu64 ", the last of the job\n", answer.fetch);
      send_to_bench(line, answer.fetch);
      break;
    case sampler_StopInstruction_nothing_to_fetch:
      puts("nothing to fetch");
      break;
  }
  line->has_stopped = true;
}

static void report_oldest_result(Line *line) {
  Check check = line->bench[0];
  line->on_bench--;
  for (int i = 0; i < line->on_bench; i++) line->bench[i] = line->bench[i + 1];

  printf("%3d min  board %2" PRIu64 "  ", line->minute, check.board);
  if (!line->is_defective[check.board]) {
    sampler_NothingOrRefusal answer = sampler_Sampler_report_good(&line->sampler, check.board);
    if (answer.kind != sampler_NothingOrRefusal_ok) refused(answer.failed);
    puts("  was good");
    return;
  }

  sampler_U64ListOrRefusal hold = sampler_Sampler_report_defect(&line->sampler, check.board);
  if (hold.kind != sampler_U64ListOrRefusal_ok) refused(hold.failed);
  printf("  was DEFECTIVE, so hold");
  for (size_t i = 0; i < hold.ok.size; i++) printf(" %" PRIu64, hold.ok.data[i]);
  putchar('\n');
  sampler_drop_U64List(&hold.ok);

  if (line->is_reel_bad) line->reels[1]++;
  line->is_reel_bad = false;
}

int main(void) {
  sampler_Plan plan = {.required_streak = 3, .sample_interval = 5, .bench_capacity = BENCH_CAPACITY};
  sampler_SamplerOrBadPlan made = sampler_Sampler_new(&plan);
  if (made.kind != sampler_SamplerOrBadPlan_ok) {
    fputs("Each number in the plan has to be at least 1.\n", stderr);
    return 1;
  }

  Line line = {.sampler = made.ok, .next_board = 1, .reels = {100, 200}};
  for (; !line.has_stopped || line.on_bench > 0; line.minute++) {
    while (line.on_bench > 0 && line.bench[0].ready_at <= line.minute) report_oldest_result(&line);
    if (line.next_board <= BOARDS) report_next_board(&line);
    else if (!line.has_stopped) report_stop(&line);
  }

  sampler_drop_Sampler(&line.sampler);
}
