// A small line program, with a simulated machine and bench in place of the scanners and gates.
//
// The machine makes a board a minute, and the bench takes three minutes over one. The machine's
// second reel goes bad partway through, and is replaced when the first defect is found. The last
// board off that reel is fetched for a check, and so is the last board of the job. Boards ship as
// soon as they're ready, and after the job a quality engineer deals with those that are held.
#include <inttypes.h>
#include <stdio.h>
#include <stdlib.h>
#include "sampler.h"

enum { MACHINE = 1, BOARDS = 30, FIRST_BAD_BOARD = 12, BENCH_CAPACITY = 2, BENCH_MINUTES = 3 };

typedef struct { uint64_t board; int ready_at; } Check;

typedef struct {
  sampler_Sampler sampler;
  int minute;
  uint64_t next_board;
  uint64_t reels[2];
  bool is_reel_bad;
  bool is_defective[BOARDS + 1];
  Check bench[BENCH_CAPACITY];  // The oldest is first.
  int on_bench;
  bool has_stopped;
} Line;

// This program never repeats or invents a board, and only ships and releases what the library has
// just listed, so a refusal would be its own bug.
static void refused(int reason) {
  fprintf(stderr, "A report was refused, for reason %d.\n", reason);
  exit(1);
}

static void send_to_bench(Line *line, uint64_t board) {
  line->bench[line->on_bench++] = (Check){board, line->minute + BENCH_MINUTES};
}

static void report_next_board(Line *line) {
  uint64_t board = line->next_board;
  if (board == FIRST_BAD_BOARD) line->is_reel_bad = true;
  line->is_defective[board] = line->is_reel_bad;

  sampler_U64Slice reels = {line->reels, 2};
  sampler_InstructionOrRefusal answer = sampler_Sampler_report_board(&line->sampler, board, MACHINE, reels);
  if (answer.kind != sampler_InstructionOrRefusal_ok) refused(answer.failed);

  printf("%3d min  board %2" PRIu64 "  ", line->minute, board);
  switch (answer.ok.kind) {
    case sampler_Instruction_pause:
      puts("pause, the bench is full");
      return;  // The same board is reported again.
    case sampler_Instruction_fetch:
      printf("fetch %" PRIu64 ", the last off the old reels\n", answer.ok.fetch);
      send_to_bench(line, answer.ok.fetch);
      return;  // The new board is reported again.
    case sampler_Instruction_inspect:
      puts("inspect");
      send_to_bench(line, board);
      break;
    case sampler_Instruction_pass:
      puts("pass");
      break;
  }
  line->next_board++;
}

static void report_stop(Line *line) {
  sampler_StopInstruction answer = sampler_Sampler_report_stop(&line->sampler, MACHINE);

  printf("%3d min  stopped   ", line->minute);
  switch (answer.kind) {
    case sampler_StopInstruction_pause:
      puts("pause, the bench is full");
      return;  // The stop is reported again.
    case sampler_StopInstruction_fetch:
      printf("fetch %" PRIu64 ", the last of the job\n", answer.fetch);
      send_to_bench(line, answer.fetch);
      break;
    case sampler_StopInstruction_nothing_to_fetch:
      puts("nothing to fetch");
      break;
  }
  line->has_stopped = true;
}

// Ends a line of output with these boards, and frees the list.
static void print_boards(sampler_U64List boards) {
  for (size_t i = 0; i < boards.size; i++) printf(" %" PRIu64, boards.data[i]);
  puts(boards.size > 0 ? "" : " none");
  sampler_drop_U64List(&boards);
}

// A board's standing can change, so it goes out only once its shipment has been accepted.
static void ship_ready_boards(Line *line) {
  sampler_U64List ready = sampler_Sampler_boards_with(&line->sampler, sampler_Standing_ready);
  for (size_t i = 0; i < ready.size; i++) {
    sampler_NothingOrShipmentRefusal answer = sampler_Sampler_report_shipped(&line->sampler, ready.data[i]);
    if (answer.kind != sampler_NothingOrShipmentRefusal_ok) refused(answer.failed);
  }

  if (ready.size > 0) {
    printf("%3d min  shipped  ", line->minute);
    print_boards(ready);
  } else {
    sampler_drop_U64List(&ready);
  }
}

static void report_result(Line *line, uint64_t board) {
  printf("%3d min  board %2" PRIu64 "  ", line->minute, board);
  if (line->is_defective[board]) {
    sampler_U64ListOrRefusal hold = sampler_Sampler_report_defect(&line->sampler, board);
    if (hold.kind != sampler_U64ListOrRefusal_ok) refused(hold.failed);
    printf("  was DEFECTIVE, so hold");
    print_boards(hold.ok);

    if (line->is_reel_bad) line->reels[1]++;
    line->is_reel_bad = false;
  } else {
    sampler_NothingOrRefusal answer = sampler_Sampler_report_good(&line->sampler, board);
    if (answer.kind != sampler_NothingOrRefusal_ok) refused(answer.failed);
    puts("  was good");
  }
  ship_ready_boards(line);
}

static void report_oldest_result(Line *line) {
  Check check = line->bench[0];
  line->on_bench--;
  for (int i = 0; i < line->on_bench; i++) line->bench[i] = line->bench[i + 1];
  report_result(line, check.board);
}

static void release_holds_on(Line *line, uint64_t board) {
  sampler_U64ListOrRefusal holds = sampler_Sampler_holds_on(&line->sampler, board);
  if (holds.kind != sampler_U64ListOrRefusal_ok) refused(holds.failed);
  for (size_t i = 0; i < holds.ok.size; i++) {
    sampler_U64ListOrReleaseRefusal freed = sampler_Sampler_release_hold(&line->sampler, holds.ok.data[i]);
    if (freed.kind != sampler_U64ListOrReleaseRefusal_ok) refused(freed.failed);
    printf("%3d min  hold  %2" PRIu64 "  released, which frees", line->minute, holds.ok.data[i]);
    print_boards(freed.ok);
  }
  sampler_drop_U64List(&holds.ok);
}

// The quality engineer checks the held boards from the newest back, until a good one shows where the
// fault began, and releases the holds on those before it.
static void review_held_boards(Line *line) {
  sampler_U64List held = sampler_Sampler_boards_with(&line->sampler, sampler_Standing_held);
  size_t unchecked = held.size;
  for (bool was_good = false; unchecked > 0 && !was_good; line->minute++) {
    uint64_t board = held.data[--unchecked];
    report_result(line, board);
    was_good = !line->is_defective[board];
  }

  for (size_t i = 0; i < unchecked; i++) release_holds_on(line, held.data[i]);
  sampler_drop_U64List(&held);
  ship_ready_boards(line);
}

int main(void) {
  sampler_Plan plan = {.required_streak = 3, .sample_interval = 5, .bench_capacity = BENCH_CAPACITY};
  sampler_SamplerOrBadPlan made = sampler_Sampler_new(&plan);
  if (made.kind != sampler_SamplerOrBadPlan_ok) {
    fputs("Each number in the plan has to be at least 1.\n", stderr);
    return 1;
  }

  Line line = {.sampler = made.ok, .next_board = 1, .reels = {100, 200}};
  for (; !line.has_stopped || line.on_bench > 0; line.minute++) {
    while (line.on_bench > 0 && line.bench[0].ready_at <= line.minute) report_oldest_result(&line);
    if (line.next_board <= BOARDS) report_next_board(&line);
    else if (!line.has_stopped) report_stop(&line);
  }

  review_held_boards(&line);
  sampler_drop_Sampler(&line.sampler);
}
