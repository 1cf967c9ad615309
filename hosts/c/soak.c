// Runs a million boards through the library, and checks from the factory's side that no defective
// board gets away. Only the simulation knows which boards are really defective.
//
// A machine's fault lasts until the bench finds it. Faults begin at random, and more often with a
// new reel. Results come back in any order.
#include <stdio.h>
#include <stdlib.h>
#include "memory_check.h"
#include "sampler.h"

enum { BOARDS = 1000000, MACHINES = 4, REELS = 100, BENCH_CAPACITY = 12 };

typedef struct { uint64_t reels[REELS]; bool is_faulty; } Machine;
typedef struct { int machine; bool is_defective, is_held; } Board;

static sampler_Sampler sampler;
static Machine machines[MACHINES];
// Faults that are still there at the end take a few more boards to find.
static Board boards[2 * BOARDS];
static uint64_t bench[BENCH_CAPACITY];
static long made, on_bench, inspected, pauses, defects, next_reel;

static void expect(bool is_true, const char *what) {
  if (is_true) return;
  fprintf(stderr, "soak.c: failed after %ld boards: %s\n", made, what);
  exit(1);
}

// This is xorshift, so that every run is the same.
static long random_below(long n) {
  static uint64_t state = 88172645463325252u;
  state ^= state << 13;
  state ^= state >> 7;
  state ^= state << 17;
  return (long)(state % (uint64_t)n);
}

static void disturb(Machine *machine) {
  if (random_below(5000) == 0) machine->is_faulty = true;
  if (random_below(300) == 0) {
    machine->reels[random_below(REELS)] = next_reel++;
    if (random_below(10) == 0) machine->is_faulty = true;
  }
}

static void report_board(int machine) {
  sampler_U64Slice reels = {machines[machine].reels, REELS};
  sampler_InstructionOrRefusal answer = sampler_Sampler_report_board(&sampler, made, machine, reels);
  expect(answer.kind == sampler_InstructionOrRefusal_ok, "a new board is accepted");
  expect((answer.ok == sampler_Instruction_pause) == (on_bench == BENCH_CAPACITY), "just a full bench pauses");
  if (answer.ok == sampler_Instruction_pause) {
    pauses++;
    return;
  }

  if (answer.ok == sampler_Instruction_inspect) {
    bench[on_bench++] = made;
    inspected++;
  }
  boards[made++] = (Board){.machine = machine, .is_defective = machines[machine].is_faulty};
}

static void report_any_result(void) {
  long place = random_below(on_bench);
  uint64_t id = bench[place];
  bench[place] = bench[--on_bench];
  if (!boards[id].is_defective) {
    expect(sampler_Sampler_report_good(&sampler, id).kind == sampler_NothingOrRefusal_ok, "a result is accepted");
    return;
  }

  sampler_U64ListOrRefusal hold = sampler_Sampler_report_defect(&sampler, id);
  expect(hold.kind == sampler_U64ListOrRefusal_ok, "a defect is accepted");
  for (size_t i = 0; i < hold.ok.size; i++) {
    Board *held = &boards[hold.ok.data[i]];
    expect(held->machine == boards[id].machine, "an unrelated board isn't held");
    held->is_held = true;
  }
  sampler_drop_U64List(&hold.ok);
  machines[boards[id].machine].is_faulty = false;
  defects++;
}

int main(void) {
  sampler_Plan plan = {.required_streak = 20, .sample_interval = 10, .bench_capacity = BENCH_CAPACITY};
  sampler_SamplerOrBadPlan started = sampler_Sampler_new(&plan);
  expect(started.kind == sampler_SamplerOrBadPlan_ok, "the plan is accepted");
  sampler = started.ok;
  for (int m = 0; m < MACHINES; m++) {
    for (int r = 0; r < REELS; r++) machines[m].reels[r] = next_reel++;
  }

  while (made < BOARDS) {
    int machine = random_below(MACHINES);
    disturb(&machines[machine]);
    report_board(machine);
    if (on_bench > 0 && random_below(10) < 3) report_any_result();
  }

  for (int m = 0; m < MACHINES; m++) {
    while (machines[m].is_faulty || on_bench > 0) {
      if (machines[m].is_faulty) report_board(m);
      if (on_bench > 0) report_any_result();
    }
  }

  long held = 0;
  for (long id = 0; id < made; id++) {
    expect(boards[id].is_held || !boards[id].is_defective, "every defective board is held");
    held += boards[id].is_held;
  }
  expect(defects > 0 && pauses > 0, "the run has defects and pauses");
  expect(inspected < made / 4, "most boards pass");
  expect(bytes_in_use() < 80000000, "the history takes no more memory than README.md says");

  printf("%ld boards: %ld inspected, %ld found defective, %ld held, %ld pauses.\n", made, inspected, defects, held, pauses);
  sampler_drop_Sampler(&sampler);
}
