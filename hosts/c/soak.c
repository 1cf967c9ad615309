// Runs a million boards through the library, and checks from the factory's side that no defective
// board gets away. Only the simulation knows which boards are really defective.
//
// A fault in a machine or a reel lasts until one of its boards is reported defective. Faults begin
// at random, and more often with a new reel. Reels move between machines, and can feed several at
// once. Some have a bad end, which runs out within a few boards. Machines stop now and then. Results
// come back in any order. The bench misses some defects, and a later test finds those, and also
// tries some of the boards that passed.
#include <stdio.h>
#include <string.h>
#include "memory_check.h"
#include "sampler.h"
#include "test_support.h"

enum { BOARDS = 1000000, MACHINES = 4, REELS = 100, STREAK = 20, INTERVAL = 10, BENCH_CAPACITY = 12 };
enum { MAX_SOURCES = 10000, MAX_SETUPS = 10000 };
// A source stays in the same slot of any machine. Only the first few slots' reels are passed around,
// and the last slot has the machine itself.
enum { SHARED_SLOTS = 2, MACHINE_SLOT = REELS, SLOTS };
enum { LATER_TEST_CAPACITY = 8 };

typedef struct { bool is_faulty; long added_at; } Source;
typedef struct { uint64_t sources[SLOTS]; } Setup;
typedef struct {
  Setup loaded;
  const Setup *last_used;
  long last_board;
  int owed_checks, passed_in_a_row;
  // The reel in this slot runs out after this many more boards, unless that's 0.
  int ending_slot, boards_left;
} Machine;
typedef struct {
  const Setup *setup;
  bool is_defective, was_sent_to_bench, has_result, is_found_good, is_suspect, is_held;
} Board;

static uint64_t rng = 88172645463325252u;
static sampler_Sampler sampler;
static Source sources[MAX_SOURCES];
static Setup setups[MAX_SETUPS];
static Machine machines[MACHINES];
static Board boards[BOARDS];
static long bench[BENCH_CAPACITY];
static long later_test[LATER_TEST_CAPACITY];
static long source_count, setup_count, made, on_bench, at_later_test;
static long inspected, fetched, fetched_at_stop, fetched_defective, pauses, defects, caught_by_reel, tightened_by_reel;
static long passed_but_defective, passed_and_good, overruled;

static long take_any(long *ids, long *count) {
  long place = random_below(&rng, *count);
  long id = ids[place];
  ids[place] = ids[--*count];
  return id;
}

static uint64_t new_source(bool is_faulty) {
  expect(source_count < MAX_SOURCES, "the simulation has room for a source");
  sources[source_count] = (Source){.is_faulty = is_faulty, .added_at = made};
  return source_count++;
}

static bool has_fault(const Setup *setup) {
  for (int slot = 0; slot < SLOTS; slot++) {
    if (sources[setup->sources[slot]].is_faulty) return true;
  }
  return false;
}

static bool share_source(const Setup *a, const Setup *b) {
  for (int slot = 0; slot < SLOTS; slot++) {
    if (a->sources[slot] == b->sources[slot]) return true;
  }
  return false;
}

static void disturb(Machine *machine) {
  uint64_t *loaded = machine->loaded.sources;
  if (random_below(&rng, 5000) == 0) sources[loaded[MACHINE_SLOT]].is_faulty = true;
  if (random_below(&rng, 5000) == 0) sources[loaded[random_below(&rng, SHARED_SLOTS)]].is_faulty = true;
  if (random_below(&rng, 300) != 0) return;

  bool is_borrowed = random_below(&rng, 4) == 0;
  long slot = random_below(&rng, is_borrowed ? SHARED_SLOTS : REELS);
  if (!is_borrowed && machine->boards_left == 0 && random_below(&rng, 20) == 0) {
    sources[loaded[slot]].is_faulty = true;
    machine->ending_slot = slot;
    machine->boards_left = 1 + random_below(&rng, 4);
    return;
  }
  if (!is_borrowed) {
    loaded[slot] = new_source(random_below(&rng, 10) == 0);
    return;
  }

  Machine *lender = &machines[random_below(&rng, MACHINES)];
  if (lender == machine) return;
  loaded[slot] = lender->loaded.sources[slot];
  if (random_below(&rng, 2) == 0) lender->loaded.sources[slot] = new_source(false);
}

// Marks the boards that a defect should hold, one source at a time, and returns how many there are.
static size_t mark_suspects(long defect) {
  size_t count = 0;
  for (int slot = 0; slot < SLOTS; slot++) {
    uint64_t source = boards[defect].setup->sources[slot];
    for (long id = made - 1; id >= sources[source].added_at; id--) {
      Board *board = &boards[id];
      if (board->setup->sources[slot] != source) continue;
      if (board->is_found_good && id < defect) break;
      if (board->is_found_good || board->is_suspect) continue;
      board->is_suspect = true;
      count++;
    }
  }
  return count;
}

static void hold_boards(long defect, sampler_U64List hold) {
  expect(hold.size == mark_suspects(defect), "every suspect board is held");
  uint64_t machine = boards[defect].setup->sources[MACHINE_SLOT];
  for (size_t i = 0; i < hold.size; i++) {
    expect(hold.data[i] < (uint64_t)made && boards[hold.data[i]].is_suspect, "an unrelated board isn't held");
    expect(i == 0 || hold.data[i - 1] < hold.data[i], "a hold is in production order");

    Board *board = &boards[hold.data[i]];
    caught_by_reel += board->is_defective && !board->is_held && board->setup->sources[MACHINE_SLOT] != machine;
    board->is_suspect = false;
    board->is_held = true;
  }
}

static void report_good(long id) {
  expect(sampler_Sampler_report_good(&sampler, id).kind == sampler_NothingOrRefusal_ok, "a result is accepted");
  boards[id].has_result = true;
  boards[id].is_found_good = true;
}

static void report_defect(long id) {
  sampler_U64ListOrRefusal hold = sampler_Sampler_report_defect(&sampler, id);
  expect(hold.kind == sampler_U64ListOrRefusal_ok, "a defect is accepted");
  boards[id].has_result = true;
  boards[id].is_found_good = false;
  hold_boards(id, hold.ok);
  sampler_drop_U64List(&hold.ok);
  defects++;

  const Setup *origin = boards[id].setup;
  for (int slot = 0; slot < SLOTS; slot++) sources[origin->sources[slot]].is_faulty = false;
  for (Machine *machine = machines; machine < machines + MACHINES; machine++) {
    if (!machine->last_used || !share_source(machine->last_used, origin)) continue;
    machine->owed_checks = STREAK;
    tightened_by_reel += machine->last_used->sources[MACHINE_SLOT] != origin->sources[MACHINE_SLOT];
  }
}

static void report_any_later_result(void) {
  long id = take_any(later_test, &at_later_test);
  if (!boards[id].is_defective) {
    passed_and_good++;
    report_good(id);
    return;
  }

  if (boards[id].is_found_good) overruled++;
  else passed_but_defective++;
  report_defect(id);
}

// A board waits here until it's pushed out, which is typically hundreds of boards later.
static void send_to_later_test(long id) {
  later_test[at_later_test++] = id;
  if (at_later_test == LATER_TEST_CAPACITY) report_any_later_result();
}

static void send_to_bench(long id) {
  expect(on_bench < BENCH_CAPACITY, "the bench has room");
  bench[on_bench++] = id;
  boards[id].was_sent_to_bench = true;
  inspected++;
}

static bool has_same_reels(const Machine *machine) {
  return machine->last_used && memcmp(machine->last_used, &machine->loaded, sizeof(Setup)) == 0;
}

static bool needs_last_off_check(const Machine *machine) {
  const Board *last = &boards[machine->last_board];
  return machine->last_used && !last->was_sent_to_bench && !last->has_result;
}

static void fetch(const Machine *machine, long id) {
  expect(needs_last_off_check(machine) && id == machine->last_board, "only an unchecked last board is fetched");
  send_to_bench(id);
  fetched++;
  fetched_defective += boards[id].is_defective && !boards[id].is_held;

  // A board that was waiting for the later test goes to the bench instead.
  for (long place = 0; place < at_later_test; place++) {
    if (later_test[place] == id) later_test[place] = later_test[--at_later_test];
  }
}

static void note_reel_change(Machine *machine) {
  if (has_same_reels(machine)) return;
  expect(!needs_last_off_check(machine), "the last board off the old reels is checked first");
  expect(setup_count < MAX_SETUPS, "the simulation has room for a setup");
  setups[setup_count] = machine->loaded;
  machine->last_used = &setups[setup_count++];
  machine->owed_checks = STREAK;
}

static void report_board(Machine *machine) {
  const uint64_t *loaded = machine->loaded.sources;
  sampler_U64Slice reels = {loaded, REELS};
  sampler_InstructionOrRefusal answer = sampler_Sampler_report_board(&sampler, made, loaded[MACHINE_SLOT], reels);
  expect(answer.kind == sampler_InstructionOrRefusal_ok, "a new board is accepted");
  expect((answer.ok.kind == sampler_Instruction_pause) == (on_bench == BENCH_CAPACITY), "just a full bench pauses");
  if (answer.ok.kind == sampler_Instruction_pause) {
    pauses++;
    return;
  }
  if (answer.ok.kind == sampler_Instruction_fetch) {
    expect(!has_same_reels(machine), "only a reel change fetches in place of a new board");
    fetch(machine, answer.ok.fetch);
    return;
  }

  note_reel_change(machine);
  long id = machine->last_board = made++;
  boards[id] = (Board){.setup = machine->last_used, .is_defective = has_fault(machine->last_used)};
  if (answer.ok.kind == sampler_Instruction_inspect) {
    send_to_bench(id);
    machine->passed_in_a_row = 0;
    if (machine->owed_checks > 0) machine->owed_checks--;
  } else {
    expect(machine->owed_checks == 0, "a whole streak is inspected after a defect or a reel change");
    expect(++machine->passed_in_a_row < INTERVAL, "each interval has a sample");
    if (random_below(&rng, boards[id].is_defective ? 15 : 100) == 0) send_to_later_test(id);
  }

  if (machine->boards_left > 0 && --machine->boards_left == 0) {
    machine->loaded.sources[machine->ending_slot] = new_source(false);
  }
}

// Returns whether the machine is done, as opposed to waiting for room on the bench.
static bool report_stop(const Machine *machine) {
  sampler_StopInstruction answer = sampler_Sampler_report_stop(&sampler, machine->loaded.sources[MACHINE_SLOT]);
  expect((answer.kind == sampler_StopInstruction_nothing_to_fetch) == !needs_last_off_check(machine),
    "a stop asks for each last-off check that's needed");
  if (answer.kind == sampler_StopInstruction_pause) {
    expect(on_bench == BENCH_CAPACITY, "just a full bench pauses a stop");
    return false;
  }
  if (answer.kind == sampler_StopInstruction_fetch) {
    fetch(machine, answer.fetch);
    fetched_at_stop++;
  }
  return true;
}

static void report_any_result(void) {
  long id = take_any(bench, &on_bench);
  if (boards[id].is_defective && random_below(&rng, 10) > 0) {
    report_defect(id);
    return;
  }

  report_good(id);
  if (boards[id].is_defective) send_to_later_test(id);
}

int main(void) {
  sampler_Plan plan = {.required_streak = STREAK, .sample_interval = INTERVAL, .bench_capacity = BENCH_CAPACITY};
  sampler_SamplerOrBadPlan started = sampler_Sampler_new(&plan);
  expect(started.kind == sampler_SamplerOrBadPlan_ok, "the plan is accepted");
  sampler = started.ok;
  for (int m = 0; m < MACHINES; m++) {
    for (int slot = 0; slot < SLOTS; slot++) machines[m].loaded.sources[slot] = new_source(false);
  }

  while (made < BOARDS) {
    Machine *machine = &machines[random_below(&rng, MACHINES)];
    disturb(machine);
    report_board(machine);
    if (random_below(&rng, 2000) == 0) report_stop(machine);
    if (on_bench > 0 && random_below(&rng, 10) < 3) report_any_result();
  }

  // With no more boards to come, only the stops can find a fault that began since the last sample.
  for (Machine *machine = machines; machine < machines + MACHINES; machine++) {
    while (!report_stop(machine)) report_any_result();
  }

  while (on_bench > 0) report_any_result();
  while (at_later_test > 0) report_any_later_result();

  long held = 0;
  for (long id = 0; id < made; id++) {
    expect(boards[id].is_held || !boards[id].is_defective, "every defective board is held");
    held += boards[id].is_held;
  }
  expect(defects > 0 && pauses > 0, "the run has defects and pauses");
  expect(fetched - fetched_at_stop > 100 && fetched_at_stop > 100 && fetched_defective > 50,
    "both kinds of last-off check are common, and often find a defect");
  expect(caught_by_reel > 100 && tightened_by_reel > 100, "defects often follow a reel to another machine");
  expect(passed_but_defective > 100 && passed_and_good > 100 && overruled > 100, "each kind of late result is common");
  expect(inspected < made / 4, "most boards pass");
  expect(bytes_in_use() < 80000000, "the history takes no more memory than README.md says");

  printf("%ld boards: %ld inspected, %ld found defective, %ld held, %ld pauses.\n", made, inspected, defects, held, pauses);
  printf("Through a reel, %ld defective boards were caught and %ld machines tightened.\n", caught_by_reel, tightened_by_reel);
  printf("Of %ld last-off checks, %ld were at a stop, and %ld were of a defective board that wasn't yet held.\n",
    fetched, fetched_at_stop, fetched_defective);
  printf("The later test found %ld defects that had passed, and %ld that the bench had missed.\n", passed_but_defective, overruled);

  // A defect in the very first board holds much of the history, which would have hidden any escape.
  report_defect(0);
  sampler_drop_Sampler(&sampler);
}
