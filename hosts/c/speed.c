// Checks that a long history doesn't slow the line down. It only compares one processor time with
// another, so it doesn't matter how fast the computer is.
#include <stdio.h>
#include <time.h>
#include "sampler.h"
#include "test_support.h"

enum { REELS = 100 };

typedef struct { uint64_t id, reels[REELS]; } Machine;
typedef struct { sampler_Sampler sampler; uint64_t next_board, next_reel; } Line;

static double seconds(void) { return (double)clock() / CLOCKS_PER_SEC; }

static Line start(void) {
  sampler_Plan plan = {.required_streak = 3, .sample_interval = 5, .bench_capacity = INT64_MAX};
  sampler_SamplerOrBadPlan made = sampler_Sampler_new(&plan);
  expect(made.kind == sampler_SamplerOrBadPlan_ok, "the plan is accepted");
  return (Line){.sampler = made.ok};
}

static void change_over(Line *line, Machine *machine) {
  for (int slot = 0; slot < REELS; slot++) machine->reels[slot] = line->next_reel++;
}

static sampler_Instruction report_board(Line *line, uint64_t id, const Machine *machine) {
  sampler_U64Slice reels = {machine->reels, REELS};
  sampler_InstructionOrRefusal answer = sampler_Sampler_report_board(&line->sampler, id, machine->id, reels);
  expect(answer.kind == sampler_InstructionOrRefusal_ok, "a new board is accepted");
  return answer.ok;
}

static void report_good(Line *line, uint64_t id) {
  expect(sampler_Sampler_report_good(&line->sampler, id).kind == sampler_NothingOrRefusal_ok, "a result is accepted");
}

// Makes at least this many boards, whose checks are all good, and stops after one that's checked.
static void make_good_boards(Line *line, const Machine *machine, long count) {
  for (bool was_checked = false; count > 0 || !was_checked; count--) {
    uint64_t id = line->next_board++;
    was_checked = report_board(line, id, machine).kind == sampler_Instruction_inspect;
    if (was_checked) report_good(line, id);
  }
}

// One of a new product's reels is bad, so its first boards are all defective.
static void test_bad_changeover(void) {
  Line line = start();
  Machine machine = {.id = 1};
  change_over(&line, &machine);

  double began = seconds();
  make_good_boards(&line, &machine, 200000);
  double history = seconds() - began;

  began = seconds();
  change_over(&line, &machine);
  for (size_t count = 1; count <= 50; count++) {
    uint64_t id = line.next_board++;
    expect(report_board(&line, id, &machine).kind == sampler_Instruction_inspect, "the new boards are inspected");
    sampler_U64ListOrRefusal hold = sampler_Sampler_report_defect(&line.sampler, id);
    expect(hold.kind == sampler_U64ListOrRefusal_ok && hold.ok.size == count, "just the new boards are held");
    sampler_drop_U64List(&hold.ok);
  }
  double defects = seconds() - began;

  printf("200,000 good boards took %.3f s, and then 50 defective ones took %.3f s.\n", history, defects);
  expect(defects < history, "a few defects take less time than the whole history before them");
  sampler_drop_Sampler(&line.sampler);
}

enum { MACHINES = 3, PRODUCTS = 12, STEPS = 1000, STEPS_BETWEEN_BREAKS = 200 };

// A shift's boards are numbered from here, apart from all the others.
static const uint64_t FIRST_SHIFT_BOARD = UINT64_C(1) << 40;

typedef struct {
  Line line;
  uint64_t random;
  Machine machines[MACHINES];
  // The sets of reels on the shelf. One may be new, used before, or feeding another machine too.
  Machine products[PRODUCTS];
  long made;
  uint64_t digest_of_answers;
} Shift;

static void note_answer(Shift *shift, uint64_t answer) {
  shift->digest_of_answers = (shift->digest_of_answers + answer + 1) * UINT64_C(0x100000001b3);
}

static void load_any_product(Shift *shift, Machine *machine) {
  uint64_t id = machine->id;
  *machine = shift->products[random_below(&shift->random, PRODUCTS)];
  machine->id = id;
}

// Picks one of the last few boards, or as often any from the whole shift.
static uint64_t any_board(Shift *shift) {
  bool is_recent = shift->made > 5 && random_below(&shift->random, 2) == 0;
  return FIRST_SHIFT_BOARD + shift->made - random_below(&shift->random, is_recent ? 5 : shift->made + 1);
}

static void take_any_step(Shift *shift) {
  Machine *machine = &shift->machines[random_below(&shift->random, MACHINES)];
  long kind = random_below(&shift->random, 100);
  if (kind < 3) {
    load_any_product(shift, machine);
  } else if (kind < 6) {
    machine->reels[random_below(&shift->random, REELS)] = shift->line.next_reel++;
  } else if (kind < 14) {
    sampler_U64ListOrRefusal hold = sampler_Sampler_report_defect(&shift->line.sampler, any_board(shift));
    note_answer(shift, hold.kind);
    if (hold.kind != sampler_U64ListOrRefusal_ok) return;
    for (size_t i = 0; i < hold.ok.size; i++) note_answer(shift, hold.ok.data[i]);
    sampler_drop_U64List(&hold.ok);
  } else if (kind < 60) {
    note_answer(shift, sampler_Sampler_report_good(&shift->line.sampler, any_board(shift)).kind);
  } else {
    sampler_Instruction instruction = report_board(&shift->line, FIRST_SHIFT_BOARD + shift->made, machine);
    note_answer(shift, instruction.kind);
    if (instruction.kind == sampler_Instruction_fetch) note_answer(shift, instruction.fetch);
    else shift->made++;
  }
}

typedef struct { uint64_t digest_of_answers; double seconds; } Outcome;

// Runs a random shift among stretches of boards that have no bearing on it. Each of its machines
// makes one beforehand with other reels, and another machine makes one during each break. Only the
// shift's own calls are timed.
static Outcome run_shift(uint64_t seed, long stretch) {
  Shift shift = {.line = start(), .random = seed * UINT64_C(0x9e3779b97f4a7c15)};
  for (int i = 0; i < PRODUCTS; i++) change_over(&shift.line, &shift.products[i]);
  for (int i = 0; i < MACHINES; i++) {
    shift.machines[i].id = i;
    change_over(&shift.line, &shift.machines[i]);
    make_good_boards(&shift.line, &shift.machines[i], stretch);
    load_any_product(&shift, &shift.machines[i]);
  }

  Machine other = {.id = MACHINES};
  change_over(&shift.line, &other);
  double total = 0;
  for (int done = 0; done < STEPS; done += STEPS_BETWEEN_BREAKS) {
    make_good_boards(&shift.line, &other, stretch);
    double began = seconds();
    for (int step = 0; step < STEPS_BETWEEN_BREAKS; step++) take_any_step(&shift);
    total += seconds() - began;
  }

  sampler_drop_Sampler(&shift.line.sampler);
  return (Outcome){shift.digest_of_answers, total};
}

// The work is the same each time, but a busy computer can make one run take three times as long.
static Outcome fastest_of_three(uint64_t seed, long stretch) {
  Outcome fastest = run_shift(seed, stretch);
  for (int run = 1; run < 3; run++) {
    Outcome outcome = run_shift(seed, stretch);
    if (outcome.seconds < fastest.seconds) fastest = outcome;
  }
  return fastest;
}

static void test_unrelated_boards_make_no_difference(uint64_t seed) {
  Outcome alone = run_shift(seed, 0);
  Outcome some = fastest_of_three(seed, 2500), many = fastest_of_three(seed, 16 * 2500);
  printf("A shift took %.3f s, and %.3f s among 16 times as many other boards.\n", some.seconds, many.seconds);
  expect(some.digest_of_answers == alone.digest_of_answers && many.digest_of_answers == alone.digest_of_answers,
    "unrelated boards change no answer");
  expect(many.seconds < 4 * some.seconds, "a shift's time doesn't grow with the number of unrelated boards");
}

// A line that ships as it goes. It runs one machine at a time, with two reels, so that a million
// boards don't take long, and any cost of the history stands out.
typedef struct {
  Line line;
  uint64_t machine, reels[2];
  long shipped;
  // Whether it also asks for the boards in doubt after each result.
  bool watches_doubts;
} Packing;

static void ship(Line *line, uint64_t id) {
  sampler_StandingOrRefusal standing = sampler_Sampler_standing(&line->sampler, id);
  expect(standing.kind == sampler_StandingOrRefusal_ok && standing.ok == sampler_Standing_ready, "the board is ready");
  expect(sampler_Sampler_report_shipped(&line->sampler, id).kind == sampler_NothingOrShipmentRefusal_ok, "it ships");
}

static void ship_ready_boards(Packing *packing) {
  sampler_Sampler *sampler = &packing->line.sampler;
  sampler_U64List held = sampler_Sampler_boards_with(sampler, sampler_Standing_held);
  expect(held.size == 0, "no board is left held");
  sampler_drop_U64List(&held);

  if (packing->watches_doubts) {
    sampler_U64List doubts = sampler_Sampler_boards_in_doubt(sampler);
    expect(doubts.size <= 5, "only the boards since the last good check are in doubt");
    sampler_drop_U64List(&doubts);
  }

  sampler_U64List ready = sampler_Sampler_boards_with(sampler, sampler_Standing_ready);
  for (size_t i = 0; i < ready.size; i++) ship(&packing->line, ready.data[i]);
  packing->shipped += ready.size;
  sampler_drop_U64List(&ready);
}

// Makes boards until one is to be inspected, and returns that one.
static uint64_t make_next_sample(Packing *packing) {
  for (;;) {
    uint64_t id = packing->line.next_board++;
    sampler_U64Slice reels = {packing->reels, 2};
    sampler_InstructionOrRefusal answer = sampler_Sampler_report_board(&packing->line.sampler, id, packing->machine, reels);
    expect(answer.kind == sampler_InstructionOrRefusal_ok, "a new board is accepted");
    if (answer.ok.kind == sampler_Instruction_inspect) return id;
  }
}

// Makes boards until this many more have shipped. Each result comes back with the next sample on the
// bench, as on a running line, so there are always boards in doubt.
static void ship_more(Packing *packing, long count) {
  uint64_t sample = make_next_sample(packing);
  for (long goal = packing->shipped + count; packing->shipped < goal;) {
    uint64_t next = make_next_sample(packing);
    report_good(&packing->line, sample);
    ship_ready_boards(packing);
    sample = next;
  }

  report_good(&packing->line, sample);
  ship_ready_boards(packing);
}

static void report_defect(Line *line, uint64_t id) {
  sampler_U64ListOrRefusal hold = sampler_Sampler_report_defect(&line->sampler, id);
  expect(hold.kind == sampler_U64ListOrRefusal_ok, "a defect is accepted");
  sampler_drop_U64List(&hold.ok);
}

static void report_lost(Line *line, uint64_t id) {
  expect(sampler_Sampler_report_lost(&line->sampler, id).kind == sampler_NothingOrLossRefusal_ok, "a loss is accepted");
}

static void release_hold(Line *line, uint64_t id) {
  sampler_U64ListOrReleaseRefusal freed = sampler_Sampler_release_hold(&line->sampler, id);
  expect(freed.kind == sampler_U64ListOrReleaseRefusal_ok, "a hold is released");
  sampler_drop_U64List(&freed.ok);
}

// Runs a reel that leaves behind all that never ships or closes. A customer returns one of its
// boards, and that recall stays open. It then ends in a defect, whose hold is released unchecked,
// so that its last boards never become ready. Those would keep later ones from their sources
// waiting, so the line moves on to a new machine and reels.
static void run_troubled_reel(Packing *packing) {
  Line *line = &packing->line;
  ship_more(packing, 200);
  report_defect(line, line->next_board - 20);
  ship_more(packing, 40);

  uint64_t defect = make_next_sample(packing);
  report_defect(line, defect);
  release_hold(line, defect);
  packing->machine++;
  for (int slot = 0; slot < 2; slot++) packing->reels[slot] = line->next_reel++;
}

static size_t count_boards_with(Packing *packing, sampler_Standing standing) {
  sampler_U64List boards = sampler_Sampler_boards_with(&packing->line.sampler, standing);
  size_t count = boards.size;
  sampler_drop_U64List(&boards);
  return count;
}

// Troubled reels follow one another until this many boards have shipped.
static Packing packing_after_troubled_reels(long shipped) {
  Packing packing = {.line = start(), .reels = {0, 1}};
  packing.line.next_reel = 2;
  while (packing.shipped < shipped) run_troubled_reel(&packing);
  expect(count_boards_with(&packing, sampler_Standing_waiting) > (size_t)shipped / 100, "many boards wait for ever");
  expect(count_boards_with(&packing, sampler_Standing_recall) > (size_t)shipped / 100, "many boards are on recall");
  return packing;
}

// Each reel's last board is lost at the bench, so the ones just before it never become ready. Nor
// does any that passes after those, and only the samples ship.
static Packing packing_after_losses(long shipped) {
  Packing packing = {.line = start(), .reels = {0, 1}};
  packing.line.next_reel = 2;
  while (packing.shipped < shipped) {
    ship_more(&packing, 200);
    report_lost(&packing.line, make_next_sample(&packing));
    packing.reels[1] = packing.line.next_reel++;
  }
  expect(count_boards_with(&packing, sampler_Standing_waiting) > (size_t)shipped / 100, "many boards wait for ever");
  return packing;
}

// The same boards are lost, but an operator chases those in doubt, and finds half of them.
static Packing packing_after_chased_losses(long shipped) {
  Packing packing = {.line = start(), .reels = {0, 1}, .watches_doubts = true};
  packing.line.next_reel = 2;
  while (packing.shipped < shipped) {
    report_lost(&packing.line, make_next_sample(&packing));
    packing.reels[1] = packing.line.next_reel++;

    sampler_U64List doubts = sampler_Sampler_boards_in_doubt(&packing.line.sampler);
    for (size_t i = 0; i < doubts.size; i++) {
      if (i % 2 == 0) report_good(&packing.line, doubts.data[i]);
      else report_lost(&packing.line, doubts.data[i]);
    }
    sampler_drop_U64List(&doubts);
    ship_more(&packing, 200);
  }
  return packing;
}

// The two lines take turns, so that a busy computer slows both, and each is timed by its best turn.
static void test_shipped_boards_make_no_difference(Packing (*after_shipping)(long)) {
  Packing lines[] = {after_shipping(1000), after_shipping(1000000)};
  double fastest[2];
  for (int turn = 0; turn < 10; turn++) {
    for (int i = 0; i < 2; i++) {
      double began = seconds();
      ship_more(&lines[i], 500);
      double taken = seconds() - began;
      if (turn == 0 || taken < fastest[i]) fastest[i] = taken;
    }
  }

  printf("Shipping 500 boards took %.2f ms after a thousand, and %.2f ms after a million.\n",
    fastest[0] * 1000, fastest[1] * 1000);
  expect(fastest[1] < 3 * fastest[0], "the packing station's calls don't slow down as boards ship");
  for (int i = 0; i < 2; i++) sampler_drop_Sampler(&lines[i].line.sampler);
}

// Asks for the standings of the line's first boards, and ships them. Returns the time for each.
static double ship_first_boards(Line *line, long count) {
  double began = seconds();
  for (long id = 0; id < count; id++) ship(line, id);
  return (seconds() - began) / count;
}

// Makes at least this many boards that are ready. Returns the time for each.
static double make_ready_boards(Line *line, const Machine *machine, long count) {
  double began = seconds();
  make_good_boards(line, machine, count);
  return (seconds() - began) / count;
}

// Makes about this many boards, and holds those that passed by a late defect on the first.
static void hold_new_boards(Line *line, const Machine *machine, long count) {
  uint64_t first = line->next_board;
  make_good_boards(line, machine, count);
  report_defect(line, first);
}

// Machine 1 makes boards that are ready. They ship while later ones are held.
static void test_large_hold(uint64_t held_machine, long held, long shipped) {
  Line line = start();
  Machine machines[] = {{.id = 1}, {.id = 2}};
  for (int i = 0; i < 2; i++) change_over(&line, &machines[i]);
  double making = make_ready_boards(&line, &machines[0], shipped);
  hold_new_boards(&line, &machines[held_machine - 1], held * 5 / 4);
  double shipping = ship_first_boards(&line, shipped);

  printf("A board took %.1f us to make, and %.1f us to ship with %ld held.\n", making * 1e6, shipping * 1e6, held);
  expect(shipping < 3 * making, "a large hold doesn't stall shipping");
  sampler_drop_Sampler(&line.sampler);
}

// Makes boards that pile up on the bench or, if their checks are good, behind any that's in doubt.
// Reels are changed every so often.
static void pile_up_boards(Line *line, Machine *machine, uint64_t *random) {
  enum { FOUND_GOOD, LOST, LEFT_ON_BENCH, FATES } fate = random_below(random, FATES);
  long boards_per_change = 10L << random_below(random, 10);
  for (int made = 0; made < 4000; made++) {
    if (random_below(random, boards_per_change) == 0) machine->reels[random_below(random, REELS)] = line->next_reel++;
    sampler_Instruction instruction = report_board(line, line->next_board, machine);
    uint64_t id = instruction.kind == sampler_Instruction_fetch ? instruction.fetch : line->next_board++;
    if (instruction.kind == sampler_Instruction_pass) continue;
    if (fate == FOUND_GOOD) report_good(line, id);
    if (fate == LOST) report_lost(line, id);
  }
}

// Boards that are held, released, on the bench or waiting pile up after some ready ones, on their
// machine or on others that share any number of its reels.
static void test_later_boards_dont_slow_shipping(uint64_t seed) {
  uint64_t random = seed * UINT64_C(0x9e3779b97f4a7c15);
  Line line = start();
  Machine machines[MACHINES];
  for (int i = 0; i < MACHINES; i++) {
    machines[i].id = i;
    change_over(&line, &machines[i]);
    for (long slot = REELS >> random_below(&random, 10); slot-- > 0;) machines[i].reels[slot] = machines[0].reels[slot];
  }

  double making = make_ready_boards(&line, &machines[0], 1000);
  for (int pile = 0; pile < 4; pile++) {
    Machine *machine = &machines[random_below(&random, MACHINES)];
    uint64_t first = line.next_board;
    pile_up_boards(&line, machine, &random);
    long trouble = random_below(&random, 3);
    if (trouble >= 1) report_defect(&line, first);
    if (trouble == 2) release_hold(&line, first);
  }

  double shipping = ship_first_boards(&line, 1000);
  printf("A board took %.1f us to make, and %.1f us to ship with others piled up.\n", making * 1e6, shipping * 1e6);
  expect(shipping < 3 * making, "a shipment's time doesn't depend on how many other boards haven't shipped");
  sampler_drop_Sampler(&line.sampler);
}

// Machines that share no reel take turns to make 50,000 boards, whose checks are good.
static double time_taking_turns(int count) {
  Line line = start();
  Machine machines[count];
  for (int i = 0; i < count; i++) {
    machines[i].id = i;
    change_over(&line, &machines[i]);
  }

  double began = seconds();
  for (uint64_t id = 0; id < 50000; id++) {
    if (report_board(&line, id, &machines[id % count]).kind == sampler_Instruction_inspect) report_good(&line, id);
  }
  double taken = seconds() - began;
  sampler_drop_Sampler(&line.sampler);
  return taken;
}

static void test_other_machines_dont_slow_results(void) {
  double one = time_taking_turns(1), many = time_taking_turns(200);
  printf("50,000 boards took %.3f s on one machine, and %.3f s on 200.\n", one, many);
  expect(many < 6 * one, "a result's time barely depends on other machines' boards");
}

int main(void) {
  for (uint64_t seed = 1; seed <= 20; seed++) test_later_boards_dont_slow_shipping(seed);
  test_large_hold(1, 3000, 3000);
  test_large_hold(2, 200000, 1000);
  for (uint64_t seed = 1; seed <= 5; seed++) test_unrelated_boards_make_no_difference(seed);
  test_bad_changeover();
  test_other_machines_dont_slow_results();
  test_shipped_boards_make_no_difference(packing_after_troubled_reels);
  test_shipped_boards_make_no_difference(packing_after_losses);
  test_shipped_boards_make_no_difference(packing_after_chased_losses);
}
