# Adaptive Inspection Sampler
This is a library for the C program that runs an electronics line. It picks which circuit boards to
inspect, names the ones to hold after a defect, and says which can ship. Your program reports
boards, results and shipments, and works the scanners and gates.

A machine starts with every board inspected. After `required_streak` good boards in a row it
*relaxes*, and only one in `sample_interval` is. A defect or a reel change returns it to full
inspection. The line pauses while `bench_capacity` boards are waiting for their results. When a
machine's reels change or it stops, its last board is fetched for a *last-off check*, if that board
went by unchecked.

## From a plan to a shipment
This program, [hosts/c/example.c](hosts/c/example.c), makes nine boards on one machine, inspects the
ones that it's told to, and ships those that are ready.
```c
#include <inttypes.h>
#include <stdio.h>
#include <stdlib.h>
#include "sampler.h"

// This stands in for the bench. It answers at once, and finds only board 9 defective.
static void inspect(sampler_Sampler *s, uint64_t board) {
  printf("inspect %" PRIu64 "\n", board);
  if (board != 9) {
    if (sampler_Sampler_report_good(s, board).kind != sampler_NothingOrRefusal_ok) exit(1);
    return;
  }

  sampler_U64ListOrRefusal hold = sampler_Sampler_report_defect(s, board);
  if (hold.kind != sampler_U64ListOrRefusal_ok) exit(1);
  for (size_t i = 0; i < hold.ok.size; i++) printf("hold %" PRIu64 "\n", hold.ok.data[i]);
  sampler_drop_U64List(&hold.ok);
}

int main(void) {
  sampler_Plan plan = {.required_streak = 2, .sample_interval = 5, .bench_capacity = 2};
  sampler_SamplerOrBadPlan made = sampler_Sampler_new(&plan);
  if (made.kind != sampler_SamplerOrBadPlan_ok) return 1;
  sampler_Sampler s = made.ok;

  // The bench never fills and the reels never change, so no board gets `pause` or `fetch`.
  uint64_t machine = 1, reels[] = {10, 20};
  for (uint64_t board = 1; board <= 9; board++) {
    sampler_InstructionOrRefusal answer =
      sampler_Sampler_report_board(&s, board, machine, (sampler_U64Slice){reels, 2});
    if (answer.kind != sampler_InstructionOrRefusal_ok) return 1;
    if (answer.ok.kind == sampler_Instruction_inspect) inspect(&s, board);
    else if (answer.ok.kind != sampler_Instruction_pass) return 1;
  }

  // The job is over, so its last board is checked too.
  sampler_StopInstruction stop = sampler_Sampler_report_stop(&s, machine);
  if (stop.kind == sampler_StopInstruction_fetch) inspect(&s, stop.fetch);

  sampler_U64List ready = sampler_Sampler_boards_with(&s, sampler_Standing_ready);
  printf("ship");
  for (size_t i = 0; i < ready.size; i++) {
    sampler_NothingOrShipmentRefusal answer = sampler_Sampler_report_shipped(&s, ready.data[i]);
    if (answer.kind == sampler_NothingOrShipmentRefusal_ok) printf(" %" PRIu64, ready.data[i]);
  }
  printf("\n");
  sampler_drop_U64List(&ready);
  sampler_drop_Sampler(&s);
}
```
Build the library and run the program from this folder:
```sh
stet release sampler.stet --lib c -o out
cc -O2 -iquote out hosts/c/example.c out/sampler_rt.c out/libsampler.a -pthread -o out/example
out/example
```
The machine relaxes after boards 1 and 2, and board 7 is its first sample. The defect on board 9
holds the boards since that good check, and the rest ship:
```text
inspect 1
inspect 2
inspect 7
inspect 9
hold 8
hold 9
ship 1 2 3 4 5 6 7
```
For a real line, start from a copy of [hosts/c/line.c](hosts/c/line.c), which builds the same way.
It also handles late results, a full bench, a reel change and the release of holds.

## The calls
`sampler.h` documents each call, and [NOTES.md](NOTES.md) has the finer rules. Each name below
begins with `sampler_Sampler_`. Boards, machines and reels have `uint64_t` ids of your choosing.

| Call | What it does |
|-|-|
| `new(&plan)` | It makes a sampler for one line and its bench. |
| `report_board(&s, board, machine, reels)` | It answers `pass`, `inspect`, `pause` or `fetch`. Report boards in production order, each with all the reels that it was made with. |
| `report_stop(&s, machine)` | It answers `nothing_to_fetch`, `pause` or `fetch`. Call it when a job or a shift ends. |
| `report_good(&s, board)` | It records a good result. Results may come in any order. |
| `report_defect(&s, board)` | It returns the boards to hold, and opens a hold on them that's known by this board's id. |
| `report_lost(&s, board)` | It writes off a [lost board](#lost-boards). |
| `holds_on(&s, board)` | It lists the open holds that the board is under. |
| `release_hold(&s, defective_board)` | It closes that hold, and returns the boards that this leaves under none. |
| `standing(&s, board)`, `boards_with(&s, standing)` | They give a board's [standing](#holds-and-shipping), and list the boards with a given standing. |
| `boards_in_doubt(&s)` | It lists the [boards that others may be waiting for](#boards-in-doubt). |
| `report_shipped(&s, board)` | It ships a ready board. Let the board go only once this is accepted. |
| `is_paused(&s)`, `is_relaxed(&s, machine)` | They say whether the bench is full, and whether a machine is relaxed. |

After `pause`, report the same board or stop again once a result is in. After `fetch`, take the
board that it names to the bench, even if you're holding it. If a new board got that answer, report
the new one again.

A plan, or any call that takes a board's id, can be refused, so look at the answer's `kind` first.
The reason is in its `failed`. Free each list with `sampler_drop_U64List`, and use a sampler from
one thread at a time.

## Holds and shipping
`pass` doesn't mean that a board can ship. Ship the ones that are `ready`. A board's standing is the
first of these that fits it now:

| Standing | The board |
|-|-|
| `defective` | was reported defective. |
| `lost` | was reported lost. |
| `recall` | has shipped, and is under a hold. |
| `shipped` | has shipped. It can still get a result, and defects still name it. |
| `held` | is under a hold. |
| `on_bench` | was inspected or fetched, and has no result. |
| `ready` | was found good, or is cleared by each of its sources. |
| `waiting` | is none of those. |

A board's *sources* are its machine and each of its reels. A source *clears* a board when a later
board from it was found good, and none from it made before that good one is in doubt.

A board is *under* each open hold that lists it, until it has a result. A held board that's found
defective opens a hold of its own, which has to be released too. A release isn't a good result: the
boards are judged as any others, and a later defect can hold them again.

## Boards in doubt
A board is *in doubt* when it hasn't shipped, has no result, and is held, is on the bench, or has a
source with no later board found good. That includes any that needs a last-off check. It isn't a
standing, and a board that only waits behind another isn't in doubt.

One board in doubt keeps all the later passed boards from its sources waiting, on any machine. **So
watch `boards_in_doubt`, and chase the oldest,** which is first. A running line's newest boards are
on that list until their next good check. If a board stays there, ask for its standing:

| Its standing | What to do |
|-|-|
| `on_bench` | Get its result. |
| `held` | Check it, or have its holds released. A release may leave it in doubt, and `waiting`. |
| `waiting`, and its machine's next check is still out | Get that result. |
| `waiting`, and its machine is idle | Call `report_stop`, and check the board that it fetches. If there's nothing to fetch, check this one. |
| `waiting`, and one of its reels has come off | Check it. That reel's last board was lost or defective, so no other check is coming. If several are left, a good result for the newest settles those before it. |

Report a check with `report_good` or `report_defect`, and a board that can't be found with
`report_lost`.

## Lost boards
You can report a board lost if it has no result and hasn't shipped. The loss is its result, and is
neither good nor a defect. The board never ships, any place that it had on the bench is freed, and
its machine's next board is inspected instead.

A board that was found good can't be reported lost. **It stays ready, so your program must not
report it shipped while it's missing.**

## When a recall can still happen
Once a board has shipped, it isn't named by a defect on any board that was then in doubt or not yet
made, unless a good result is overruled. **A defect on any other board can still recall it:**
- A customer returns a board that shipped.
- A later test overrules a good result. The boards that it cleared can then be named by other
  defects too.
- A lost board turns up defective.
- A passed board that was ready, or only waiting behind another, is checked and found defective.
  That can happen in ordinary running, since such a board can be held later. Say that machine 2's
  boards wait behind one of machine 1's on a shared reel. Machine 2 changes that reel, and its next
  boards ship. Machine 1's board is then defective, which holds the waiting ones. If one of those is
  defective too, it recalls the passed boards that machine 2 has shipped since.

## The limits of sampling
Sampling can't find a fault that begins and ends between two checks, such as a bad stretch that's
over before the reel's last board. A reel that's bad through to its last board is found by the
last-off check, and the defect holds the boards back to the last good check. That needs the next
board or a stop to be reported, and the bench to see the defect and not lose the board.

## Time and memory
A sampler remembers every board, so its memory grows until it's replaced. It saves nothing, and has
no clock or randomness. To recover from a restart, replay your log of reports and releases into a
new one.

With 100 reels on each machine, a board takes 3 to 11 µs, with its share of the results and its
shipment. The 11 µs is with a whole changeover, of 100 new reels, every 20 boards. A million boards
take 60 MB with no reel changes. That becomes 280 MB if one reel changes every 20 boards, and
1,500 MB if all 100 do.

A defect's time depends on the stretch that it has to trace. A million boards in, one on new reels
took under 1 ms. One that held 200,000 boards took half a second, and so did its release. A standing
or a shipment takes about 1 µs. The ready, held and in-doubt lists don't slow down as boards ship,
but the others read the whole history, which took 0.3 s for a million boards.

## What's proved
These hold for any sequence of reports.

**Sampling**
- A machine is relaxed exactly when `required_streak` of its boards in a row, in production order,
  have been found good, with no earlier result still out. Only the boards recorded since its last
  reel change count, and since the last report of a defect against it or one of its reels.
- A board passes only if its machine is relaxed and has the same reels as before. Such a machine
  passes exactly `sample_interval - 1` boards after each one that it was told to inspect, unless a
  loss cuts that short. So of any `sample_interval` boards in a row from a machine, at least one has
  been sent to the bench or has a result.
- No board is recorded with changed reels until its machine's previous board has been sent to the
  bench or has a result. With room on the bench, a reel change or a stop fetches the machine's last
  board exactly when that was passed, has no result and hasn't been fetched. Nothing else fetches,
  and a fetch changes no streak or count toward a sample.
- The bench is never sent more boards than it has room for. A new board is paused exactly when it's
  full, and a stop exactly when it's full and there's a board to fetch. A pause changes nothing, so
  a check that was due is still due.

**Defects and holds**
- A defect names exactly the recorded boards from each of its sources since that source's last good
  check before it, apart from those found good. The list runs to the newest board, even past later
  good checks, and includes the defective one and any that have shipped.
- A named board that has no result is held, or on recall, until it gets one or every hold on it has
  been released. No other board is held, and nothing changes a hold's list.

**Shipping**
- Each standing is exactly as the table above says, and a shipment is accepted exactly when the
  board is ready. No board is waiting while none is in doubt.
- Once a board is ready, it won't be named by a defect on any board that was then in doubt or not
  yet made, unless a good result is overruled.
- A loss is accepted exactly when the board has no result and hasn't shipped. A lost board never
  ships and clears no other, and nothing goes on waiting for its check, though the boards that it
  would have cleared still need a good one. A loss opens no hold, and a relaxed machine stays
  relaxed.
- A release or a shipment changes nothing that sampling or a defect's list depends on.

**Every call**
- Each list has exactly the boards described here, in production order, with no repeats.
- A refusal changes nothing and gives the true reason, and no call changes the plan.
- Every report, release, standing and list returns, and no call panics. Running out of memory still
  ends the process. Inside `sampler_TRY` your program carries on, but can lose the sampler.

The proofs are about the Stet source, and take the compiler and its standard library on trust. They
assume that your program keeps to the header's rules for handles and memory, and passes
`boards_with` one of the eight standings. They can't tell if a board that you report is out of order
or a result is wrong, and they set no limit on time or memory. The header lists each claim as proved
if it comes from `stet release`, but not from `stet build`, which doesn't run the prover.

## What's only tested
`stet test --scripts` runs these tests.
- Random shifts are compared with a slow model, to check that the claims mean what the rules do.
- C programs test the interface and both examples. They check that all memory is freed, and what
  happens when it runs out inside `sampler_TRY`.
- A simulation of a million boards, with shared reels, bad reel ends and late defects, checks that
  no defective board gets away, and that the sampler fits in 80 MB.
- Shifts of 1,400 boards on one machine check that no board from a bad reel end ships, even when
  checks are lost.
- Timings check that a defect isn't slowed by unrelated boards, nor a result by 200 other machines,
  nor a shipment by the boards that are held, waiting or shipped.
