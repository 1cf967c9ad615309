# Adaptive Inspection Sampler
A library for a C line program. It picks which circuit boards to inspect, and names the ones to hold
after a defect. It keeps those holds until they're released, and says which boards can ship. Your
program reports boards, results and shipments, and keeps the scanners and gates.

A machine starts with every board inspected. After `required_streak` good boards in a row, only one
in `sample_interval` is. A defect or a reel change returns it to full inspection. While
`bench_capacity` boards are waiting for their results, the line pauses.

When a machine's reels change or it stops, its last board is fetched to the bench, if that passed
and has no result yet. This *last-off check* is on top of the samples.

## From a plan to a shipment
This program, [hosts/c/example.c](hosts/c/example.c), makes nine boards on one machine, inspects the
ones that it's told to, and ships those that are ready.
```c
#include <inttypes.h>
#include <stdio.h>
#include <stdlib.h>
#include "sampler.h"

// This stands in for the bench. It answers at once, and finds only board 9 defective.
static void inspect(sampler_Sampler *s, uint64_t board) {
  printf("inspect %" PRIu64 "\n", board);
  if (board != 9) {
    if (sampler_Sampler_report_good(s, board).kind != sampler_NothingOrRefusal_ok) exit(1);
    return;
  }

  sampler_U64ListOrRefusal hold = sampler_Sampler_report_defect(s, board);
  if (hold.kind != sampler_U64ListOrRefusal_ok) exit(1);
  for (size_t i = 0; i < hold.ok.size; i++) printf("hold %" PRIu64 "\n", hold.ok.data[i]);
  sampler_drop_U64List(&hold.ok);
}

int main(void) {
  sampler_Plan plan = {.required_streak = 2, .sample_interval = 5, .bench_capacity = 2};
  sampler_SamplerOrBadPlan made = sampler_Sampler_new(&plan);
  if (made.kind != sampler_SamplerOrBadPlan_ok) return 1;
  sampler_Sampler s = made.ok;

  // The bench never fills and the reels never change, so no board gets `pause` or `fetch`.
  uint64_t machine = 1, reels[] = {10, 20};
  for (uint64_t board = 1; board <= 9; board++) {
    sampler_InstructionOrRefusal answer =
      sampler_Sampler_report_board(&s, board, machine, (sampler_U64Slice){reels, 2});
    if (answer.kind != sampler_InstructionOrRefusal_ok) return 1;
    if (answer.ok.kind == sampler_Instruction_inspect) inspect(&s, board);
    else if (answer.ok.kind != sampler_Instruction_pass) return 1;
  }

  // The job is over, so its last board is checked too.
  sampler_StopInstruction stop = sampler_Sampler_report_stop(&s, machine);
  if (stop.kind == sampler_StopInstruction_fetch) inspect(&s, stop.fetch);

  sampler_U64List ready = sampler_Sampler_boards_with(&s, sampler_Standing_ready);
  printf("ship");
  for (size_t i = 0; i < ready.size; i++) {
    sampler_NothingOrShipmentRefusal answer = sampler_Sampler_report_shipped(&s, ready.data[i]);
    if (answer.kind == sampler_NothingOrShipmentRefusal_ok) printf(" %" PRIu64, ready.data[i]);
  }
  printf("\n");
  sampler_drop_U64List(&ready);
  sampler_drop_Sampler(&s);
}
```
Build the library and run the program from this folder:
```sh
stet release sampler.stet --lib c -o out
cc -O2 -iquote out hosts/c/example.c out/sampler_rt.c out/libsampler.a -pthread -o out/example
out/example
```
The machine relaxes after boards 1 and 2, and board 7 is its first sample. The defect on board 9 holds
the boards since that good check, and the rest ship:
```text
inspect 1
inspect 2
inspect 7
inspect 9
hold 8
hold 9
ship 1 2 3 4 5 6 7
```
For a real line, start from a copy of [hosts/c/line.c](hosts/c/line.c), which builds the same way. It
also handles late results, a full bench, a reel change and the release of holds.

## The calls
Include `sampler.h`, which documents each call. Boards, machines and reels have `uint64_t` ids of
your choosing.

| Call | What it returns |
|-|-|
| `sampler_Sampler_new(&plan)` | A sampler for one line and its bench. Free it with `sampler_drop_Sampler`. |
| `sampler_Sampler_report_board(&s, board, machine, reels)` | `pass`, `inspect`, `pause` or `fetch`. Report boards in production order, each with all the reels on its machine. After `pause`, report the same board again once a result is in, with the reels that it was made with. After `fetch`, take the earlier board that it names to the bench, and report the new one again. |
| `sampler_Sampler_report_stop(&s, machine)` | `nothing_to_fetch`, `pause` or `fetch`. Call it when a job or a shift ends. After `pause`, call it again once a result is in. After `fetch`, take the board that it names to the bench. |
| `sampler_Sampler_report_good(&s, board)` | Nothing. Results may come in any order. |
| `sampler_Sampler_report_defect(&s, board)` | The boards to hold. It opens a hold on them, which is known by this board's id. |
| `sampler_Sampler_report_lost(&s, board)` | Nothing. Call it when a board that has no result and hasn't shipped goes missing. See [Lost boards](#lost-boards). |
| `sampler_Sampler_holds_on(&s, board)` | The open holds that the board is under, in their defective boards' production order. |
| `sampler_Sampler_release_hold(&s, defective_board)` | The boards that were under that hold and are now under none. It's refused with `no_open_hold` if there's none to release. |
| `sampler_Sampler_standing(&s, board)` | The board's standing, from the table below. |
| `sampler_Sampler_boards_with(&s, standing)` | The boards that have a standing, such as `sampler_Standing_ready`. |
| `sampler_Sampler_boards_in_doubt(&s)` | The boards that others may be waiting for. See [Boards in doubt](#boards-in-doubt). |
| `sampler_Sampler_report_shipped(&s, board)` | Nothing. It's refused with `already_shipped` if the board was, and otherwise with `not_ready` unless it's ready. Let a board go only once this is accepted. |
| `sampler_Sampler_is_paused(&s)` | Whether the bench is full. |
| `sampler_Sampler_is_relaxed(&s, machine)` | Whether that machine is being sampled lightly. |

A plan, or any call that takes a board's id, can be refused, so look at the answer's `kind` first. A
loss, a release and a shipment each have their own type of refusal, as in
`sampler_LossRefusal_not_on_bench`, `sampler_ReleaseRefusal_no_open_hold` and
`sampler_ShipmentRefusal_not_ready`. An instruction has a `kind` of its own, and a fetch has its
board in `fetch`, as in `answer.ok.kind` and `answer.ok.fetch`. That board may be one that you're
holding. Lists are in production order, and you free each with `sampler_drop_U64List`. Use a sampler
from one thread at a time. [NOTES.md](NOTES.md) has the finer rules.

## Holds and shipping
`pass` doesn't mean that a board can ship. Ship the ones that are `ready`. A board's standing is the
first of these that fits it now:

| Standing | The board |
|-|-|
| `defective` | was reported defective. |
| `lost` | was reported lost. |
| `recall` | has shipped, and is under a hold. |
| `shipped` | has shipped. It can still get a result, and defects still name it. |
| `held` | is under a hold. |
| `on_bench` | was inspected or fetched, and has no result. |
| `ready` | was found good, or is cleared by its machine and each of its reels. |
| `waiting` | is none of those. |

A machine or a reel *clears* a board when a later board from it was found good, and none from it
made before that good one is [in doubt](#boards-in-doubt).

A board is *under* each open hold that lists it, until it has a result. A held board that's found
defective opens a hold of its own, which has to be released too. A release isn't a good result: the
boards are judged as any others, and a later defect can hold them again. If their reel has run out
with no good check after them, they stay in doubt, and keep later boards waiting.

## Boards in doubt
A board is *in doubt* when it hasn't shipped, has no result, and is held, is on the bench, or has a
machine or a reel with no later board found good. That includes any that needs a last-off check. It
isn't a standing, and a board that only waits behind another isn't in doubt.

One board in doubt keeps all the later passed boards from its machine and reels waiting, on any
machine. **So watch `boards_in_doubt`, and chase the oldest,** which is first. No board is waiting
while the list is empty. A running line's newest boards are on it until their next good check. If a
board stays there, ask for its standing:

| Its standing | What to do |
|-|-|
| `on_bench` | Get its result. |
| `held` | Check it, or have its holds released. A release may leave it in doubt, and `waiting`. |
| `waiting`, and its machine's next check is still out | Get that result. |
| `waiting`, and its machine is idle | Call `report_stop`, and check the board that it fetches. If there's nothing to fetch, check this one. |
| `waiting`, and one of its reels has come off | Check it. That reel's last board was lost or defective, so no other check is coming. If several are left, a good result for the newest settles those before it. |

Report a check with `report_good` or `report_defect`, and a board that can't be found with
`report_lost`.

## When a recall can still happen
Once a board has shipped, it isn't named by a defect on any board that was then in doubt or not yet
made, unless a good result is overruled. **A defect on any other board can still recall it:**
- A customer returns a board that shipped.
- A later test overrules a good result. The boards that it cleared can then be named by other
  defects too.
- A lost board turns up defective.
- A passed board that was ready, or only waiting behind another, is checked and found defective.
  That can happen in ordinary running, since such a board can be held later. Say that machine 2's
  boards wait behind one of machine 1's on a shared reel. Machine 2 changes that reel, and its next
  boards ship. Machine 1's board is then defective, which holds the waiting ones. If one of those is
  defective too, it recalls the passed boards that machine 2 has shipped since.

## Lost boards
If a board is dropped or mislaid, at the bench or anywhere else, report it lost:
```c
sampler_NothingOrLossRefusal answer = sampler_Sampler_report_lost(&s, board);
if (answer.kind != sampler_NothingOrLossRefusal_ok) refused(answer.failed);
```
That's for any board that has no result and hasn't shipped. It's refused with `unknown_board`, else
with `already_checked` if the board has a result, and else with `not_on_bench` if it has shipped.

A board that was found good can't be reported lost. **It stays ready, so your program must not report
it shipped while it's missing.**

A loss is the board's result, and is neither good nor a defect:
- Its place on the bench is freed if it had one, it's under no hold, and it keeps no other board
  waiting. It never ships and clears no other board, and defects still name it.
- No hold is opened, and a relaxed machine stays relaxed. At full inspection, the count of good
  boards in a row starts again after the lost one.
- The next board recorded from its machine is inspected in its place, and the count toward the next
  sample starts again from that one.
- Nothing is fetched in its place. So if it was the last off a reel, the boards that it would have
  cleared stay in doubt until they're checked, or a later board from that reel is found good.
- If it turns up, a good result is refused with `already_checked`. A defect is accepted, and the
  board is then defective like any other. That defect can name boards that shipped in the meantime.

## Time and memory
A sampler remembers every board, since a defect can be reported for any of them, and saves nothing.
It has no clock and no randomness, so to recover from a restart, replay your log of reports and
releases into a new one.

With 100 reels on each machine, a board takes 3 to 7 µs in all, with its share of the results and its
shipment. A million boards take 60 MB, plus about 4.5 KB for each change of one reel. That's under
80 MB with a change every 300 boards, and 280 MB with one every 20. If all 100 reels are new at each
change, those become 150 MB and 1,500 MB.

A defect's time depends on the stretch that it has to trace, and not on the rest of the history. A
million boards in, one on new reels took under 1 ms. One on the oldest boards held 200,000 of them,
and took half a second. An open hold keeps about a bit for each board in the stretch that it covers.

Releasing those 200,000 took about as long. A good result or a loss for a held board takes about
15 µs if it's the oldest, and less otherwise.

A standing or a shipment takes about 1 µs, however many boards are held, in doubt or shipped. The
ready, held and in-doubt lists stay about as quick as boards ship. The other six lists read the
whole history, which took 0.3 s with a million boards and none shipped.

## What's proved
For any sequence of reports:
- A sampler keeps the plan that it was made with.
- A board passes only if its machine is relaxed and has the same reels as before.
- A machine is relaxed, and `is_relaxed` says so, exactly when `required_streak` of its boards in a
  row have been found good, with no earlier result still out. Boards count in production order. Only
  those recorded since its last reel change count, and since the last report of a defect against it
  or one of its reels.
- A machine never has `sample_interval` boards in a row pass without one being sent to the bench or
  getting a result. Nor does a relaxed machine inspect too many: with the same reels, it passes
  exactly `sample_interval - 1` boards after each one that it was told to inspect. A fetch doesn't
  change that count. A loss cuts it short, since the next board recorded from that machine is
  inspected.
- No board is recorded with changed reels until its machine's previous board has been sent to the
  bench or has a result.
- With room on the bench, a reel change or a stop fetches a board exactly when that's the machine's
  last, was passed, has no result and hasn't been fetched. Nothing else fetches, so no board is
  fetched twice. A fetch puts that board on the bench, records no new one, and neither tightens nor
  relaxes any machine.
- A defect names exactly the boards from its machine or one of its reels that were made since that
  source's last good check before it, apart from those found good. The list runs to the newest
  board, even past later good checks, and includes the defective one and any that have shipped. A
  board that got `pause` or `fetch` isn't in it unless it has since been recorded. The list is in
  production order, and names no board twice.
- No more boards are sent to the bench than it has room for, fetched ones included. A new board is
  paused exactly when it's full, and a stop exactly when it's full and there's a board to fetch.
  Held boards that you take there yourself aren't counted.
- A board's standing, and each list of boards by standing, is exactly as the table above says. A
  shipment is accepted exactly when the board is ready, and ships no other.
- `boards_in_doubt` has exactly the boards in doubt, in production order, and no board is waiting
  while it's empty.
- A loss is accepted exactly when the board has no result and hasn't shipped.
- A lost board never ships, wasn't shipped before, and clears no other board. A loss changes no
  other board's result, opens no hold and fetches nothing, and a relaxed machine stays relaxed.
- Once a board is lost, any place that it had on the bench is free, and no other board's standing or
  machine's streak waits for its check. The boards that it would have cleared still need another
  good check.
- Once a board is ready, it won't be named by a defect on any board that was then in doubt or not
  yet made, unless a good result is overruled.
- A defect opens a hold on just the boards in its list that have no result. Only its release closes
  it, and nothing changes its list. So a board that was named is held, or on recall, until it has a
  result or every hold on it has been released.
- `holds_on` gives exactly the holds that a board is under, and a release exactly the boards that it
  leaves under none. Those lists and the ones by standing are in production order, with no repeats.
- A release or a shipment changes nothing that an instruction, a defect's list, `is_paused` or
  `is_relaxed` depends on, nor whether a board or a result is refused, except that a shipped board
  can't be reported lost.
- A release is refused just when the id has no open hold, and `holds_on` or `standing` just when the
  board is unknown. Those refusals and a shipment's give the true reason, an unknown board first.
- A pause, a stop with nothing to fetch or a refusal changes nothing, so a last-off check that meets
  a full bench is still due afterward.
- A board or a result is only refused for a repeated board, an unknown board, a repeated result or a
  loss of a board that has shipped. (A defect after a good result or a loss is accepted.) The
  refusal says which of those it was. A plan is refused just when a number is less than 1, and the
  refusal names one.
- Every report, release, standing and list returns, and no call panics. Running out of memory still
  ends the process. Inside `sampler_TRY` your program carries on, but can lose the sampler.

The proofs are about the Stet source, and take the compiler and its standard library on trust. They
assume that your program keeps to the header's rules for handles and memory, and passes
`boards_with` one of the eight standings. They're about what you report, so they can't tell if a
board is out of order or a result is wrong, and they set no limit on time or memory. No rule is left
to a check at run time.

The header from `stet release` lists each claim as proved. One from `stet build` lists them all as
not proved, since that command doesn't run the prover.

## What's only tested
- That the claims mean what the rules do. Every instruction, hold, release, standing, list, refusal
  and `is_relaxed` is compared with a slow model on random shifts.
- The C interface and the example, including running out of memory inside `sampler_TRY`.
- That no defective board gets away, in a simulation of a million. Its reels move between machines,
  feed several at once and run out with bad ends, and its machines stop. Defects are also reported
  late, for boards that passed or were found good. Each hold is compared with the factory's own
  record.
- That no board from a bad reel end ships, and no shipped board is named, in shifts of 1,400 boards
  on one machine that ship whatever is ready and check the held ones. That's also tried with checks
  being lost.
- That shipped boards don't slow the packing station. It's timed after a thousand and after a
  million, with recalls left open, and with boards that never become ready after a release or a
  loss. The list of boards in doubt is timed on a line that chases them.
- That a standing or a shipment isn't slowed by a hold of 200,000 boards, or by random piles of
  boards that are held, released, on the bench or waiting. Nor is a result, by 200 other machines.
- That the C calls free all that they take. Each C program runs with an allocator that counts, which
  also shows that a pause or a refusal keeps no memory, and that the simulation fits in 80 MB.
- That boards with no bearing on a defect don't slow its trace. Random shifts are timed among short
  and long stretches of them.

A reel that's bad through to its last board is found by the last-off check, and the defect holds the
boards back to the last good check. That needs the next board or a stop to be reported, and the
bench to see the defect and not lose the board. Sampling still can't find a fault that begins and
ends between two checks, such as a bad stretch that's over before the reel's last board.
