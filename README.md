# Adaptive Inspection Sampler
A library for a C line program. It picks which circuit boards to inspect, and names the ones to hold
after a defect. Your program reports boards and results, and keeps the scanners and gates.

A machine starts with every board inspected. After `required_streak` good boards in a row, only one
in `sample_interval` is. A defect or a reel change returns it to full inspection. While
`bench_capacity` boards are waiting for their results, the line pauses.

When a machine's reels change or it stops, its last board is fetched to the bench, if that passed
and has no result yet. This *last-off check* is on top of the samples.

## Try it
```sh
stet release sampler.stet --lib c -o out
cc -O2 -iquote out hosts/c/line.c out/sampler_rt.c out/libsampler.a -pthread -o out/line
out/line
```
[hosts/c/line.c](hosts/c/line.c) is a small line program to start from. Here's part of what it prints:
```text
 13 min  board  9    was good
 13 min  board 12  pass
 14 min  board 13  pass
 15 min  board 14  inspect
 16 min  board 15  pass
 17 min  board 16  pass
 18 min  board 14    was DEFECTIVE, so hold 10 11 12 13 14 15 16
 18 min  board 17  fetch 16, the last off the old reels
 19 min  board 17  inspect
 20 min  board 18  pause, the bench is full
 21 min  board 16    was DEFECTIVE, so hold 10 11 12 13 14 15 16 17
...
 35 min  board 30  pass
 36 min  stopped   fetch 30, the last of the job
 39 min  board 30    was good
```

## The calls
Include `sampler.h`, which documents each call. Boards, machines and reels have `uint64_t` ids of
your choosing.

| Call | What it returns |
|-|-|
| `sampler_Sampler_new(&plan)` | A sampler for one line and its bench. Free it with `sampler_drop_Sampler`. |
| `sampler_Sampler_report_board(&s, board, machine, reels)` | `pass`, `inspect`, `pause` or `fetch`. Report boards in production order, each with all the reels on its machine. After `pause`, report the same board again once a result is in, with the reels that it was made with. After `fetch`, take the earlier board that it names to the bench, and report the new one again. |
| `sampler_Sampler_report_stop(&s, machine)` | `nothing_to_fetch`, `pause` or `fetch`. Call it when a job or a shift ends. After `pause`, call it again once a result is in. After `fetch`, take the board that it names to the bench. |
| `sampler_Sampler_report_good(&s, board)` | Nothing. Results may come in any order. |
| `sampler_Sampler_report_defect(&s, board)` | The boards to hold. Free the list with `sampler_drop_U64List`. |
| `sampler_Sampler_is_paused(&s)` | Whether the bench is full. |
| `sampler_Sampler_is_relaxed(&s, machine)` | Whether that machine is being sampled lightly. |

A plan, a board or a result can be refused, so look at the answer's `kind` first. An instruction has
a `kind` of its own, and a fetch has its board in `fetch`, as in `answer.ok.kind` and
`answer.ok.fetch`. That board may be one that you're holding. Use a sampler from one thread at a
time. [NOTES.md](NOTES.md) has the finer rules.

A sampler remembers every board, since a defect can be reported for any of them, and saves nothing.
It has no clock and no randomness, so to recover from a restart, replay your log of reports into a
new one.

With 100 reels on each machine, a board takes about 5 µs to report. A million boards take 60 MB,
plus about 4.5 KB for each reel change. That's under 80 MB with a change every 300 boards, and
280 MB with one every 20.

A defect's time depends on the stretch that it has to trace, and not on the rest of the history. A
million boards in, one on new reels took under 1 ms. One on the oldest boards held 200,000 of them,
and took half a second.

## What's proved
For any sequence of reports:
- A sampler keeps the plan that it was made with.
- A machine is relaxed exactly when its first `required_streak` boards, in production order, have
  all been found good. They're counted from its last reel change, or from when the last defect was
  reported against it or any of its reels, whichever is later. That's what `is_relaxed` returns, and
  a board passes only if its machine is relaxed and has the same reels as before.
- A machine never has `sample_interval` boards in a row pass without a check. Nor does a relaxed
  machine inspect too many: with the same reels, it passes exactly `sample_interval - 1` boards
  after each one that it was told to inspect. A fetch doesn't change that count.
- No board is recorded with changed reels until its machine's previous board has been sent to the
  bench or has a result.
- With room on the bench, a reel change or a stop fetches a board exactly when that's the machine's
  last, was passed, has no result and hasn't been fetched. Nothing else fetches, so no board is
  fetched twice. A fetch puts that board on the bench, records no new one, and neither tightens nor
  relaxes any machine.
- A defect holds exactly the boards that share its machine or a reel, were made since that source's
  last good check before it, and haven't themselves been found good. That includes the defective
  one, but not a board that got `pause` or `fetch` and hasn't been recorded yet. The list is in
  production order, and names no board twice.
- No more boards are sent to the bench than it has room for, fetched ones included. A new board is
  paused exactly when it's full, and a stop exactly when it's full and there's a board to fetch.
  Held boards that you take there yourself aren't counted.
- A pause, a stop with nothing to fetch or a refused report changes nothing, so a last-off check
  that meets a full bench is still due afterward.
- A report is only refused for a repeated board, an unknown board or a repeated result. (A defect
  after a good result is accepted.) The refusal says which of those it was. A plan is refused just
  when a number is less than 1, and the refusal names one.
- Every report returns, and no call panics. Running out of memory still ends the process, unless you
  use `sampler_TRY`.

The proofs are about the Stet source, and take the compiler and its standard library on trust. They
assume that your program keeps to the header's rules for handles and memory. They're about what you
report, so they can't tell if a board is out of order or a result is wrong, and they set no limit on
time or memory. No rule is left to a check at run time.

The header from `stet release` lists each claim as proved. One from `stet build` lists them all as
not proved, since that command doesn't run the prover.

## What's only tested
- That the claims mean what the rules do. Every instruction, hold, refusal and `is_relaxed` is
  compared with a slow model on random shifts.
- The C interface and the example, including running out of memory inside `sampler_TRY`.
- That no defective board gets away, in a simulation of a million. Its reels move between machines,
  feed several at once and run out with bad ends, and its machines stop. Defects are also reported
  late, for boards that passed or were found good. Each hold is compared with the factory's own
  record.
- That the C calls free all that they take. Each C program runs with an allocator that counts, which
  also shows that a pause or a refusal keeps no memory, and that the simulation fits in 80 MB.
- That boards with no bearing on a defect don't slow its trace. Random shifts are timed among short
  and long stretches of them.

A reel that's bad through to its last board is found by the last-off check, and the defect holds the
boards back to the last good check. That needs the next board or a stop to be reported, and the
bench to see the defect. Sampling still can't find a fault that begins and ends between two checks,
such as a bad stretch that's over before the reel's last board.
