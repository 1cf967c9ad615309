# Adaptive Inspection Sampler
A library for a C line program. It picks which circuit boards to inspect, and names the ones to hold
after a defect. Your program reports boards and results, and keeps the scanners and gates.

A machine starts with every board inspected. After `required_streak` good boards in a row, only one
in `sample_interval` is. A defect or a reel change returns it to full inspection. While
`bench_capacity` boards are waiting for their results, the line pauses.

## Try it
```sh
stet release sampler.stet --lib c -o out
cc -O2 -iquote out hosts/c/line.c out/sampler_rt.c out/libsampler.a -pthread -o out/line
out/line
```
[hosts/c/line.c](hosts/c/line.c) is a small line program to start from. Here's part of what it prints:
```text
 13 min  board  9    was good
 13 min  board 12  pass
 14 min  board 13  pass
 15 min  board 14  inspect
 16 min  board 15  pass
 17 min  board 16  pass
 18 min  board 14    was DEFECTIVE, so hold 10 11 12 13 14 15 16
 18 min  board 17  inspect
 19 min  board 18  inspect
 20 min  board 19  pause, the bench is full
```

## The calls
Include `sampler.h`, which documents each call. Boards, machines and reels have `uint64_t` ids of
your choosing.

| Call | What it returns |
|-|-|
| `sampler_Sampler_new(&plan)` | A sampler for one line and its bench. Free it with `sampler_drop_Sampler`. |
| `sampler_Sampler_report_board(&s, board, machine, reels)` | `pass`, `inspect` or `pause`. Report boards in production order, each with all the reels on its machine. After `pause`, report the same board again once a result is in, with the reels that it was made with. |
| `sampler_Sampler_report_good(&s, board)` | Nothing. Results may come in any order. |
| `sampler_Sampler_report_defect(&s, board)` | The boards to hold. Free the list with `sampler_drop_U64List`. |
| `sampler_Sampler_is_paused(&s)` | Whether the bench is full. |
| `sampler_Sampler_is_relaxed(&s, machine)` | Whether that machine is being sampled lightly. |

The first four can be refused, so look at the answer's `kind` first. Use a sampler from one thread
at a time. [NOTES.md](NOTES.md) has the finer rules.

A sampler remembers every board, since a defect can be reported for any of them, and saves nothing.
It has no clock and no randomness, so to recover from a restart, replay your log of reports into a
new one.

With 100 reels on each machine, a board takes about 5 µs to report. A million boards take 60 MB,
plus about 4.5 KB for each reel change. That's under 80 MB with a change every 300 boards, and
280 MB with one every 20.

A defect's time depends on the stretch that it has to trace, and not on the rest of the history. A
million boards in, one on new reels took under 1 ms. One on the oldest boards held 200,000 of them,
and took half a second.

## What's proved
For any sequence of reports:
- A sampler keeps the plan that it was made with.
- A machine is relaxed exactly when its first `required_streak` boards, in production order, have
  all been found good. They're counted from its last reel change, or from when the last defect was
  reported against it or any of its reels, whichever is later. That's what `is_relaxed` returns, and
  a board passes only if its machine is relaxed and has the same reels as before.
- A machine never has `sample_interval` boards in a row pass without a check. Nor does a relaxed
  machine inspect too many: with the same reels, it passes exactly `sample_interval - 1` boards
  after each one that it sent to the bench.
- A defect holds exactly the boards that share its machine or a reel, were made since that source's
  last good check before it, and haven't themselves been found good. That includes the defective
  one, but not a board that's still paused, which hasn't been recorded. The list is in production
  order, and names no board twice.
- No more boards are sent to the bench than it has room for. A new board is paused exactly when it's
  full. Held boards that you take there yourself aren't counted.
- A pause or a refused report changes nothing, and a report is only refused for a repeated board, an
  unknown board or a repeated result. (A defect after a good result is accepted.) The refusal says
  which of those it was. A plan is refused just when a number is less than 1, and the refusal names
  one.
- Every report returns, and no call panics. Running out of memory still ends the process, unless you
  use `sampler_TRY`.

The proofs are about the Stet source, and take the compiler and its standard library on trust. They
assume that your program keeps to the header's rules for handles and memory. They're about what you
report, so they can't tell if a board is out of order or a result is wrong, and they set no limit on
time or memory. No rule is left to a check at run time.

The header from `stet release` lists each claim as proved. One from `stet build` lists them all as
not proved, since that command doesn't run the prover.

## What's only tested
- That the claims mean what the rules do. Every instruction, hold, refusal and `is_relaxed` is
  compared with a slow model on random shifts.
- The C interface and the example, including running out of memory inside `sampler_TRY`.
- That no defective board gets away, in a simulation of a million. Its reels move between machines
  and feed several at once, and defects are also reported late, for boards that passed or were found
  good. Each hold is compared with the factory's own record.
- That the C calls free all that they take. Each C program runs with an allocator that counts, which
  also shows that a pause or a refusal keeps no memory, and that the simulation fits in 80 MB.
- That boards with no bearing on a defect don't slow its trace. Random shifts are timed among short
  and long stretches of them.

Sampling can't find a fault that begins and ends between two checks, such as the bad end of a reel
that runs out before the next sample.
