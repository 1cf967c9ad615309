# Reviews

## 2027-01-07, at 30d708b
**No bug found.** Every answer followed SPEC.md, the tickets and NOTES.md. Some of those answers
could still hurt a user, and are listed below for the owner.

### What I tried
All of it went through the released C library, from callers that aren't committed.
- 28,000 random shifts (34 million calls) against a model of my own, with no difference. They had up
  to four machines, shared, repeated and no reels, ids of 0 and 2^64 - 1, plan numbers of 1 and
  2^63 - 1, losses, late and overruled results, and breaks of about 1,000 boards.
- A million boards shipped as they became ready, with defects, releases and losses. The last fifth
  took about as long as the others, and no result with its shipping took over 5 ms.
- Losing 3 checks in 10, an interval of 1,000, 200 machines, 200,000 reels on a board, ids that
  differ only in their high bits, and 6,500 open holds. None stalled. With 200 machines of 100
  reels, a board took about 2 ms, shipping included.
- The README's commands in a clean clone, bad plans, a sampler handed from thread to thread, and a
  run under valgrind.

### For the owner to decide
The cases start as those in the ticket for lost boards do: a streak of 2, an interval of 5, a bench
of 2, and machine 1 with reels 10 and 20. Boards 1 and 2 are good, 3 to 6 pass, 7 is inspected, and
8 and 9 pass.

1. **Should checking a board that a loss left waiting recall all that has shipped since?** Board 7
   is good. Board 10 with reels 10 and 21 fetches 9, which is lost. Boards 10 to 21 are made, their
   checks are good, and they ship. Board 8 waits until it's checked, as README.md says. It's
   defective, and that recalls 12 to 15 and 17 to 20, which never used reel 20. Had 9 been found
   defective, 8 would have been held, and none of those could have shipped before it was checked.
   - The recall grows for as long as the board waits, and only the slow waiting list shows it. A
     lost board that turns up defective does the same.
   - In the 1,400-board shift of tests/shipping.tests, with losses, I checked the held boards every
     100 and the waiting ones at the end. In 18 of 36 settings, 276 to 709 shipped boards were
     named. No bad board shipped. The test with losses doesn't see this, since it checks no held
     board until the end, and those keep the later ones from shipping.
2. **Should a fault in one machine recall another's boards when they share a reel?** Board 7 is
   good. Machine 2 has only reel 20, and makes 101 to 107, whose checks are good. On machine 1, 10
   and 11 pass and 12 is inspected. Boards 101 to 107 are ready, and ship. A defect on 12 holds 8 to
   11. Held board 9 is checked and is defective, which recalls 103 to 106.
   - That needs no loss, release or customer's return. Board 9 was only waiting when they shipped,
     so no rule is broken, but the ticket for holds expected that no shipped board is named later.
   - In 200 shifts of 1,400 boards on two machines, with a machine fault every 300 boards, it
     happened in 165, and named 14 shipped boards a shift on average. With no shared reel it never
     did. No bad board shipped either way.
3. **How is a held board written off if it's lost away from the bench?** A defect on 7 holds 4,
   which is then mislaid on its way to be checked. Its loss is refused as not on the bench, as the
   ticket says. So it keeps later boards waiting until it's called good or defective, or its whole
   hold is released. After good checks on 10 and 11 and that release, the missing board is ready.
4. **Is it all right for one machine's large hold to slow another's shipping?** Machine 1 made
   250,000 boards and shipped none, and a late defect held 200,000. Shipping 1,003 ready boards from
   machine 2, which shared no reel, then took 54 s. And with one hold of 4 boards left open for
   200,000 boards, each ready list took 0.1 s, though it was empty. README.md names both costs.

## 2027-01-07, at 50c4339
**No bug found in the library.** One figure in README.md is too low, as item 1 below shows. The four
questions above are still open.

### What I tried
I looked where the last review didn't, again from C callers that aren't committed.
- Older programs. The C programs from before holds (6cb3e7f) and before losses (65cf5e5) compile and
  pass unchanged. On 2,000 random shifts, each of those libraries gave the same answers as today's.
  Today's took at most about 40% longer than the one from before holds.
- 5,000 shifts of 1,500 boards whose faults were known, on up to four machines. They had shared
  reels, bad reel ends, machine faults, stops, results out of order and up to 3 checks in 10 lost,
  and no releases. None of 328,000 bad boards shipped. Every good one that wasn't lost did, once the
  held and waiting boards were checked.
- Callers built as C99, as C++, statically, as a shared object, and with the address, undefined
  behavior and thread sanitizers. Eight samplers at once on 96 KB stacks, and one that was moved in
  memory and forked in mid-shift, all gave the same answers.
- Failing each allocation of a short shift in turn, inside `sampler_TRY`. Each was reported, and
  none leaked. A standing that isn't one of the eight ends the process, which README.md's
  assumptions allow.
- Uneven work: a slow machine beside a fast one, a long queue at the bench, 500 late defects, whole
  changeovers, and ordinary running after a huge hold or queue had gone. That last was as quick as
  before.

### For the owner to decide
Items 2 and 3 start as the last review's cases do.

1. **Should README.md's memory figure allow for a whole changeover?** With 100 reels on a machine,
   it gives "about 4.5 KB for each reel change", so a million boards take "under 80 MB with a change
   every 300 boards, and 280 MB with one every 20". That's so when a change brings one new reel: I
   measured 74 MB and 286 MB. When all 100 are new, as for a new product, a change takes about
   27 KB, and those runs took **147 MB and 1,422 MB**. With a heap limit of 100 MB and a changeover
   every 300 boards, `sampler_TRY` ran out at board 524,289, which loses the sampler.
2. **How does an operator find what has filled the bench?** Boards 10 and 11 pass, and 12 is
   inspected. A defect on 3 holds 4 to 12. The line is paused, but the `on_bench` list is empty, as
   the ticket for holds asks. No call says that 7 and 12 are the ones whose results would restart
   it, so the line program has to keep its own list, and rebuild it after a restart.
3. **Should anything show that a stop was never reported?** Board 7 is good, and machine 1 goes idle
   with no `report_stop`. Machine 2 has only reel 20, and makes 1,002 boards whose checks are all
   good. Its 800 passed boards wait, with nothing held or on the bench, and no list shows that board
   9 is the cause. They're all ready once the stop is reported and 9 is found good. That follows the
   rules, and a stop that got `pause` and wasn't repeated would leave the same state.
4. **Should README.md name three more costs?** Each was with 100 reels on a machine, and only shows
   at unusual settings.
   - Checking waiting boards oldest first takes time by the square of their number. With an interval
     of 10,000 and a reel's last check lost, its 9,999 boards took 29 s, and 0.02 s newest first.
     With an interval of 1,000 they took 0.24 s.
   - Boards on the bench slow a shipment, as held ones do. It took 8 µs with 5 there, and 336 µs
     with 1,000.
   - A slow machine slows the ready list for an unrelated fast one. With an interval of 50, and one
     board from it to the other's 500, the lists for 200,000 boards took 5.7 s, against 0.2 s
     without it. No result's lists and shipments took over 2 ms.
