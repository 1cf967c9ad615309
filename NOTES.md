# Notes

## Rules that must always hold
1. No board passes unchecked until its machine has made the required number of good boards in a
   row, counted in production order. A result that's still out isn't a good one, nor is a loss. The
   machine relaxes as soon as that streak is complete.
2. After a defect or a reel change, every board is inspected until a new streak is complete.
3. A defect holds every board from the same machine or reel since that source's last good check,
   apart from boards that were themselves found good. It holds no others, and lists them in
   production order, once each.
4. The bench is never sent more than it has room for, fetched boards included. A full bench pauses
   the line, and no check is skipped because of it. It delays a last-off check, and never cancels
   it.
5. Light sampling never goes longer than the plan's interval without sending a board to the bench,
   and takes no more samples than the interval asks for, apart from the one after a loss. A last-off
   check is on top of the samples, and doesn't put off the next one.
6. A call that's refused changes nothing, and is given the true reason.
7. A sampler's plan never changes.
8. No board is recorded with changed reels until its machine's previous board, if it has one, has
   been sent to the bench or has a result.
9. No board is fetched twice, and none but one that needs a last-off check. A machine needs one when
   its last board was passed, has no result and hasn't been fetched, whether or not it's held.
10. Only a ready board ships, and no board is ready while a defect on another that's in doubt or not
    yet made would name it.
11. A board that a defect named stays held, or on recall if it has shipped, until it has a result or
    every hold on it has been released.
12. Releasing and shipping change no answer about sampling: no instruction, no defect's list, no
    refusal of a board or a result, and neither `is_paused` nor `is_relaxed`. The one exception is
    that a shipped board's loss is refused.
13. A lost board never ships and clears no other board, wherever it was lost.
14. A loss opens no hold, and a relaxed machine stays relaxed.
15. Once a board is lost, nothing goes on waiting for its check.
16. The list of boards in doubt has exactly those, and no board is waiting while it's empty.

## Other rules
### Streaks and samples
- Streaks and samples are counted for each machine. A relaxed one passes `sample_interval - 1`
  boards, and has the next inspected.
- A streak begins with the machine's first board after a reel change, or after a defect was
  reported. While one of its results is out, the machine stays at full inspection, however many
  later boards are good.
- A lost board breaks a streak that isn't complete. The count starts again with the machine's board
  after it, even if that was made before the loss was reported, so a loss can relax a machine. It
  still waits for any result that's out from before the lost board.
- Any difference in a machine's set of reels is a reel change, even going back to earlier ones.
  Their order doesn't matter, nor does a repeat, and a board may have none.
- A reel change tightens inspection, but holds nothing.
- A defect also tightens any other machine whose last board used one of its reels.

### Last-off checks
- At a reel change, a machine that needs a last-off check gets `fetch`, which names its last board.
  The new board isn't recorded, and is reported again. A repeated id is refused first, and a full
  bench answers `pause` before any `fetch`.
- A machine that stops has nothing to fetch if it's unknown or needs no last-off check, even when
  the bench is full. Otherwise it gets `pause` if the bench is full, and else `fetch`.
- Only a stop that gets `fetch` changes anything, so one that gets `pause` has to be reported again.
  If the machine first makes another board with the same reels, that one is now its last.
- A stop doesn't tighten inspection, and the machine may carry on afterward.
- A fetched board takes a place on the bench until its result comes, which counts like any other.

### Results and holds
- A board's sources are its machine and each of its reels. A defect counts against all of them, and
  follows a reel to other machines.
- A source's last good check is the last one before the defective board in production order, among
  the results known so far. The hold runs from there to the newest board, even past a later good
  check. So a defect that's reported very late holds many boards.
- A result is accepted for a board that was passed, as when held boards are checked. It counts like
  any other, but a good one doesn't put off the next sample.
- A defect is final: a good result after rework is refused, since it says nothing about the source.
- Each defect's list is complete, so it can repeat boards that are already held, and names boards
  that have shipped or were released.
- Each accepted defect opens a hold, known by the defective board's id, on the boards in its list.
  Later boards don't join it. A board is under each open hold that lists it, until it has a result.
- A hold stays open until it's released, even with no board under it. It can be released only once.
- A release returns the boards that were under that hold and are now under none, shipped or not. It
  isn't a good result: they're judged as any others, and a later defect can hold them again.

### Lost boards
- A loss is accepted for any board that has no result and hasn't shipped. It's refused as unknown,
  else as already checked if the board has a result, else as not on the bench if it has shipped.
- A loss is that board's result, and is neither good nor a defect. It frees the board's place on the
  bench if it had one, and takes it out from under every hold. Defects still name it.
- The next board recorded from its machine is inspected, whatever its reels, and the count toward
  the next sample starts again from that one. One board stands in for all of the machine's losses
  since its last board. Nothing is fetched in a lost board's place.
- A good result for a lost board is refused as already checked. A defect is accepted, and the board
  is then defective like any other. That defect can name boards that shipped after the loss.

### Standing and shipping
- A board's standing is the first that fits of defective, lost, recall, shipped, held, on the bench,
  ready and waiting. So a held board that's on the bench is listed as held, though it keeps its
  place.
- A board is in doubt when it hasn't shipped, has no result, and is held, is on the bench, or has a
  source with no later board found good. That includes any that needs a last-off check.
- A board is ready if it was found good, or each of its sources clears it. A source does that when a
  later board from it was found good, and no board from it made before the good one is in doubt.
  Different sources may clear it by different boards.
- So a board in doubt keeps every later unchecked board from its sources waiting, however many good
  checks follow. A ready board that hasn't shipped can go back to waiting, or be held.
- A board on recall keeps no other waiting, nor does a lost one, or one that only waits behind
  another.
- A board whose reel ran out with no later good check, as when it was released or the reel's last
  board was lost, stays in doubt until it has a result or a later one from that reel is found good.
- A shipment is refused as already shipped if it was, even if the board is now defective or on
  recall, and otherwise as not ready unless it's ready. A shipped board can still get a result.
- A call that takes a recorded board's id refuses an unknown one before anything else.

### The bench
- A full bench pauses the whole line, even a board that would have passed. Give the bench room for
  one more than the checks that are normally out, or each one stops the line.
- A board that gets `pause` or `fetch` isn't recorded, so it's in no hold. It's judged when it's
  reported again. A paused one may then pass, if the results that made room also completed its
  machine's streak.
- Held boards are checked away from the bench, unless they're fetched. So the result for a board
  that was passed and never fetched frees no place.
- A result never times out, and only a result frees a place on the bench. If a board is lost there,
  report the loss.

### Boards
- A board has one machine, and its id can be used only once. A line with machines in series has to
  report them as one, with all of their reels.
- No board is forgotten, so memory grows until the sampler is replaced.
