# Notes
These use README.md's terms.

## Rules that must always hold
1. A new machine has every board inspected, as does one after a defect or a reel change, until it
   has made the required number of good boards in a row, counted in production order. A result
   that's still out isn't a good one, nor is a loss. It relaxes as soon as that streak is complete.
2. Light sampling never goes longer than the plan's interval without sending a board to the bench,
   and takes no more samples than the interval asks for, apart from the one after a loss. A last-off
   check is on top of the samples, and doesn't put off the next one.
3. No board is recorded with changed reels until its machine's previous board, if it has one, has
   been sent to the bench or has a result. Only a machine's last board is fetched, and only if it
   was passed, has no result and hasn't been fetched, whether or not it's held.
4. The bench is never sent more than it has room for, fetched boards included. A full bench pauses
   the line, and no check is skipped because of it, not even a last-off check.
5. A defect names every board from the same machine or reel since that source's last good check,
   apart from boards that were themselves found good. It names no others, and lists them in
   production order, once each.
6. A board that a defect named stays held, or on recall if it has shipped, until it has a result or
   every hold on it has been released.
7. Only a ready board ships, and no board is ready while a defect on another that's in doubt or not
   yet made would name it.
8. The list of boards in doubt has exactly those, and no board is waiting while it's empty.
9. A lost board never ships and clears no other board, wherever it was lost, and nothing goes on
   waiting for its check. A loss opens no hold, and a relaxed machine stays relaxed.
10. Releasing and shipping change no answer about sampling: no instruction, no defect's list, no
    refusal of a board or a result, and neither `is_paused` nor `is_relaxed`. The one exception is
    that a shipped board's loss is refused.
11. A call that's refused changes nothing, and is given the true reason.
12. A sampler's plan never changes.

## Other rules
### Boards and reels
- A board has one machine. A line with machines in series has to report them as one, with all of
  their reels.
- Any difference in a machine's set of reels is a reel change, even going back to earlier ones.
  Their order doesn't matter, nor does a repeat, and a board may have none. A change holds nothing.

### The bench
- A full bench pauses the whole line, even for a board that would have got `pass` or `fetch`. Give
  the bench room for one more than the checks that are normally out, or each one stops the line.
- A board that gets `pause` or `fetch` isn't recorded, so it's in no hold. It's judged when it's
  reported again, and a paused one may then pass, if the results that made room completed a streak.
- A board keeps its place on the bench until it has a result, even if it's held, and a result never
  times out. A passed board that was never fetched is checked away from the bench, and has no place.
- A stop doesn't tighten inspection, and only one that gets `fetch` changes anything. The machine
  may carry on, and its next board is then its last. An unknown machine has nothing to fetch.

### Results and holds
- A result for a passed or fetched board counts like any other, but a good one doesn't put off the
  next sample.
- A defect follows a reel to other machines, and tightens any whose last board used one of its
  reels.
- A source's last good check is the last before the defective board in production order, among the
  results known so far. So a defect that's reported very late holds many boards.
- Each defect's list is complete, so it can name boards that are already held, released or lost.
- A hold stays open until it's released, even with no board under it. A release returns the boards
  that it frees whether or not they've shipped.
- Different sources may clear a board by different good ones. A ready board that hasn't shipped can
  go back to waiting, or be held.

### Losses
- A lost board breaks a streak that isn't complete. The count starts again with the machine's board
  after it, even if that was made before the loss was reported, so a loss can relax a machine. It
  still waits for any result that's out from before the lost board.
- The machine's next board stands in for all of its losses since its last board, whatever its reels,
  and the count toward the next sample starts again from that one. Nothing is fetched in a lost
  board's place.

### Refusals
A call that takes a recorded board's id refuses an unknown one first, with `unknown_board`. These
are the only other refusals:

| What's refused | When |
|-|-|
| A plan | One of its numbers is less than 1. The refusal names one. |
| A board | Its id was already recorded (`duplicate_board`), even if the bench is full. |
| A good result | The board has any result (`already_checked`), even after rework or if it was lost and has turned up. |
| A defect | The board was already reported defective (`already_checked`). A defect overrules a good result or a loss, and the board is then defective like any other. |
| A loss | The board has a result (`already_checked`), or else has shipped (`not_on_bench`). |
| A release | The board wasn't reported defective, or its hold was already released (`no_open_hold`). |
| A shipment | The board has shipped, whatever its standing is now (`already_shipped`), or else isn't ready (`not_ready`). |
