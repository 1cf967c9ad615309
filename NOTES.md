# Notes

## Open questions
SPEC.md is silent on these. The first four have the answer that risks extra inspection, and not an
escape. With the answer to the fifth, defective boards can get away.

1. **What is a "source"?** A board's machine, and each of its reels. A result doesn't say which
   was at fault, so a defect counts against all of them, and follows a reel to other machines.
2. **Which check is the "last good" one, when results come out of order?** The last one before the
   defective board in production order, among the results known so far. The hold runs from there to
   the newest board, even past a later good check, since a fault can come and go. So a defect that's
   reported very late holds many boards.
3. **Do boards recorded before a defect was reported count toward the next streak?** No. Otherwise a
   late defect could arrive with its streak already complete, and tighten nothing.
4. **Does a full bench also stop a board that would have passed?** Yes, the whole line pauses. Give
   the bench room for one more than the samples that are normally out, or each one stops the line.
5. **Should the last boards from a reel be checked when it comes off?** They aren't. Up to
   `sample_interval - 1` boards pass after a reel's last sample, and if that end of it is bad,
   nothing finds them. A reel change could hold them, or ask for the last one to be inspected.
6. **Should a defect hold a board that's paused?** It doesn't, since that board isn't recorded yet.
   If it shares a source, it's inspected when it's reported again, and counts toward the new streak.
   To hold it, the library would have to remember paused boards.
7. **Do held boards use the same bench?** They're taken not to. If they're checked there, it can
   fill without the line pausing. They'd need a call of their own to take a place.
8. **Should a result that never comes time out?** It doesn't. It keeps its place on the bench, and
   if it's part of a streak, its machine never relaxes. The only way out is to give it a result, and
   calling it defective holds other boards. A call for a lost board would avoid that.
9. **Can a board go through several machines?** No, its second report is refused. A line with
   machines in series has to report them as one, with all of their reels.
10. **May old boards be forgotten?** None is, so memory grows until the sampler is replaced, and the
    process ends if it runs out. With an age after which no defect is reported, they could be.

## Rules that must always hold
1. No board passes unchecked until its machine has made the required number of good boards in a
   row, counted in production order. A result that's still out isn't a good one. The machine
   relaxes as soon as that streak is complete.
2. After a defect or a reel change, every board is inspected until a new streak is complete.
3. A defect holds every board from the same machine or reel since that source's last good check,
   apart from boards that were themselves found good. It holds no others, and lists them in
   production order, once each.
4. The bench is never sent more than it has room for. A full bench pauses the line, and no check is
   skipped because of it.
5. Light sampling never goes longer than the plan's interval without a check, and takes no more
   samples than the interval asks for.
6. A report that's refused changes nothing, and is given the true reason.
7. A sampler's plan never changes.

## Other rules
- Streaks and samples are counted for each machine. A relaxed one passes `sample_interval - 1`
  boards, and has the next inspected.
- A streak begins with the machine's first board after a defect or a reel change. While one of its
  results is out, the machine stays at full inspection, however many later boards are good.
- Any difference in a machine's set of reels is a reel change, even going back to earlier ones.
  Their order doesn't matter, nor does a repeat, and a board may have none.
- A reel change tightens inspection, but holds nothing.
- A defect also tightens any other machine whose last board used one of its reels.
- A paused board isn't recorded, so it's in no hold yet. It's judged when it's reported again, and
  may then pass, if the results that made room also completed its machine's streak.
- A result is accepted for a board that was passed, as when held boards are checked. It counts like
  any other, but frees no place on the bench, and a good one doesn't put off the next sample.
- A defect is final: a good result after rework is refused, since it says nothing about the source.
- Each defect's list is complete, so it can repeat boards that are already held. The library never
  releases a hold.
- Only a result frees a place on the bench. If a board is lost there, report it as defective.
- A board's id can be used only once, so a board has one machine.
