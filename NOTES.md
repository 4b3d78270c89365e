# Notes

## Rules that must always hold
1. Replaying my order takes every gate from its present notch to exactly its target: the one that
   I gave, or the one that was worked out from my release.
2. A gate only ever moves toward its target: never past it, never back, and never above its top
   notch.
3. After every stage, no two neighboring gates are further apart than my limit.
4. No stage changes the flow by more than my limit.
5. A gate that I marked out of service never moves.
6. If I ask for an order, exit 0 means that I got a whole one that the old replay accepts, and 1, 2
   or 4 that nothing was written. I never get part of one, unless printing is cut short. That exits
   with 3, and the old replay refuses the part. An `--out` in /dev counts as printing.
7. An order never erases a log that I give as a descriptor, such as `--out /dev/fd/3 3>>log`.
8. If the gates start within my limits and a safe order exists, I get one. A release also has to be
   between the least and the greatest total that the gates can be set to.
9. Gates that all go the same distance the same way move together, in steps within a notch of each
   other, whenever my flow limit lets them. README.md has the whole rule, under "Balance".
10. The order for a release is exactly the one that its targets get when I give them myself.
11. Unless a target that I gave moves a gate, a release moves gates one way. One above the present
    flow closes no gate, one below it opens none, and asking for the present flow moves nothing.
12. An order for a release never ends above it, and ends short by less than one notch of the largest
    gate (of all gates together, if `neighbor_gap` is 0). Unless a target that I gave moves a gate,
    no free gate could end a notch higher within my limits, my release and rule 11.
13. A release never closes a free gate to below its `keep_open`. It ends with every free gate at its
    `keep_open` or above, unless rules 11 and 12 leave no way to get them all there. If they let a
    higher release get some gate up to its `keep_open`, at least one gets there.
14. I'm warned of every gate that my order leaves below its `keep_open`.

## Other rules
- If the present openings already break the neighbor limit, the request is refused, even if one
  stage could bring them back within it. To rehearse that, supply a wider limit.
- A gate that's out of service is still a neighbor, so it limits how far the gates beside it move.
  If it has a different target, the request is refused, and the gate isn't just skipped.
- A stage is one record. Its gates move together, so the limits are judged after each record, and
  not between the gates of one record as the old replay works through them.
- Each gate passes a fixed flow per notch, whatever the reservoir's level.
- Outside a bank, of gates that have equally far to go, those nearest the middle of the dam have the
  first chance to move.
- If every gate is already at its target, the order has no stages.
- A request with an unknown or repeated field is refused, so that a misspelled mark isn't ignored.
  So is a `null` for `release`, `target`, `top_notch` or `keep_open`.
- `--out` may not name the request's own file.
- The request is judged before `--out` is looked at. So one that has no order exits with 1, whatever
  `--out` names.
- If the line with the targets, or a warning, can't be written to standard error, the exit code is
  still 0.
