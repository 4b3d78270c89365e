# Notes

## Rules that must always hold
1. Replaying my order takes every gate from its present notch to exactly its target: the one that
   I gave, or the one that was worked out from my release.
2. After every stage, no two neighboring gates are further apart than my limit.
3. No stage changes the flow by more than my limit.
4. A gate that I marked out of service never moves.
5. A gate only ever moves toward its target: never past it, and never back.
6. I get a whole order that the old replay accepts, or nothing: never part of one. The exception is
   printing that's cut short, which exits with 3, and the old replay refuses the part. An `--out` in
   /dev counts as printing.
7. If the gates start within my limits and a safe order exists, I get one. A release also has to be
   between the least and the greatest total that the gates can be set to.
8. Gates that all go the same distance the same way move together, in steps within a notch of each
   other, whenever my flow limit lets them. README.md has the whole rule, under "Balance".
9. If I ask for an order, exit 0 means that it was written, and 1, 2 or 4 that nothing was.
10. An order for a release never ends above it, and ends short by less than one notch of the largest
    gate (of all gates together, if `neighbor_gap` is 0).
11. No gate ever goes above its top notch, and a target that I gave is met exactly.
12. Unless a target that I gave moves a gate, a release above the present flow closes no gate, one
    below it opens none, and asking for the present flow moves nothing.
13. The order for a release is exactly the one that its targets get when I give them by hand.
14. A release never closes a free gate to below its `keep_open`. It ends with every free gate at its
    `keep_open` or above, unless rules 10 and 12 leave no way to get them all there.
15. If a higher release could get some gate up to its `keep_open`, within rules 10 and 12, at least
    one gets there.
16. Unless a target that I gave moves a gate, no free gate could end a notch higher within my
    limits, my release and rule 12.
17. I'm warned of every gate that my order leaves below its `keep_open`.
18. An order never erases a log that I give as a descriptor, such as `--out /dev/fd/3 3>>log`.

## Other rules
- If the present openings already break the neighbor limit, the request is refused, even if one
  stage could bring them back within it. To rehearse that, supply a wider limit.
- A gate that's out of service is still a neighbor, so it limits how far the gates beside it move.
- A stage is one record. Its gates move together, so the limits are judged after each record, and
  not between the gates of one record as the old replay works through them.
- A flow change is the change in the whole spillway's flow in one stage, up or down. Each gate
  passes a fixed flow per notch, whatever the reservoir's level.
- Outside a bank, of gates that have equally far to go, those nearest the middle of the dam have the
  first chance to move.
- If every gate is already at its target, the order has no stages.
- A gate that's out of service and has a different target is refused, and not skipped.
- A request with an unknown or repeated field is refused, so that a misspelled mark isn't ignored.
- `--out` may not name the request's own file.
- The request is judged before `--out` is looked at. So one that has no order exits with 1, whatever
  `--out` names.
- A `null` for `release`, `target`, `top_notch` or `keep_open` is refused, and isn't taken as
  leaving it out.
- A `keep_open` above its `top_notch` is refused even on a fixed gate, or without a release.
- A release below the least total is refused even if it's the present flow, as when all the gates
  are shut and one has a `keep_open`.
- If every gate is fixed, there's one setting, so the release has to be exactly its total.
- With a `neighbor_gap` of 0, gates are free even if one notch of them all exceeds `flow_change`. So
  the totals in a refusal count those notches, and a release that would move the gates is refused
  because they can't move together. That cause comes first only if a given target moves a gate.
- If the line with the targets, or a warning, can't be written to standard error, the exit code is
  still 0.
