# Notes

## Open questions
1. Should printing stay the default? It can't keep rule 6: a full disk or a closed pipe can leave
   part of an order. The command then exits with 3, and the old replay refuses that part. The
   alternative is to require `--out`.
2. Should `--out` take a named pipe, or `>(command)`? Today it exits with 3, since a pipe can't be
   given an order whole or not at all. The alternative is to write to it, as printing does.
3. Should gates that are nearly a bank be balanced too? Today they have no such promise. With 100 a
   notch and a `flow_change` of 3000, ten gates from 0 to 3 and one from 0 to 2 get stages of 3,000
   and 200. The alternative is a wider rule, under which they could get 2,200 and 1,000.

## Rules that must always hold
1. Replaying my order takes every gate from its present notch to exactly the one I asked for.
2. After every stage, no two neighboring gates are further apart than my limit.
3. No stage changes the flow by more than my limit.
4. A gate that I marked out of service never moves.
5. A gate only ever moves toward its target: never past it, and never back.
6. I get a whole order that the old replay accepts, or nothing: never part of one.
7. If the gates start within my limits and a safe order exists, I get one.
8. Gates that all go the same distance the same way move together, in steps within a notch of each
   other, whenever my flow limit lets them. README.md has the whole rule, under "Balance".
9. If I ask for an order, exit 0 means that it was written, and 1, 2 or 4 that nothing was.

## Other rules
- If the present openings already break the neighbor limit, the request is refused, even if one
  stage could bring them back within it. To rehearse that, supply a wider limit.
- A gate that's out of service is still a neighbor, so it limits how far the gates beside it move.
- A stage is one record. Its gates move together, so the limits are judged after each record, and
  not between the gates of one record as the old replay works through them.
- A flow change is the change in the whole spillway's flow in one stage, up or down. Each gate
  passes a fixed flow per notch, whatever the reservoir's level.
- Outside a bank, of gates that have equally far to go, those nearest the middle of the dam have the
  first chance to move.
- If every gate is already at its target, the order has no stages.
- A gate that's out of service and has a different target is refused, and not skipped.
- A request with an unknown or repeated field is refused, so that a misspelled mark isn't ignored.
- `--out` may not name the request's own file.
- The request is judged before `--out` is looked at. So one that has no order exits with 1, whatever
  `--out` names.
