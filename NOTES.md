# Notes

## Open questions
SPEC.md leaves these open. Each is followed by the answer that the program gives today.

1. **What if the present openings already break the neighbor limit?** The request is refused,
   even if one stage could bring them back within it. To rehearse that, supply a wider limit.
2. **Is a gate that's out of service still a neighbor?** Yes, since the water doesn't care why
   a gate is shut. So it limits how far the gates beside it can move.
3. **What is a stage?** One record. Its gates move together, so the limits are judged after each
   record, and not between the gates of one record as the old replay works through them.
4. **What is a flow change?** The change in the whole spillway's flow in one stage, up or down.
   Each gate passes a fixed flow per notch, whatever the reservoir's level.
5. **What is balanced?** The gates with the furthest to go move first, the change in flow is spread
   over the stages, and opening and closing take turns. That can cost more stages than the fewest.

## Rules that must always hold
1. Replaying my order takes every gate from its present notch to exactly the one I asked for.
2. After every stage, no two neighboring gates are further apart than my limit.
3. No stage changes the flow by more than my limit.
4. A gate that I marked out of service never moves.
5. No gate is ever driven past its target, or back beyond where it started.
6. I get a whole order that the old replay accepts, or nothing: never part of one.
7. If the gates start within my limits and a safe order exists, I get one.

## Other rules
- Of gates that have equally far to go, those nearest the middle of the dam move first.
- Like gates that make the same move get stages of nearly equal size. Where the distances differ, the
  last stages may be small trims, since a record has only one step.
- If every gate is already at its target, the order has no stages.
- A gate that's out of service and has a different target is refused, and not skipped.
- A request with an unknown or repeated field is refused, so that a misspelled mark isn't ignored.
- `--out` may not name the request's own file.
