# Spillway gate order writer

Takes a dam's present and target gate openings, and writes a staged order for the training
simulator. Each stage moves a group of gates by the same number of notches, within the dam's limits
on neighboring gates and on changes in flow. The simulator's old C replay plays every order before
it's written.

## Running it
Build it with `stet release -o out/spillway`, which needs a C compiler, and ship all of out/.

    out/spillway examples/flood.json                        # prints the order
    out/spillway examples/flood.json --out out/flood.ord    # saves it, whole or not at all

The request lists the gates from the left bank. This is examples/flood.json:

```json
{
  "limits": { "neighbor_gap": 3, "flow_change": 600 },
  "gates": [
    { "present": 0, "target": 6, "flow_per_notch": 100 },
    { "present": 0, "target": 6, "flow_per_notch": 100 },
    { "present": 0, "target": 5, "flow_per_notch": 100 },
    { "present": 2, "target": 2, "flow_per_notch": 100, "out_of_service": true },
    { "present": 4, "target": 0, "flow_per_notch": 150 }
  ]
}
```

- `neighbor_gap` is how many notches apart two neighboring gates may be.
- `flow_change` is how much one stage may raise or lower the total flow, in m³/s.
- `flow_per_notch` is what each notch of that gate passes: 1 to 1,000,000 m³/s.
- All numbers are whole. The order format holds 1 to 64 gates, with notches from 0 to 999.

In its order, stage 1 opens the first two gates by two notches, and stage 2 closes the last by four.
legacy/orders.h describes the format.

    SPILLWAY 05
    FROM 000 000 000 002 004
    00001 +2 XX...
    00002 -4 ....X
    00003 +2 XXX..
    00004 +2 XXX..
    00005 +1 ..X..
    END 00005

| Exit code | Meaning |
|-|-|
| 0 | The order was written. |
| 1 | There's no order within the limits. The message says what's in the way. |
| 2 | The command line or the request is wrong, or can't be read. |
| 3 | The order couldn't be saved or printed. If printing cut it short, the replay refuses it. |
| 4 | The planned order failed its check, which is a bug in this program. |

After 1, 2 or 4 no order is printed, and a file that's already at `--out` is left as it was.

## Balance
The gates that have to open are a *bank* if they all have the same number of notches to go, and one
notch of all of them together is within `flow_change`. Their present notches and flows per notch may
differ. Then:
- Every opening stage moves all of those gates.
- There are as few such stages as `flow_change` and the nine-notch record allow, though splitting
  the bank might take fewer.
- Their steps differ by at most one notch, and the smaller steps come first.

The same goes, separately, for the gates that have to close. So five gates that each pass 100 a
notch, under a `flow_change` of 4500, go from 0 to 20 by `+6`, `+7` and `+7`.

In a direction whose gates aren't a bank, those with the furthest to go have the first chance to
move, and the planner tries to spread the change in flow over the stages. Those stages may still be
very unequal, even for gates that make the same move, and there may be more than the fewest.

Either way, opening and closing take turns: each stage comes from the direction that has done the
smaller share of its change in flow.

## How sure it is
**Checked on every run.** The old replay plays the order, and the openings that it reports must
- start at the present notches, and end at exactly the targets;
- keep neighboring gates within `neighbor_gap` after every stage;
- never change the flow by more than `flow_change` in one stage;
- never move a gate that's out of service;
- move some gate in every stage, and only toward its target: never past it, and never back.

**Proved.** That check passes exactly when those five things hold. The only bytes that the command
saves or prints as an order are ones that were replayed and passed it. Whenever the planner returns
stages, those of a bank keep the three rules under "Balance".

**Only tested.**
- The C module, and so that the openings it reports are what the order says. It runs in a sandbox.
- That the request is read correctly, that the planned stages are the records that get written, and
  that the format matches the old writer's byte for byte.
- That an order is found whenever one exists and the gates start within the limits. This is compared
  with a search of every order on three-gate dams, and tried on larger random ones.
- How gates that aren't a bank are grouped, and that opening and closing take turns, on examples.
- That the total flow stays within one `flow_change` of the range from its present value to its
  target.
- That a crash, a failing disk or a second run never leaves part of an order in the file.

The longest possible order, of 63,936 stages, takes about four seconds.
