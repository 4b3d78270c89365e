# Spillway gate order writer

This command writes the gate orders that reservoir dispatchers rehearse with on a training
simulator. You give it a dam's present gate openings, with either a target for each gate or a total
release. It divides the change into stages, each of which moves a group of gates by the same number
of notches, within the dam's limits on neighboring gates and on changes in flow. The simulator's old
C replay plays every order before it's written.

## Writing an order
Build the command, which needs a C compiler, and run it on a request:

    stet release -o out/spillway
    out/spillway examples/flood.json

That request lists five gates, starting from the left bank:

```json
{
  "limits": { "neighbor_gap": 3, "flow_change": 600 },
  "gates": [
    { "present": 0, "target": 6, "flow_per_notch": 100 },
    { "present": 0, "target": 6, "flow_per_notch": 100 },
    { "present": 0, "target": 5, "flow_per_notch": 100 },
    { "present": 2, "target": 2, "flow_per_notch": 100, "out_of_service": true },
    { "present": 4, "target": 0, "flow_per_notch": 150 }
  ]
}
```

The command prints the order below. Stage 1 opens the first two gates by two notches, and stage 2
closes the last by four. legacy/orders.h describes the format.

    SPILLWAY 05
    FROM 000 000 000 002 004
    00001 +2 XX...
    00002 -4 ....X
    00003 +2 XXX..
    00004 +2 XXX..
    00005 +1 ..X..
    END 00005

To save the order instead, add `--out out/flood.ord`.

A request has 1 to 64 gates. Its numbers are whole, and its notches go from 0 to 999.
- `neighbor_gap` is how many notches apart two neighboring gates may be.
- `flow_change` is how much one stage may raise or lower the total flow, in m³/s.
- `present` is the notch that a gate stands at, and `target` is the one that it should end at.
- `flow_per_notch` is what each notch of that gate passes, from 1 to 1,000,000 m³/s.
- `out_of_service` marks a gate that must not move.
- `top_notch` is a gate's fully open notch, which is 999 by default. Any request with a `present`,
  `target` or `keep_open` above it is wrong.
- `keep_open` is the lowest notch that a release may close a gate to, which is 0 by default.

## A total release
If a request has a `release`, which is the total flow wanted in m³/s, its gates may leave out
`target`. This is examples/release.json:

```json
{
  "limits": { "neighbor_gap": 2, "flow_change": 1000 },
  "release": 1750,
  "gates": [
    { "present": 0, "flow_per_notch": 100 },
    { "present": 0, "flow_per_notch": 100 },
    { "present": 0, "flow_per_notch": 100 },
    { "present": 0, "flow_per_notch": 100 },
    { "present": 0, "flow_per_notch": 100 }
  ]
}
```

`out/spillway examples/release.json` works out the targets, and prints the order that they would get
if you gave them yourself. Once an order is printed or saved, one line on standard error gives the
total, the release and every gate's target:

    release 1700 of 1750, targets 3 4 4 3 3

A gate is *fixed* at its target if it has one. Without one, it's fixed at its present notch if it's
out of service, or if one notch of it alone exceeds `flow_change`. The others are *free*. A
*setting* gives every free gate a notch from its `keep_open` to its top, with fixed gates at theirs
and neighbors within `neighbor_gap`. Its *total* is the flow that it passes. The targets are found
in three steps:
1. Start from the setting in which every free gate is nearest its present notch.
2. If its total is below the release, open one notch at a time. Of the gates whose next notch still
   gives a setting and doesn't pass the release, take the lowest. Ties go to the gate nearest the
   middle of the dam, then to the left. Stop when there's none.
3. If it's above:
   - Close one notch at a time. Of the gates whose closing still gives a setting and doesn't take
     the total below the release, take the highest. Ties go to the gate furthest from the middle,
     then to the right.
   - When there's none, and the total is still above, close one more. Of the gates that can close,
     take the one with the least `flow_per_notch`, and among equals go by the same order.
   - Then reopen what fits by step 2, taking no gate above where step 3 began.

With a `neighbor_gap` of 0, all gates take each of those notches together.

Unless a given target moves a gate, a release keeps the *one-way rule*. One above the present flow
closes no gate, one below it opens none, and the present flow itself moves nothing.

An order ends at or below its release, though the flow may be above it on the way. **Other targets
may come closer.** If two gates of 200 and 300 a notch stand at 2 2, with a `neighbor_gap` of 2, a
release of 600 gets 1 1 and passes 500, though 0 2 passes 600.

A release is refused for the first of these reasons that applies:
- The present notches or a given target already rule out every order.
- There's no setting. The message names two gates that conflict.
- The release is below every setting's total or above them all, even if it's the present flow. The
  message gives the least and the greatest, as in `700 to 1100`.
- It would move the gates, `neighbor_gap` is 0, and one notch of them all exceeds `flow_change`.

## Keeping a bay open
A low release shuts the bank bays first. To keep one running, give it a `keep_open`. Its neighbors
stay within `neighbor_gap` of it, and it opens further with the rest. Say that five gates of 100 a
notch stand at 4, with a `neighbor_gap` of 2, and the first has `"keep_open": 3`. A release of 500
gets the targets 3 1 1 0 0, and one of 399 is refused, since the least is 400. A fixed gate stays
fixed whatever its `keep_open`, so the field changes no order without a release.

A free gate may stand below its `keep_open`, as when all the gates are shut, and step 1 then lifts
it. **But it can stay below, or even shut, if the release doesn't cover that lift,** because of the
one-way rule. If no given target moves a gate, and step 1's total is above a release that's within
reach, the steps start from the present notches instead:
- Above the present flow, the bays go first. To *lift* a gate is to open it, and others only as far
  as `neighbor_gap` needs. Of the free gates below their `keep_open`, take the one whose lift to it
  adds the least flow, with ties to the left. Lift it as far toward it as the release allows,
  perhaps not at all, and repeat with the rest. Step 2 then spends what's left on any free gate,
  within the gap and its top notch.
- Below it, step 3 closes gates only as far as the least setting. One that's below that stays put.

If those five gates stand at 0 2 2 2 2, a release of 700 gets 0 2 2 2 1, one of 900 gets 1 2 2 2 2,
and it takes 1100 to get 3 2 2 2 2.

Once an order is printed or saved, standard error gets a warning for each gate that ends below its
`keep_open`, from the left. That goes for fixed gates too, and without a release. The warnings
follow any release line, and the exit code is still 0.

    warning: gate 1 ends at 0, below its keep_open of 3

## Balance
The gates that have to open are a *bank* if they all have the same number of notches to go, and one
notch of all of them together is within `flow_change`. Their present notches and flows per notch may
differ. A bank keeps three rules:
- Every opening stage moves all of those gates.
- There are as few such stages as `flow_change` and the nine-notch record allow, though splitting
  the bank might take fewer.
- Their steps differ by at most one notch, and the smaller steps come first.

The same goes, separately, for the gates that have to close. So five gates that each pass 100 a
notch, under a `flow_change` of 4500, go from 0 to 20 by `+6`, `+7` and `+7`.

In a direction whose gates aren't a bank, those with the furthest to go have the first chance to
move, and the planner tries to spread the change in flow over the stages. Those stages may still be
very unequal, even for gates that make the same move, and there may be more than the fewest.

Either way, opening and closing take turns: each stage comes from the direction that has done the
smaller share of its change in flow.

## Exit codes and messages
| Exit code | Meaning |
|-|-|
| 0 | The order was written. |
| 1 | There's no order within the limits, or the release is refused. The message says why. |
| 2 | The command line or the request is wrong, or can't be read. |
| 3 | The order couldn't be saved or printed. If printing cut it short, the replay refuses it. |
| 4 | The planned order failed its check, because the old replay refused or misread it. |
| 101 | The process that runs the old replay crashed or couldn't be used. Nothing was written. |

After 1, 2 or 4 no order is printed, and a file that's already at `--out` is left as it was.

**Messages count gates in two ways.** `gates[1]` in an exit 2 message is a place in the request's
list, and counts from 0. `gate 2` in any other message counts from 1. Both mean the second gate.

## Files, logs and time
An ordinary `--out` file is replaced, whole or not at all. A run that's killed while it saves may
leave a hidden temporary file behind.

With a descriptor, as in `--out /dev/fd/3 3>>log` or `--out /dev/stdout >>log`, the order is added
after what the log holds. Open it with `>>` if anything else writes to it afterwards. Any `--out` in
/dev is written directly, so the order can be cut short as printing can. But a separate pipe, such
as a named pipe, `>(command)` or one on /dev/fd/3, is refused with exit 3. So is a link to a
descriptor, or its name in /proc, and the log is left as it was.

To install the command, copy all of out/. Without the rest it can't start, and exits with 2.

The longest possible order, of 63,936 stages, takes about four seconds. The slowest request found
takes 20 to 30 seconds. It has 64 gates of very unlike sizes, each going some 900 notches under
tight limits.

## What's proved, and what's only tested
The claims on the whole command are in src/main.stet. These things are proved for every request:
- **An order is safe.** It takes each gate from its present notch straight to its target, and keeps
  any target that you gave. It keeps both limits at every stage, takes no gate above its top, and
  moves none that's out of service. It's whole, has no idle stage, and keeps a bank's three rules.
- **A release is met.** The total ends at it, or short by less than one notch of the largest gate
  (of all gates, if `neighbor_gap` is 0). Fixed gates end at their notches, and the one-way rule is
  kept. Unless a given target moves a gate, no free gate has room to end a notch higher.
- **Bays are kept open.** A release never closes a free gate to below its `keep_open`. Within the
  limits, the release and the one-way rule, it gets all free gates up to theirs if it can, and at
  least one if it can lift any that far. A warning is sent for every gate that ends below.
- **Exit 1 means that there's no order,** or that the release is out of reach. The cause is true of
  the gates that it names, and a range of totals is exact. The planner always ends and never panics.
- **Exit codes 0 to 4 tell what was written,** and what was at fault, apart from a call for help.
  The order goes only where you asked, and never over the request.

The old replay's answer is checked on every run: the openings that it reports have to go straight to
the targets within the limits. It's proved that nothing is written unless they do.

Nothing is proved of the C code itself, which runs in a sandbox. The proofs go by
src/order_format.stet and src/rules.stet, which restate legacy/orders.h. They rely on Stet's library
for the command line, JSON and files, and suppose that memory and time don't run out.

These things are only tested:
- The C replay plays an order as the format says, and the format matches the old writer's.
- The request's field names, ranges and defaults are as above. Messages have the right words, and
  come in the right order, and no gate is warned of without cause.
- A release gets the very targets that the steps give, including which bays are lifted and how far.
  They get the same order if you give them yourself, and the right refusal comes first.
- Without a release, `keep_open` changes no order.
- Gates that aren't a bank are grouped as above, and opening and closing take turns. The total flow
  stays within one `flow_change` of the range from its present value to its target.
- A log keeps what it holds, even with several runs at once. A crash, a failing disk or a second run
  never leaves part of an order in an ordinary file.
