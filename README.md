# Spillway gate order writer

Takes a dam's present gate openings, with their targets or a total release, and writes a staged
order for the training simulator. Each stage moves a group of gates by the same number of notches,
within the dam's limits on neighboring gates and on changes in flow. The simulator's old C replay
plays every order before it's written.

## Running it
Build it with `stet release -o out/spillway`, which needs a C compiler, and ship all of out/.

    out/spillway examples/flood.json                        # prints the order
    out/spillway examples/flood.json --out out/flood.ord    # saves it, whole or not at all

The request lists the gates from the left bank. This is examples/flood.json:

```json
{
  "limits": { "neighbor_gap": 3, "flow_change": 600 },
  "gates": [
    { "present": 0, "target": 6, "flow_per_notch": 100 },
    { "present": 0, "target": 6, "flow_per_notch": 100 },
    { "present": 0, "target": 5, "flow_per_notch": 100 },
    { "present": 2, "target": 2, "flow_per_notch": 100, "out_of_service": true },
    { "present": 4, "target": 0, "flow_per_notch": 150 }
  ]
}
```

- `neighbor_gap` is how many notches apart two neighboring gates may be.
- `flow_change` is how much one stage may raise or lower the total flow, in m³/s.
- `flow_per_notch` is what each notch of that gate passes: 1 to 1,000,000 m³/s.
- `top_notch`, which any gate may have, is its fully open notch. It's 999 by default, and a
  `present` or `target` above it is a wrong request.
- `keep_open`, which any gate may have, is the lowest notch that a release may close it to. It's
  from 0, the default, to the gate's `top_notch`. See "Keeping a bay open".
- All numbers are whole. The order format holds 1 to 64 gates, with notches from 0 to 999.

In its order, stage 1 opens the first two gates by two notches, and stage 2 closes the last by four.
legacy/orders.h describes the format.

    SPILLWAY 05
    FROM 000 000 000 002 004
    00001 +2 XX...
    00002 -4 ....X
    00003 +2 XXX..
    00004 +2 XXX..
    00005 +1 ..X..
    END 00005

| Exit code | Meaning |
|-|-|
| 0 | The order was written. |
| 1 | There's no order within the limits, or the release is out of reach. The message says why. |
| 2 | The command line or the request is wrong, or can't be read. |
| 3 | The order couldn't be saved or printed. If printing cut it short, the replay refuses it. |
| 4 | The planned order failed its check, because the old replay refused or misread it. |
| 101 | The process that runs the old replay crashed or couldn't be used. |

After 1, 2 or 4 no order is printed, and a file that's already at `--out` is left as it was.
A copy of the command that has lost the rest of out/ can't start. It says so, and exits with 2.

An ordinary `--out` file is replaced. A run that's killed while it saves may leave a hidden
temporary file behind.

With a descriptor, as in `--out /dev/fd/3 3>>log` or `--out /dev/stdout >>log`, **the order is added
after what the log holds.** Open it with `>>` if anything else writes to it afterwards. Any `--out`
in /dev is written directly, so the order can be cut short as printing can. But a separate pipe,
such as a named pipe, `>(command)` or one on /dev/fd/3, is refused with exit 3. So is a link to a
descriptor, or its name in /proc, and the log is left as it was.

## A total release
With `release`, the total flow wanted in m³/s, gates may leave out `target`. This is
examples/release.json:

```json
{
  "limits": { "neighbor_gap": 2, "flow_change": 1000 },
  "release": 1750,
  "gates": [
    { "present": 0, "flow_per_notch": 100 },
    { "present": 0, "flow_per_notch": 100 },
    { "present": 0, "flow_per_notch": 100 },
    { "present": 0, "flow_per_notch": 100 },
    { "present": 0, "flow_per_notch": 100 }
  ]
}
```

It gets the same order as the targets below would if they were given by hand. Once that's printed or
saved, one line goes to standard error, with the total, the release and every gate's target:

    release 1700 of 1750, targets 3 4 4 3 3

A gate is *fixed* at its target if it has one. Without one, it's fixed at its present notch if it's
out of service, or if one notch of it exceeds `flow_change`. The others are *free*. A *setting*
gives every free gate a notch from its `keep_open` to its top, with fixed gates at theirs and
neighbors within `neighbor_gap`. Its *total* is the flow that it passes. The targets are found like
this:
1. Start from the setting in which every free gate is nearest its present notch.
2. If its total is below the release, open one notch at a time. Of the gates whose next notch still
   gives a setting and doesn't pass the release, take the lowest. Ties go to the gate nearest the
   middle of the dam, then to the left. Stop when there's none.
3. If it's above:
   - Close one notch at a time. Of the gates whose closing still gives a setting and doesn't take
     the total below the release, take the highest. Ties go to the gate furthest from the middle,
     then to the right.
   - When there's none, and the total is still above, close one more. Of the gates that can close,
     take the one with the least `flow_per_notch`, and among equals go by the same order.
   - Then reopen what fits by step 2, taking no gate above where step 3 began.

With a `neighbor_gap` of 0, all gates take each of those notches together.

**Other targets may still come closer to the release.** If two gates of 200 and 300 a notch stand
at 2 2, with a `neighbor_gap` of 2, a release of 600 gets 1 1 and passes 500, though 0 2 passes 600.

A release exits with 1 for the first of these that applies:
- The present notches or a given target already rule out every order.
- There's no setting. The message names two gates that conflict.
- It's below every setting's total, or above them all. The message gives the least and the greatest,
  as in `700 to 1100`.
- It would move the gates, `neighbor_gap` is 0, and one notch of them all exceeds `flow_change`.

## Keeping a bay open
A low release shuts the bank bays first. To keep one running, give it a `keep_open`. Its neighbors
stay within `neighbor_gap` of it, and it opens further with the rest. Say that five gates of 100 a
notch stand at 4, with a `neighbor_gap` of 2, and the first has `"keep_open": 3`. A release of 500
gets the targets 3 1 1 0 0, and one of 399 is refused, since the least is 400.

A fixed gate stays fixed whatever its `keep_open`, so the field changes no order without a release.

Once an order is printed or saved, standard error gets a line for each gate that ends below its
`keep_open`, from the left and counting from 1. That goes for fixed gates too, and without a
release. The lines follow any release line, and the exit code is still 0.

    warning: gate 1 ends at 0, below its keep_open of 3

A free gate may stand below its `keep_open`, as when all the gates are shut, and step 1 then lifts
it. **But it can stay below, or even shut, if the release doesn't cover that lift.** Unless a given
target moves a gate, a release never opens a gate to lower the flow or closes one to raise it, and
the present flow moves nothing. So if no given target moves a gate, and step 1's total is above a
release that's within reach, the steps start from the present notches instead:
- Above the present flow, the bays go first. To *lift* a gate is to open it, and others only as far
  as `neighbor_gap` needs. Of the free gates below their `keep_open`, take the one whose lift to it
  adds the least flow, with ties to the left. Lift it as far toward it as the release allows,
  perhaps not at all, and repeat with the rest. Step 2 then spends what's left on any free gate,
  within the gap and its top notch.
- Below it, step 3 closes gates only as far as the least setting. One that's below that stays put.

If those five gates stand at 0 2 2 2 2, a release of 700 gets 0 2 2 2 1, one of 900 gets 1 2 2 2 2,
and it takes 1100 to get 3 2 2 2 2.

## Balance
The gates that have to open are a *bank* if they all have the same number of notches to go, and one
notch of all of them together is within `flow_change`. Their present notches and flows per notch may
differ. Then:
- Every opening stage moves all of those gates.
- There are as few such stages as `flow_change` and the nine-notch record allow, though splitting
  the bank might take fewer.
- Their steps differ by at most one notch, and the smaller steps come first.

The same goes, separately, for the gates that have to close. So five gates that each pass 100 a
notch, under a `flow_change` of 4500, go from 0 to 20 by `+6`, `+7` and `+7`.

In a direction whose gates aren't a bank, those with the furthest to go have the first chance to
move, and the planner tries to spread the change in flow over the stages. Those stages may still be
very unequal, even for gates that make the same move, and there may be more than the fewest.

Either way, opening and closing take turns: each stage comes from the direction that has done the
smaller share of its change in flow.

## How sure it is
**Proved.** The claims on the whole command are in src/main.stet.
- **What's written is right.** Read as the format lays it out, any order that's saved or printed
  keeps these rules for the request in the REQUEST file (src/rules.stet):
  - It starts at the present notches, and ends at exactly the targets. Any that you gave are kept.
  - Neighboring gates are within `neighbor_gap` at the start, and after every stage.
  - No stage changes the flow by more than `flow_change`.
  - A gate that's out of service never moves.
  - Every stage moves some gate, and only toward its target: never past it, and never back.

  A bank's records also keep the three rules under "Balance" (src/balance.stet). The text is a whole
  order with only one reading, and its stage numbers fit their five digits. No gate goes above its
  top notch.
- **An order ends at or below its release** (src/target_rules.stet), though the flow may be above it
  on the way. It ends short by less than one notch of the dam's largest gate, fixed or free, or of
  all gates together if `neighbor_gap` is 0. Other targets may come closer. Fixed gates end at their
  notches.
- **A release moves gates one way,** unless a target that you gave moves a gate. A release above the
  present flow closes no gate, one below it opens none, and the present flow itself moves nothing.
- **A release never closes a free gate to below its `keep_open`,** at any stage. One that starts
  below is lifted to it or above, unless every setting would exceed the release or break the one-way
  rule. **Then it can stay below, or shut, with exit 0 and a warning.** See "Keeping a bay open".
- **A release lifts a bay if it can.** If any targets within the limits, the release and the one-way
  rule would get a free gate from below its `keep_open` up to it, at least one gets there.
- **A release leaves no room for another notch,** unless a target that you gave moves a gate. No
  free gate could end a notch higher, with the others where they are, within the limits, the release
  and the one-way rule.
- **You're warned of every gate that ends below its `keep_open`.** Before exit 0, its line is sent
  to standard error, though it's lost if that can't be written.
- **If there's an order, you get one.** Exit 1 means that no order keeps the first four rules under
  "What's written is right", even one that takes gates the long way round. For a release, it means
  that it's out of reach, or that no targets which keep its rules above have such an order.
- **A refusal is true.** Its cause is true of the gates that it names, and its range is the least
  and the greatest total of any setting. Putting those into words is only tested.
- **A failure is put down to the right thing.** Once the command has started, exit 2 means that the
  command line or the REQUEST file was refused or couldn't be read. Exit 4 means that the old replay
  refused or misreported a right order.
- **The planner always finishes, and never panics.** No index, sum or conversion in the Stet code
  can fail.
- **The exit code tells what was written.** Apart from a call for help, exit 0 means that exactly
  one order was written. Before exit 1, 2 or 4, no file is changed and no order is printed. Exit 3
  means that the one attempt failed, which for a save includes looking at the `--out` file.
- **It goes where you asked:** to the `--out` file, once that was found not to be the request, or
  else to standard output. No other file is saved.

**Checked on every run.** The old replay plays the order, and the openings that it reports have to
keep the same five rules (src/safety.stet). It's proved that this check passes exactly when they do,
and that nothing is written unless it has passed.

**Where the proofs stop.**
- They go by `says` in src/order_format.stet and by src/rules.stet, which restate legacy/orders.h.
  Nothing is proved of the C code itself. It runs in a sandbox, and if it crashes, the command
  panics before it writes anything.
- They rely on Stet's library for the command line, for what JSON means and for reading and saving
  files, and suppose that memory and time don't run out.

**Only tested.**
- That the C replay plays an order as the format says, against a model, and that the format matches
  the old writer's byte for byte.
- The request's field names, ranges and defaults, and what each message says.
- Which of the targets that meet a release are chosen, against a slow model of the three steps. That
  includes which bays are lifted and how far, and what reopens when a given target moves a gate.
- That the warnings come in order, after any release line, and for no other gate.
- That an order for a descriptor goes after what its file holds, even with several runs at once.
- That `keep_open` changes no order without a release, on examples.
- Which of a release's refusals comes first, what its line on standard error says, and that its
  targets get the same order by hand.
- How gates that aren't a bank are grouped, on examples.
- That opening and closing take turns, and that the total flow stays within one `flow_change` of the
  range from its present value to its target, on random dams.
- That a crash, a failing disk or a second run never leaves part of an order in the file.

The longest possible order, of 63,936 stages, takes about four seconds. The slowest request found
takes 20 to 30: 64 gates of very unlike sizes, each going some 900 notches under tight limits.
