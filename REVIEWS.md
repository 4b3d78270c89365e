# Reviews

## 2027-01-09, after `keep_open` (71e0e48)
**No bug found.**

### What was tried
All of it went through the built program.
- About 144,000 random requests of up to 23 gates, against a separate model of README.md's steps
  and a separate replay. They mixed releases, `keep_open`, top notches, fixed gates, ties and a gap
  of 0. Every target, kind of refusal and range agreed, and every order kept its limits. A sample of
  the releases got the same order by hand. The 24 given cases pass.
- About 700 requests of 64 gates, most going hundreds of notches under tight limits. The slowest
  took 14 s, which is within what README.md says.
- Requests with wrong types, huge numbers, repeated or misspelled fields, a byte-order mark or a
  million gates. One cut short at every byte, one doubled, one inside another, one replaced during
  the run, and an order piped back in.
- An `--out` that's a link, a pipe, a folder, or the request by another name. Closed and full
  streams, a save that fails partway, 40 saves at once, and killing the command or the replay's
  process during planning. No saved file held part of an order, and the request was never harmed.

### Gaps for the owner to decide
These follow the documents, but could hurt a user. Gates pass 100 a notch, with a `neighbor_gap` of
2 and a `flow_change` of 1000, unless it says otherwise.

1. **A release can leave the fish-pass bay shut, with exit 0 and no warning.** This is the open
   question in NOTES.md. From 0 2 2 2 2, with a `keep_open` of 3 on the first gate, a release of 700
   gets 0 2 2 2 1, where the ticket's steps give 3 1 1 1 1. Only the list of targets shows it.
   Should the bay come before rule 12? These cases bear on that:
   - A release of 399 is refused because the least is 400, which is the total of 3 1 0 0 0. But
     asking for 400 then gets 0 1 1 1 1.
   - Giving the last gate a `target` of 1, which is where 700 takes it anyway, changes the answer to
     3 1 1 1 1.
   - A higher release can go to a neighbor instead. From 0 0 1 2 3 4 4, with a gap of 1 and the same
     `keep_open`, 1500 gets 0 1 1 2 3 4 4, though the bay could have taken that notch.
2. **`keep_open` doesn't protect a fixed gate,** as the ticket asks. A bay at 4 with a `keep_open`
   of 3 and a `target` of 0 is shut with exit 0, with or without a release. Should that get a
   warning?
3. **A slightly lower release can cut off nearly all the flow,** if the gates are very unlike. Three
   gates of 10, 10 and 1000 a notch stand at 1 1 1 and pass 1020. A release of 1019 gets 1 1 0,
   which passes 20, though 0 1 1 passes 1010. That keeps step 3 and rule 10, and standard error
   gives the total. Should closing prefer a gate that comes closer?
4. **The flow can rise on the way to a lower release,** if a given target moves a gate. In the
   second case under 1, it goes from 800 up to 1100, and then down to 700. That's within the one
   `flow_change` that README.md allows. Should closing go first when the release is lower?
5. **`--out /dev/fd/3 3>>log` erases what was in the log,** with exit 0, while `--out /dev/stdout
   >>log` adds to it. README.md says of both only that they're written directly. Should they both
   append?

Nearly a bank, a pipe at `--out` and printing that's cut short behave as the owner has settled.

## 2027-01-09, a second look (4be0e44)
**One bug found,** which takes two gates with a `keep_open`. Gates pass 100 a notch, with a
`neighbor_gap` of 2 and a `flow_change` of 1000, unless it says otherwise.

### Bug: a second bay's `keep_open` leaves the first bay shut, against rule 14
```json
{
  "limits": { "neighbor_gap": 2, "flow_change": 1000 },
  "release": 500,
  "gates": [
    { "present": 0, "flow_per_notch": 100, "keep_open": 1 },
    { "present": 2, "flow_per_notch": 100 },
    { "present": 2, "flow_per_notch": 100 },
    { "present": 0, "flow_per_notch": 100 },
    { "present": 0, "flow_per_notch": 100, "keep_open": 3 }
  ]
}
```
- **The right answer** is the targets 1 2 2 0 0. Rule 14 in NOTES.md has every free gate end at its
  `keep_open` or above, "unless rules 10 and 12 leave no way to get it there". The release allows one
  more notch. That can't get gate 5 there, but it does get gate 1 there, and keeps both rules. The
  program gives just that answer if gate 5 has no `keep_open`.
- **What it did:** exit 0, the one stage `+1 ...X.`, and `release 500 of 500, targets 0 2 2 1 0`.
  Both bays stay shut, and the notch goes to a gate that has no `keep_open`.

This isn't the first review's gap 1, where rule 12 leaves no way. The steps in README.md's "Keeping
a bay open" do give the program's answer, so the two documents disagree. If the owner meant rule 14
only of all the bays at once, as it's proved, then the fault is in the rule's words. They also don't
say what happens if either bay can be lifted but not both: 0 2 2 2 0, with a `keep_open` of 1 at each
end and a release of 700, gets 1 2 2 2 0.

### What was tried
The first review compared the program with README.md's steps. This one went by the words of
NOTES.md's rules, and tried the released build. The bug and the gaps show in `stet build`'s too.
- 30,000 requests of up to five gates, with one or two bays kept open, against a search of every
  place where the gates could end. Rules 7 and 10 to 12 always held. The bug showed in 33. The same
  release was then asked for again, from where the order had left the gates.
- 20,000 requests with given targets, for taking turns, for the flow on the way, and against the old
  writer's number of stages.
- A search of some 2,000 requests for the slowest.
- Numbers such as `5e2`, `500.0` and `-0`, escaped field names, UTF-16 and deep nesting.
- Odd command lines, and Chinese, non-UTF-8 and 255-byte file names. Starting through a link, from a
  deleted folder, with no environment, or with few file descriptors.
- A terminal, a non-blocking pipe, a reader or a request that's 100 s late, interrupts, and a run
  that's suspended for 70 s. Every order came whole, or the earlier file was left as it was.

### More gaps for the owner to decide
The first review's five still stand.

6. **A large bay's `keep_open` can stop a higher release from moving any gate.** From 0 2 2 2 2,
   where the first gate passes 1000 a notch and has a `keep_open` of 1, a release of 1700 gets an
   order with no stages, exit 0 and `release 800 of 1700`. The bay stays shut, and the flow isn't
   raised either. Without the `keep_open` it gets exactly 1700. That keeps rule 10 and README.md.
   Should the other gates make up the release when the bay can't be lifted?
7. **Asking for the same release again can move the gates again.** Two gates of 100 and 350 a notch
   stand at 1 2, with a gap of 3. A release of 750 gets 1 1, which passes 450. From there, 750 gets
   4 1, which passes 750. That follows from step 3 and rule 12, like gap 3.
8. **Messages count gates in two ways.** The second gate is `gate 2` after exit 1, and `gates[1]`
   after exit 2. README.md doesn't say so, and a dispatcher could mend the wrong gate.
9. **The slowest request now found takes 28 s,** where README.md says about fifteen. Its 64 gates
   stand at 0 to 63, and each opens by 936. They pass 1 and 1,000,000 a notch by turns, with a gap
   of 1 and a `flow_change` of 1,000,000. No real dam is like that.
