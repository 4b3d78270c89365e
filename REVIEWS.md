# Reviews

## 2027-01-09, after `keep_open` (71e0e48)
**No bug found.**

### What was tried
All of it went through the built program.
- About 144,000 random requests of up to 23 gates, against a separate model of README.md's steps
  and a separate replay. They mixed releases, `keep_open`, top notches, fixed gates, ties and a gap
  of 0. Every target, kind of refusal and range agreed, and every order kept its limits. A sample of
  the releases got the same order by hand. The 24 given cases pass.
- About 700 requests of 64 gates, most going hundreds of notches under tight limits. The slowest
  took 14 s, which is within what README.md says.
- Requests with wrong types, huge numbers, repeated or misspelled fields, a byte-order mark or a
  million gates. One cut short at every byte, one doubled, one inside another, one replaced during
  the run, and an order piped back in.
- An `--out` that's a link, a pipe, a folder, or the request by another name. Closed and full
  streams, a save that fails partway, 40 saves at once, and killing the command or the replay's
  process during planning. No saved file held part of an order, and the request was never harmed.

### Gaps for the owner to decide
These follow the documents, but could hurt a user. Gates pass 100 a notch, with a `neighbor_gap` of
2 and a `flow_change` of 1000, unless it says otherwise.

1. **A release can leave the fish-pass bay shut, with exit 0 and no warning.** This is the open
   question in NOTES.md. From 0 2 2 2 2, with a `keep_open` of 3 on the first gate, a release of 700
   gets 0 2 2 2 1, where the ticket's steps give 3 1 1 1 1. Only the list of targets shows it.
   Should the bay come before rule 12? These cases bear on that:
   - A release of 399 is refused because the least is 400, which is the total of 3 1 0 0 0. But
     asking for 400 then gets 0 1 1 1 1.
   - Giving the last gate a `target` of 1, which is where 700 takes it anyway, changes the answer to
     3 1 1 1 1.
   - A higher release can go to a neighbor instead. From 0 0 1 2 3 4 4, with a gap of 1 and the same
     `keep_open`, 1500 gets 0 1 1 2 3 4 4, though the bay could have taken that notch.
2. **`keep_open` doesn't protect a fixed gate,** as the ticket asks. A bay at 4 with a `keep_open`
   of 3 and a `target` of 0 is shut with exit 0, with or without a release. Should that get a
   warning?
3. **A slightly lower release can cut off nearly all the flow,** if the gates are very unlike. Three
   gates of 10, 10 and 1000 a notch stand at 1 1 1 and pass 1020. A release of 1019 gets 1 1 0,
   which passes 20, though 0 1 1 passes 1010. That keeps step 3 and rule 10, and standard error
   gives the total. Should closing prefer a gate that comes closer?
4. **The flow can rise on the way to a lower release,** if a given target moves a gate. In the
   second case under 1, it goes from 800 up to 1100, and then down to 700. That's within the one
   `flow_change` that README.md allows. Should closing go first when the release is lower?
5. **`--out /dev/fd/3 3>>log` erases what was in the log,** with exit 0, while `--out /dev/stdout
   >>log` adds to it. README.md says of both only that they're written directly. Should they both
   append?

Nearly a bank, a pipe at `--out` and printing that's cut short behave as the owner has settled.
