#!/usr/bin/env python3
"""Runs the largest requests through the built program, $PROGRAM.

The orders are judged here, by a replay that shares nothing with the program or the C module.
"""
import json
import os
import random
import subprocess
import time

GATES, TOP = 64, 999


def run(request):
    with open("request.json", "w") as file:
        json.dump(request, file)
    return subprocess.run(
        [os.environ["PROGRAM"], "request.json"], text=True, capture_output=True, check=True
    )


def check(name, present, target, flows, gap, flow_limit):
    gates = [
        {"present": p, "target": t, "flow_per_notch": f, "out_of_service": p == t}
        for p, t, f in zip(present, target, flows)
    ]
    started = time.monotonic()
    order = run({"limits": {"neighbor_gap": gap, "flow_change": flow_limit}, "gates": gates}).stdout
    seconds = time.monotonic() - started

    header, start, *records, end = order.splitlines()
    notches = [int(word) for word in start.split()[1:]]
    assert header == f"SPILLWAY {GATES}" and notches == present, name
    for number, record in enumerate(records, 1):
        label, step, group = record.split()
        assert label == f"{number:05}" and len(step) == 2 and len(group) == GATES, record
        moved = [gate for gate, mark in enumerate(group) if mark == "X"]
        for gate in moved:
            assert not gates[gate]["out_of_service"], record
            notches[gate] += int(step)
        assert 0 < abs(int(step)) * sum(flows[gate] for gate in moved) <= flow_limit, record
        assert all(abs(a - b) <= gap for a, b in zip(notches, notches[1:])), record

    assert notches == target and end == f"END {len(records):05}", name
    print(f"{name}: {len(records)} stages in {seconds:.1f} s")
    return len(records)


def check_release(name, gates, gap, flow_limit, release):
    """Checks the rules for a release, and that its targets get the same order by hand."""
    limits = {"neighbor_gap": gap, "flow_change": flow_limit}
    started = time.monotonic()
    answer = run({"limits": limits, "release": release, "gates": gates})
    seconds = time.monotonic() - started

    summary, *warnings = answer.stderr.splitlines()
    totals, listed = summary.split(", targets ")
    targets = [int(word) for word in listed.split()]
    flows = [gate["flow_per_notch"] for gate in gates]
    total = sum(flow * target for flow, target in zip(flows, targets))
    assert totals == f"release {total} of {release}" and len(targets) == GATES, name
    assert 0 <= release - total < (max(flows) if gap > 0 else sum(flows)), name

    for gate, target in zip(gates, targets):
        assert target >= min(gate["present"], gate.get("keep_open", 0)), name

    assert warnings == [
        f"warning: gate {number} ends at {target}, below its keep_open of {gate['keep_open']}"
        for number, (gate, target) in enumerate(zip(gates, targets), 1)
        if target < gate.get("keep_open", 0)
    ], name

    by_hand = [{"target": target, **gate} for gate, target in zip(gates, targets)]
    assert run({"limits": limits, "gates": by_hand}).stdout == answer.stdout, name
    print(f"{name}: {total} of {release} in {seconds:.1f} s")
    return targets


def dam(present, flows):
    return [{"present": p, "flow_per_notch": f} for p, f in zip(present, flows)]


def main():
    rng = random.Random(1)
    shut, full, huge = [0] * GATES, [TOP] * GATES, [1_000_000] * GATES
    mixed = [rng.randint(1, 1_000_000) for _ in range(GATES)]
    slope = [15 * gate for gate in range(GATES)]
    scattered = [rng.randint(0, TOP) for _ in range(GATES)]
    scattered[::8] = slope[::8]

    assert check("one notch at a time", shut, full, huge, 1, 1_000_000) == GATES * TOP
    assert check("all together", full, shut, huge, 0, 2**63 - 1) == TOP // 9
    assert check("a bank, one notch at a time", shut, full, mixed, TOP, 2 * sum(mixed) - 1) == TOP
    check("mixed gates", full, shut, mixed, 1, 1_000_000)
    check("a slope reversed", slope, slope[::-1], huge, 15, 1_999_999)
    check("scattered, with some out of service", slope, scattered, mixed, TOP, 5_000_000)

    check_release("the greatest release", dam(shut, huge), 1, 1_000_000, TOP * sum(huge))
    check_release("nearly no release", dam(full, mixed), 2**63 - 1, 2**63 - 1, 12_345_678)
    check_release("a release with no gap", dam(shut, mixed), 0, sum(mixed), TOP * sum(mixed) - 1)
    hindered = dam(slope, mixed)
    hindered[5]["out_of_service"] = True
    hindered[30]["target"] = 400
    hindered[50]["top_notch"] = 750
    check_release("a release around obstacles", hindered, 20, 5_000_000, 480 * sum(mixed))

    # The first bay's keep_open holds up every other gate. The last release doesn't lift it,
    # since a lower release opens no gate.
    for present, notches, first in [(TOP, 550, TOP), (0, 990, TOP), (900, 550, 900)]:
        kept = dam([present] * GATES, huge)
        kept[0]["keep_open"] = TOP
        name = f"a bay kept open, from {present} to about {notches}"
        assert check_release(name, kept, 15, 5_000_000, notches * sum(huge))[0] == first, name

    # Half the gates are shut bays, and the release covers the lifts of only some of them.
    bays = dam([0, TOP] * (GATES // 2), mixed)
    for bay in bays[::2]:
        bay["keep_open"] = TOP
    release = TOP * (sum(mixed[1::2]) + sum(mixed[::2]) // 2)
    assert TOP in check_release("many shut bays", bays, TOP, 5_000_000, release)[::2]


main()
