#!/usr/bin/env python3
"""Runs the largest requests through the built program, $PROGRAM.

The orders are judged here, by a replay that shares nothing with the program or the C module.
"""
import json
import os
import random
import subprocess
import time

GATES, TOP = 64, 999


def check(name, present, target, flows, gap, flow_limit):
    gates = [
        {"present": p, "target": t, "flow_per_notch": f, "out_of_service": p == t}
        for p, t, f in zip(present, target, flows)
    ]
    with open("request.json", "w") as file:
        json.dump({"limits": {"neighbor_gap": gap, "flow_change": flow_limit}, "gates": gates}, file)

    started = time.monotonic()
    order = subprocess.check_output([os.environ["PROGRAM"], "request.json"], text=True)
    seconds = time.monotonic() - started

    header, start, *records, end = order.splitlines()
    notches = [int(word) for word in start.split()[1:]]
    assert header == f"SPILLWAY {GATES}" and notches == present, name
    for number, record in enumerate(records, 1):
        label, step, group = record.split()
        assert label == f"{number:05}" and len(step) == 2 and len(group) == GATES, record
        moved = [gate for gate, mark in enumerate(group) if mark == "X"]
        for gate in moved:
            assert not gates[gate]["out_of_service"], record
            notches[gate] += int(step)
        assert 0 < abs(int(step)) * sum(flows[gate] for gate in moved) <= flow_limit, record
        assert all(abs(a - b) <= gap for a, b in zip(notches, notches[1:])), record

    assert notches == target and end == f"END {len(records):05}", name
    print(f"{name}: {len(records)} stages in {seconds:.1f} s")
    return len(records)


def main():
    rng = random.Random(1)
    shut, full, huge = [0] * GATES, [TOP] * GATES, [1_000_000] * GATES
    mixed = [rng.randint(1, 1_000_000) for _ in range(GATES)]
    slope = [15 * gate for gate in range(GATES)]
    scattered = [rng.randint(0, TOP) for _ in range(GATES)]
    scattered[::8] = slope[::8]

    assert check("one notch at a time", shut, full, huge, 1, 1_000_000) == GATES * TOP
    assert check("all together", full, shut, huge, 0, 2**63 - 1) == TOP // 9
    assert check("a bank, one notch at a time", shut, full, mixed, TOP, 2 * sum(mixed) - 1) == TOP
    check("mixed gates", full, shut, mixed, 1, 1_000_000)
    check("a slope reversed", slope, slope[::-1], huge, 15, 1_999_999)
    check("scattered, with some out of service", slope, scattered, mixed, TOP, 5_000_000)


main()
