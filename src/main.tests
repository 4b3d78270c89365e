// These tests run the real main and the real C replay on a simulated machine.
import json
import server/scenarios {
  CommandResult, check_all_or_nothing, check_concurrent, main_host, read_file, run_command,
  start_command, write_file,
}
import ./commands {
  dam, flood_json, flood_order, flood_with, gate, lines, refused, released, run_release,
  run_request, warning,
}
import ./old_orders { Notch }

const release_json: Str = embed "../examples/release.json"
const earlier_order = "an earlier order\n"

// Runs a scene on a machine that has the command, the example requests and an earlier order.
fn with_tool(scene: fn()) {
  scenarios.run(
    main,
    autostart: false,
    files: [("flood.json", flood_json), ("release.json", release_json), ("order", earlier_order)],
    scene,
  )
}

// A replay that disagrees with the planner, as it would if either had a bug.
type FaultyReplay = refuses | stops_short | turns_back

FaultyReplay is OldOrders {
  forward write

  fn replay(self, _order: Str) -> List<List<Notch>> fails BadOrder {
    match self {
      :refuses => fail BadOrder { line: 3, reason: "no gate moves" }
      :stops_short => [[0, 0, 0, 2, 4]]
      :turns_back => [
        [0, 0, 0, 2, 4],
        [0, 0, 0, 2, 0],
        [0, 0, 0, 2, 1],
        [0, 0, 0, 2, 0],
        [2, 2, 2, 2, 0],
        [4, 4, 4, 2, 0],
        [6, 6, 5, 2, 0],
      ]
    }
  }
}

test "an order is printed, or saved" with scenarios {
  with_tool(() => {
    expect run_command("flood.json") == CommandResult { stdout: flood_order }
    expect run_command("flood.json --out order") == CommandResult {}
    expect read_file("order") == flood_order
  })
}

test "if there's no order, it says why and writes nothing" with scenarios {
  (request, reason) = each(
    (
      flood_with(flood => flood.gates[3].target = 3),
      "gate 4 is out of service, but its target isn't its present notch",
    ),
    (
      flood_with(flood => flood.gates[4].present = 6),
      "gates 4 and 5 are already further apart than neighbor_gap",
    ),
    (
      flood_with(flood => flood.gates[2].target = 6),
      "the targets of gates 3 and 4 are further apart than neighbor_gap",
    ),
    (
      flood_with(flood => flood.limits.flow_change = 149),
      "one notch of gate 5 changes the flow by more than flow_change",
    ),
  )

  with_tool(() => {
    for out in ["", "--out order", "--out new"] {
      expect run_request(request, out) == refused(1, "no order: {reason}")
    }

    expect read_file("order") == earlier_order and read_file("new") is none
  })
}

test "a request that can't be read is refused" with scenarios {
  with_tool(() => {
    expect run_request(flood_with(flood => flood.gates[4].flow_per_notch = 0))
      == refused(2, `request.json: "gates[4].flow_per_notch": must be 1 to 1000000`)
    expect run_request(flood_with(flood => flood.gates[2].target = none))
      == refused(2, `request.json: "gates[2].target": is needed`)
    expect run_command("missing") == refused(2, `"missing": no such file or folder`)
    expect run_command("").exit_code == 2
  })
}

test "a target above its gate's top notch is refused" with scenarios {
  with_tool(() => {
    expect run_request(dam(2, 1000, [gate(0, target: 4), gate(0, target: 5, top_notch: 4)]))
      == refused(
        2,
        `request.json: "gates[1]": must not have a present or target above its top_notch`,
      )
  })
}

test "the order never replaces its request" with scenarios {
  with_tool(() => {
    expect run_command("flood.json --out ./flood.json")
      == refused(2, "--out would overwrite the request")
    expect read_file("flood.json") == flood_json
  })
}

test "an order that can't be saved or printed is reported" with scenarios {
  with_tool(() => {
    expect run_command("flood.json --out missing/order")
      == refused(3, `can't write the order: "missing/order": no such file or folder`)

    process = start_command("flood.json")
    process.close_output()
    expect process.wait_for_exit(1m) == 3
  })
}

test "an --out that can't be reached is a failed save, and not a bad request" with scenarios {
  with_tool(() => {
    main_host().edit_disk(disk => { disk.denied = ["order"] })
    expect run_command("flood.json --out order")
      == refused(3, `can't write the order: "order": access is denied`)

    impossible = flood_with(flood => flood.limits.flow_change = 149)
    expect run_request(impossible, "--out order").exit_code == 1
  })
}

test "whatever fails, the file holds the earlier order or the whole new one" with scenarios {
  with_tool(() => check_all_or_nothing("flood.json --out order"))
}

test "two runs that save to one file leave one whole order" with scenarios {
  with_tool(() => {
    write_file("gentle.json", json.encode(flood_with(flood => flood.limits.flow_change = 300)))
    check_concurrent("flood.json --out order", "gentle.json --out order")
  })
}

test "the targets for a release are told once its order is printed or saved" with scenarios {
  order = lines([
    "SPILLWAY 05",
    "FROM 000 000 000 000 000",
    "00001 +2 XXXX.",
    "00002 +2 .XX.X",
    "00003 +1 X..XX",
    "END 00003",
  ])
  stderr = "release 1700 of 1750, targets 3 4 4 3 3\n"
  with_tool(() => {
    expect run_command("release.json") == CommandResult { stdout: order, stderr }
    expect run_command("release.json --out order") == CommandResult { stderr }
    expect read_file("order") == order
    expect run_command("release.json --out missing/order")
      == refused(3, `can't write the order: "missing/order": no such file or folder`)
  })
}

test "a release ramps around a jammed bay" with scenarios {
  gates = [gate(0), gate(0), gate(0, out_of_service: true)] + List.filled(4, gate(0))
  with_tool(() => {
    expect run_release(2, 1500, 2400, gates)
      == released("release 2400 of 2400, targets 4 2 0 2 4 6 6", [
        "SPILLWAY 07",
        "FROM 000 000 000 000 000 000 000",
        "00001 +2 X...XXX",
        "00002 +2 ...XXXX",
        "00003 +2 XX...XX",
        "END 00003",
      ])
  })
}

test "a lower release closes gates from the banks inward" with scenarios {
  with_tool(() => {
    expect run_release(2, 600, 2150, List.filled(6, gate(5)))
      == released("release 2100 of 2150, targets 3 4 4 4 3 3", [
        "SPILLWAY 06",
        "FROM 005 005 005 005 005 005",
        "00001 -1 X.X.XX",
        "00002 -1 XX.XXX",
        "END 00002",
      ])
  })
}

test "a release is made up by the gates that are small enough, and below their tops"
    with scenarios {
  gates = [gate(2), gate(2, flow: 350), gate(2, top_notch: 3), gate(2, flow: 900)]
  with_tool(() => {
    expect run_release(2, 800, 3240, gates) == released("release 3200 of 3240, targets 4 2 3 2", [
      "SPILLWAY 04",
      "FROM 002 002 002 002",
      "00001 +1 X...",
      "00002 +1 X.X.",
      "END 00002",
    ])
  })
}

test "the other gates make up for one that's given a target" with scenarios {
  gates = [gate(4, target: 0)] + List.filled(5, gate(4))
  with_tool(() => {
    expect run_release(3, 400, 2400, gates)
      == released("release 2400 of 2400, targets 0 3 6 5 5 5", [
        "SPILLWAY 06",
        "FROM 004 004 004 004 004 004",
        "00001 +1 ..XX..",
        "00002 -1 XX....",
        "00003 +1 ..X.XX",
        "00004 -3 X.....",
        "END 00004",
      ])
  })
}

test "with a gap of 0, a release moves all gates together" with scenarios {
  with_tool(() => {
    expect run_release(0, 800, 1990, List.filled(4, gate(1)))
      == released("release 1600 of 1990, targets 4 4 4 4", [
        "SPILLWAY 04",
        "FROM 001 001 001 001",
        "00001 +1 XXXX",
        "00002 +2 XXXX",
        "END 00002",
      ])
  })
}

test "a release that's out of reach is refused, with the least and greatest totals" with scenarios {
  release = each(699, 1101)
  with_tool(() => {
    expect run_release(1, 500, release, [gate(3), gate(3, out_of_service: true), gate(3)])
      == refused(
        1,
        "no order: a release of {release} is out of reach: the gates can be set to pass 700 to 1100",
      )
  })
}

test "if there's no setting, two gates that conflict are named" with scenarios {
  with_tool(() => {
    expect run_release(1, 500, 0, [gate(3, top_notch: 4), gate(3), gate(3, target: 7)]) == refused(
      1,
      "no order: gates 1 and 3 would end further apart than neighbor_gap allows: "
        + "gate 3 is fixed at notch 7, and gate 1 can't be above 4",
    )
  })
}

test "an obstacle comes first if it's in the present notches or a given target" with scenarios {
  together =
    "neighbor_gap is 0, so all gates move together, and one notch of all exceeds flow_change"
  with_tool(() => {
    expect run_release(1, 500, 9999, [gate(0, out_of_service: true), gate(2, out_of_service: true)])
      == refused(1, "no order: gates 1 and 2 are already further apart than neighbor_gap")
    expect run_release(1, 500, 9999, [
      gate(0, out_of_service: true),
      gate(0, target: 5, out_of_service: true),
    ]) == refused(1, "no order: gate 2 is out of service, but its target isn't its present notch")
    expect run_release(0, 199, 9999, [gate(0), gate(0, target: 5)])
      == refused(1, "no order: {together}")

    // Here it's the release that would move the gates.
    expect run_release(0, 199, 999_999, [gate(0), gate(0)]).stderr.contains("0 to 199800")
    expect run_release(0, 199, 200, [gate(0), gate(0)]) == refused(1, "no order: {together}")
    expect run_release(0, 199, 199, [gate(0), gate(0)])
      == released("release 0 of 199, targets 0 0", ["SPILLWAY 02", "FROM 000 000", "END 00000"])
  })
}

test "a low release leaves a bay at its keep_open" with scenarios {
  with_tool(() => {
    expect run_release(2, 1000, 500, [gate(4, keep_open: 3)] + List.filled(4, gate(4)))
      == released("release 500 of 500, targets 3 1 1 0 0", [
        "SPILLWAY 05",
        "FROM 004 004 004 004 004",
        "00001 -2 ..XXX",
        "00002 -2 .X.XX",
        "00003 -1 XXX..",
        "END 00003",
      ])
  })
}

test "from shut gates, a bay opens to its keep_open first" with scenarios {
  with_tool(() => {
    expect run_release(2, 1000, 650, [gate(0, keep_open: 3)] + List.filled(4, gate(0)))
      == released("release 600 of 650, targets 3 1 1 1 0", [
        "SPILLWAY 05",
        "FROM 000 000 000 000 000",
        "00001 +1 XXXX.",
        "00002 +2 X....",
        "END 00002",
      ])
  })
}

test "in a flood, a bay that's kept open opens further with the rest" with scenarios {
  with_tool(() => {
    expect run_release(2, 1000, 2500, [gate(3, keep_open: 3), gate(1), gate(1), gate(1), gate(0)])
      == released("release 2500 of 2500, targets 5 5 5 5 5", [
        "SPILLWAY 05",
        "FROM 003 001 001 001 000",
        "00001 +2 .XXXX",
        "00002 +2 XXXXX",
        "00003 +1 ....X",
        "END 00003",
      ])
  })
}

test "a fixed gate may end below its keep_open" with scenarios {
  gates = [gate(2, out_of_service: true, keep_open: 4)]
    + List.filled(3, gate(2))
    + [gate(2, target: 0, keep_open: 2)]
  with_tool(() => {
    expect run_release(2, 1000, 1100, gates)
      == released(
        "release 1100 of 1100, targets 2 3 4 2 0",
        [
          "SPILLWAY 05",
          "FROM 002 002 002 002 002",
          "00001 +1 ..X..",
          "00002 -2 ....X",
          "00003 +1 .XX..",
          "END 00003",
        ],
        warnings: [warning(1, 2, 4), warning(5, 0, 2)],
      )
  })
}

test "the least total in a refusal counts keep_open" with scenarios {
  sloped = [gate(4, top_notch: 7, keep_open: 3)] + List.filled(4, gate(4, top_notch: 7))
  level = [gate(5, top_notch: 9), gate(5, top_notch: 9, keep_open: 2), gate(5, top_notch: 9)]
  out_of_reach = "is out of reach: the gates can be set to pass"
  with_tool(() => {
    expect run_release(2, 1000, 399, sloped)
      == refused(1, "no order: a release of 399 {out_of_reach} 400 to 3500")
    expect run_release(0, 1000, 599, level)
      == refused(1, "no order: a release of 599 {out_of_reach} 600 to 2700")
  })
}

test "a conflict names a free gate's keep_open, and doesn't call it fixed" with scenarios {
  with_tool(() => {
    expect run_release(2, 1000, 700, [gate(5, keep_open: 5), gate(4), gate(3, target: 0)])
      == refused(
        1,
        "no order: gates 1 and 3 would end further apart than neighbor_gap allows: "
          + "gate 1 has a keep_open of 5, and gate 3 can't be above 0",
      )
  })
}

test "a keep_open above its gate's top notch is refused" with scenarios {
  gates = [gate(0, top_notch: 4, keep_open: 5), gate(0), gate(0)]
  with_tool(() => {
    expect run_release(2, 1000, 900, gates)
      == refused(2, `request.json: "gates[0]": must not have a keep_open above its top_notch`)
  })
}

test "keep_open changes no order for a request without a release" with scenarios {
  kept = flood_with(flood => {
    for edit bay in flood.gates { bay.keep_open = 9 }
  })

  with_tool(() => {
    warnings = [
      warning(1, 6, 9),
      warning(2, 6, 9),
      warning(3, 5, 9),
      warning(4, 2, 9),
      warning(5, 0, 9),
    ]
    expect run_request(kept) == CommandResult { stdout: flood_order, stderr: lines(warnings) }
  })
}

test "a bay that a lower release leaves shut is warned of, after the release line" with scenarios {
  with_tool(() => {
    expect run_release(2, 1000, 700, [gate(0, keep_open: 3)] + List.filled(4, gate(2)))
      == released(
        "release 700 of 700, targets 0 2 2 2 1",
        ["SPILLWAY 05", "FROM 000 002 002 002 002", "00001 -1 ....X", "END 00001"],
        warnings: ["warning: gate 1 ends at 0, below its keep_open of 3"],
      )
  })
}

test "a bay that's shut by hand is warned of, once the order is printed or saved" with scenarios {
  order = lines(["SPILLWAY 03", "FROM 004 002 002", "00001 -4 X..", "END 00001"])
  gates = [gate(4, target: 0, keep_open: 3)] + List.filled(2, gate(2, target: 2))
  request = dam(2, 1000, gates)
  stderr = lines([warning(1, 0, 3)])
  with_tool(() => {
    expect run_request(request) == CommandResult { stdout: order, stderr }
    expect run_request(request, "--out order") == CommandResult { stderr }
    expect read_file("order") == order
    expect run_request(request, "--out missing/order")
      == refused(3, `can't write the order: "missing/order": no such file or folder`)
  })
}

test "a higher release lifts the bays that it can, and warns of the rest" with scenarios {
  two_bays = [gate(0, keep_open: 1), gate(2), gate(2), gate(0), gate(0, keep_open: 3)]
  one_bay = [gate(0, keep_open: 3), gate(0), gate(1), gate(1), gate(1), gate(0), gate(0)]
  far_bays = [
    gate(0, keep_open: 3),
    gate(0),
    gate(2),
    gate(2),
    gate(2),
    gate(1),
    gate(0, keep_open: 2),
  ]
  large_bay = [gate(0, flow: 1000, keep_open: 1)] + List.filled(4, gate(2))
  with_tool(() => {
    expect run_release(2, 1000, 500, two_bays)
      == released(
        "release 500 of 500, targets 1 2 2 0 0",
        ["SPILLWAY 05", "FROM 000 002 002 000 000", "00001 +1 X....", "END 00001"],
        warnings: [warning(5, 0, 3)],
      )

    expect run_release(2, 1000, 400, one_bay)
      == released(
        "release 400 of 400, targets 1 0 1 1 1 0 0",
        ["SPILLWAY 07", "FROM 000 000 001 001 001 000 000", "00001 +1 X......", "END 00001"],
        warnings: [warning(1, 1, 3)],
      )

    expect run_release(2, 1000, 1000, far_bays)
      == released(
        "release 1000 of 1000, targets 1 0 2 2 2 1 2",
        [
          "SPILLWAY 07",
          "FROM 000 000 002 002 002 001 000",
          "00001 +1 ......X",
          "00002 +1 X.....X",
          "END 00002",
        ],
        warnings: [warning(1, 1, 3)],
      )

    expect run_release(2, 1000, 1700, large_bay)
      == released(
        "release 1700 of 1700, targets 0 2 4 6 5",
        [
          "SPILLWAY 05",
          "FROM 000 002 002 002 002",
          "00001 +2 ...XX",
          "00002 +2 ..XX.",
          "00003 +1 ....X",
          "END 00003",
        ],
        warnings: [warning(1, 0, 1)],
      )
  })
}

test "a lower release of unlike gates keeps the river running" with scenarios {
  mixed = [gate(1), gate(1, flow: 350), gate(3), gate(3, flow: 350)]
  one_large = [gate(1, flow: 10), gate(1, flow: 10), gate(1, flow: 1000)]
  with_tool(() => {
    expect run_release(2, 1000, 300, mixed) == released("release 300 of 300, targets 1 0 2 0", [
      "SPILLWAY 04",
      "FROM 001 001 003 003",
      "00001 -1 .XXX",
      "00002 -2 ...X",
      "END 00002",
    ])

    expect run_release(2, 1000, 1019, one_large)
      == released("release 1010 of 1019, targets 0 1 1", [
        "SPILLWAY 03", "FROM 001 001 001", "00001 -1 X..", "END 00001",
      ])
  })
}

test "an order that fails its check isn't written" with scenarios {
  (replay, reason) = each(
    (FaultyReplay.refuses, "the old replay stopped at line 3: no gate moves"),
    (FaultyReplay.stops_short, "it doesn't end at the target openings"),
    (FaultyReplay.turns_back, "it moves a gate away from its target"),
  )

  with OldOrders = replay {
    with_tool(() => {
      failed = refused(4, "the planned order failed its check: {reason}")
      for out in ["", "--out order"] {
        expect run_command("flood.json {out}") == failed
        expect run_request(flood_with(flood => flood.release = 1900), out) == failed
      }

      expect read_file("order") == earlier_order
    })
  }
}
