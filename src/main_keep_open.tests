// Tests of the whole command, for gates with a keep_open and their warnings.
import server/scenarios { CommandResult, read_file }
import ./commands {
  dam, flood_order, flood_with, gate, lines, refused, released, run_release, run_request, warning,
}
import ./main { with_tool }

test "a low release leaves a bay at its keep_open" with scenarios {
  with_tool(() => {
    expect run_release(2, 1000, 500, [gate(4, keep_open: 3)] + List.filled(4, gate(4)))
      == released("release 500 of 500, targets 3 1 1 0 0", [
        "SPILLWAY 05",
        "FROM 004 004 004 004 004",
        "00001 -2 ..XXX",
        "00002 -2 .X.XX",
        "00003 -1 XXX..",
        "END 00003",
      ])
  })
}

test "from shut gates, a bay opens to its keep_open first" with scenarios {
  with_tool(() => {
    expect run_release(2, 1000, 650, [gate(0, keep_open: 3)] + List.filled(4, gate(0)))
      == released("release 600 of 650, targets 3 1 1 1 0", [
        "SPILLWAY 05",
        "FROM 000 000 000 000 000",
        "00001 +1 XXXX.",
        "00002 +2 X....",
        "END 00002",
      ])
  })
}

test "in a flood, a bay that's kept open opens further with the rest" with scenarios {
  with_tool(() => {
    expect run_release(2, 1000, 2500, [gate(3, keep_open: 3), gate(1), gate(1), gate(1), gate(0)])
      == released("release 2500 of 2500, targets 5 5 5 5 5", [
        "SPILLWAY 05",
        "FROM 003 001 001 001 000",
        "00001 +2 .XXXX",
        "00002 +2 XXXXX",
        "00003 +1 ....X",
        "END 00003",
      ])
  })
}

test "a fixed gate may end below its keep_open" with scenarios {
  gates = [gate(2, out_of_service: true, keep_open: 4)]
    + List.filled(3, gate(2))
    + [gate(2, target: 0, keep_open: 2)]
  with_tool(() => {
    expect run_release(2, 1000, 1100, gates)
      == released(
        "release 1100 of 1100, targets 2 3 4 2 0",
        [
          "SPILLWAY 05",
          "FROM 002 002 002 002 002",
          "00001 +1 ..X..",
          "00002 -2 ....X",
          "00003 +1 .XX..",
          "END 00003",
        ],
        warnings: [warning(1, 2, 4), warning(5, 0, 2)],
      )
  })
}

test "the least total in a refusal counts keep_open" with scenarios {
  sloped = [gate(4, top_notch: 7, keep_open: 3)] + List.filled(4, gate(4, top_notch: 7))
  level = [gate(5, top_notch: 9), gate(5, top_notch: 9, keep_open: 2), gate(5, top_notch: 9)]
  out_of_reach = "is out of reach: the gates can be set to pass"
  with_tool(() => {
    expect run_release(2, 1000, 399, sloped)
      == refused(1, "no order: a release of 399 {out_of_reach} 400 to 3500")
    expect run_release(0, 1000, 599, level)
      == refused(1, "no order: a release of 599 {out_of_reach} 600 to 2700")
  })
}

test "a conflict names a free gate's keep_open, and doesn't call it fixed" with scenarios {
  with_tool(() => {
    expect run_release(2, 1000, 700, [gate(5, keep_open: 5), gate(4), gate(3, target: 0)])
      == refused(
        1,
        "no order: gates 1 and 3 would end further apart than neighbor_gap allows: "
          + "gate 1 has a keep_open of 5, and gate 3 can't be above 0",
      )
  })
}

test "a keep_open above its gate's top notch is refused" with scenarios {
  gates = [gate(0, top_notch: 4, keep_open: 5), gate(0), gate(0)]
  with_tool(() => {
    expect run_release(2, 1000, 900, gates)
      == refused(2, `request.json: "gates[0]": must not have a keep_open above its top_notch`)
  })
}

test "keep_open changes no order for a request without a release" with scenarios {
  kept = flood_with(flood => {
    for edit bay in flood.gates { bay.keep_open = 9 }
  })

  with_tool(() => {
    warnings = [
      warning(1, 6, 9),
      warning(2, 6, 9),
      warning(3, 5, 9),
      warning(4, 2, 9),
      warning(5, 0, 9),
    ]
    expect run_request(kept) == CommandResult { stdout: flood_order, stderr: lines(warnings) }
  })
}

test "a bay that a lower release leaves shut is warned of, after the release line" with scenarios {
  with_tool(() => {
    expect run_release(2, 1000, 700, [gate(0, keep_open: 3)] + List.filled(4, gate(2)))
      == released(
        "release 700 of 700, targets 0 2 2 2 1",
        ["SPILLWAY 05", "FROM 000 002 002 002 002", "00001 -1 ....X", "END 00001"],
        warnings: ["warning: gate 1 ends at 0, below its keep_open of 3"],
      )
  })
}

test "the present flow moves nothing, even to lift a bay" with scenarios {
  with_tool(() => {
    expect run_release(2, 1000, 800, [gate(0, keep_open: 3)] + List.filled(4, gate(2)))
      == released(
        "release 800 of 800, targets 0 2 2 2 2",
        ["SPILLWAY 05", "FROM 000 002 002 002 002", "END 00000"],
        warnings: [warning(1, 0, 3)],
      )
  })
}

test "if a given target moves a gate, a lower release lifts a bay and closes the rest"
    with scenarios {
  gates = [gate(0, keep_open: 3), gate(2), gate(2), gate(2), gate(2, target: 1)]
  with_tool(() => {
    expect run_release(2, 1000, 700, gates) == released("release 700 of 700, targets 3 1 1 1 1", [
      "SPILLWAY 05",
      "FROM 000 002 002 002 002",
      "00001 +3 X....",
      "00002 -1 .XXXX",
      "END 00002",
    ])
  })
}

test "if a release covers either of two bays, the left is lifted" with scenarios {
  gates = [gate(0, keep_open: 1), gate(2), gate(2), gate(2), gate(0, keep_open: 1)]
  with_tool(() => {
    expect run_release(2, 1000, 700, gates)
      == released(
        "release 700 of 700, targets 1 2 2 2 0",
        ["SPILLWAY 05", "FROM 000 002 002 002 000", "00001 +1 X....", "END 00001"],
        warnings: [warning(5, 0, 1)],
      )
  })
}

test "a bay that's shut by hand is warned of, once the order is printed or saved" with scenarios {
  order = lines(["SPILLWAY 03", "FROM 004 002 002", "00001 -4 X..", "END 00001"])
  gates = [gate(4, target: 0, keep_open: 3)] + List.filled(2, gate(2, target: 2))
  request = dam(2, 1000, gates)
  stderr = lines([warning(1, 0, 3)])
  with_tool(() => {
    expect run_request(request) == CommandResult { stdout: order, stderr }
    expect run_request(request, "--out order") == CommandResult { stderr }
    expect read_file("order") == order
    expect run_request(request, "--out missing/order")
      == refused(3, `can't write the order: "missing/order": no such file or folder`)
  })
}

test "a higher release lifts the bays that it can, and warns of the rest" with scenarios {
  two_bays = [gate(0, keep_open: 1), gate(2), gate(2), gate(0), gate(0, keep_open: 3)]
  one_bay = [gate(0, keep_open: 3), gate(0), gate(1), gate(1), gate(1), gate(0), gate(0)]
  far_bays = [
    gate(0, keep_open: 3),
    gate(0),
    gate(2),
    gate(2),
    gate(2),
    gate(1),
    gate(0, keep_open: 2),
  ]
  large_bay = [gate(0, flow: 1000, keep_open: 1)] + List.filled(4, gate(2))
  with_tool(() => {
    expect run_release(2, 1000, 500, two_bays)
      == released(
        "release 500 of 500, targets 1 2 2 0 0",
        ["SPILLWAY 05", "FROM 000 002 002 000 000", "00001 +1 X....", "END 00001"],
        warnings: [warning(5, 0, 3)],
      )

    expect run_release(2, 1000, 400, one_bay)
      == released(
        "release 400 of 400, targets 1 0 1 1 1 0 0",
        ["SPILLWAY 07", "FROM 000 000 001 001 001 000 000", "00001 +1 X......", "END 00001"],
        warnings: [warning(1, 1, 3)],
      )

    expect run_release(2, 1000, 1000, far_bays)
      == released(
        "release 1000 of 1000, targets 1 0 2 2 2 1 2",
        [
          "SPILLWAY 07",
          "FROM 000 000 002 002 002 001 000",
          "00001 +1 ......X",
          "00002 +1 X.....X",
          "END 00002",
        ],
        warnings: [warning(1, 1, 3)],
      )

    expect run_release(2, 1000, 1700, large_bay)
      == released(
        "release 1700 of 1700, targets 0 2 4 6 5",
        [
          "SPILLWAY 05",
          "FROM 000 002 002 002 002",
          "00001 +2 ...XX",
          "00002 +2 ..XX.",
          "00003 +1 ....X",
          "END 00003",
        ],
        warnings: [warning(1, 0, 1)],
      )
  })
}
