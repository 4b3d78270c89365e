// Tests of the whole command, for requests with a release.
import server/scenarios { CommandResult, read_file, run_command }
import ./commands { gate, lines, refused, released, run_release }
import ./main { with_tool }

test "the targets for a release are told once its order is printed or saved" with scenarios {
  order = lines([
    "SPILLWAY 05",
    "FROM 000 000 000 000 000",
    "00001 +2 XXXX.",
    "00002 +2 .XX.X",
    "00003 +1 X..XX",
    "END 00003",
  ])
  stderr = "release 1700 of 1750, targets 3 4 4 3 3\n"
  with_tool(() => {
    expect run_command("release.json") == CommandResult { stdout: order, stderr }
    expect run_command("release.json --out order") == CommandResult { stderr }
    expect read_file("order") == order
    expect run_command("release.json --out missing/order")
      == refused(3, `can't write the order: "missing/order": no such file or folder`)
  })
}

test "a release ramps around a jammed bay" with scenarios {
  gates = [gate(0), gate(0), gate(0, out_of_service: true)] + List.filled(4, gate(0))
  with_tool(() => {
    expect run_release(2, 1500, 2400, gates)
      == released("release 2400 of 2400, targets 4 2 0 2 4 6 6", [
        "SPILLWAY 07",
        "FROM 000 000 000 000 000 000 000",
        "00001 +2 X...XXX",
        "00002 +2 ...XXXX",
        "00003 +2 XX...XX",
        "END 00003",
      ])
  })
}

test "a lower release closes gates from the banks inward" with scenarios {
  with_tool(() => {
    expect run_release(2, 600, 2150, List.filled(6, gate(5)))
      == released("release 2100 of 2150, targets 3 4 4 4 3 3", [
        "SPILLWAY 06",
        "FROM 005 005 005 005 005 005",
        "00001 -1 X.X.XX",
        "00002 -1 XX.XXX",
        "END 00002",
      ])
  })
}

test "a release is made up by the gates that are small enough, and below their tops"
    with scenarios {
  gates = [gate(2), gate(2, flow: 350), gate(2, top_notch: 3), gate(2, flow: 900)]
  with_tool(() => {
    expect run_release(2, 800, 3240, gates) == released("release 3200 of 3240, targets 4 2 3 2", [
      "SPILLWAY 04",
      "FROM 002 002 002 002",
      "00001 +1 X...",
      "00002 +1 X.X.",
      "END 00002",
    ])
  })
}

test "the other gates make up for one that's given a target" with scenarios {
  gates = [gate(4, target: 0)] + List.filled(5, gate(4))
  with_tool(() => {
    expect run_release(3, 400, 2400, gates)
      == released("release 2400 of 2400, targets 0 3 6 5 5 5", [
        "SPILLWAY 06",
        "FROM 004 004 004 004 004 004",
        "00001 +1 ..XX..",
        "00002 -1 XX....",
        "00003 +1 ..X.XX",
        "00004 -3 X.....",
        "END 00004",
      ])
  })
}

test "a lower release of unlike gates keeps the river running" with scenarios {
  mixed = [gate(1), gate(1, flow: 350), gate(3), gate(3, flow: 350)]
  one_large = [gate(1, flow: 10), gate(1, flow: 10), gate(1, flow: 1000)]
  with_tool(() => {
    expect run_release(2, 1000, 300, mixed) == released("release 300 of 300, targets 1 0 2 0", [
      "SPILLWAY 04",
      "FROM 001 001 003 003",
      "00001 -1 .XXX",
      "00002 -2 ...X",
      "END 00002",
    ])

    expect run_release(2, 1000, 1019, one_large)
      == released("release 1010 of 1019, targets 0 1 1", [
        "SPILLWAY 03", "FROM 001 001 001", "00001 -1 X..", "END 00001",
      ])
  })
}

test "with a gap of 0, a release moves all gates together" with scenarios {
  with_tool(() => {
    expect run_release(0, 800, 1990, List.filled(4, gate(1)))
      == released("release 1600 of 1990, targets 4 4 4 4", [
        "SPILLWAY 04",
        "FROM 001 001 001 001",
        "00001 +1 XXXX",
        "00002 +2 XXXX",
        "END 00002",
      ])
  })
}

test "a release that's out of reach is refused, with the least and greatest totals" with scenarios {
  release = each(699, 1101)
  with_tool(() => {
    expect run_release(1, 500, release, [gate(3), gate(3, out_of_service: true), gate(3)])
      == refused(
        1,
        "no order: a release of {release} is out of reach: the gates can be set to pass 700 to 1100",
      )
  })
}

test "if there's no setting, two gates that conflict are named" with scenarios {
  with_tool(() => {
    expect run_release(1, 500, 0, [gate(3, top_notch: 4), gate(3), gate(3, target: 7)]) == refused(
      1,
      "no order: gates 1 and 3 would end further apart than neighbor_gap allows: "
        + "gate 3 is fixed at notch 7, and gate 1 can't be above 4",
    )
  })
}

test "an obstacle comes first if it's in the present notches or a given target" with scenarios {
  together =
    "neighbor_gap is 0, so all gates move together, and one notch of all exceeds flow_change"
  with_tool(() => {
    expect run_release(1, 500, 9999, [gate(0, out_of_service: true), gate(2, out_of_service: true)])
      == refused(1, "no order: gates 1 and 2 are already further apart than neighbor_gap")
    expect run_release(1, 500, 9999, [
      gate(0, out_of_service: true),
      gate(0, target: 5, out_of_service: true),
    ]) == refused(1, "no order: gate 2 is out of service, but its target isn't its present notch")
    expect run_release(0, 199, 9999, [gate(0), gate(0, target: 5)])
      == refused(1, "no order: {together}")

    // Here it's the release that would move the gates.
    expect run_release(0, 199, 999_999, [gate(0), gate(0)]).stderr.contains("0 to 199800")
    expect run_release(0, 199, 200, [gate(0), gate(0)]) == refused(1, "no order: {together}")
    expect run_release(0, 199, 199, [gate(0), gate(0)])
      == released("release 0 of 199, targets 0 0", ["SPILLWAY 02", "FROM 000 000", "END 00000"])
  })
}
