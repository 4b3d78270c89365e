// These tests run the real main and the real C replay on a simulated machine. Those of a release
// are in main_release.tests, and those of keep_open are in main_keep_open.tests.
import json
import server/scenarios {
  CommandResult, check_all_or_nothing, check_concurrent, main_host, read_file, run_command,
  start_command, write_file,
}
import ./commands { dam, flood_json, flood_order, flood_with, gate, lines, refused, run_request }
import ./old_orders { Notch }

const release_json: Str = embed "../examples/release.json"
const earlier_order = "an earlier order\n"

// Runs a scene on a machine that has the command, the example requests and an earlier order.
pub fn with_tool(scene: fn()) {
  scenarios.run(
    main,
    autostart: false,
    files: [("flood.json", flood_json), ("release.json", release_json), ("order", earlier_order)],
    scene,
  )
}

// A replay that disagrees with the planner, as it would if either had a bug.
type FaultyReplay = refuses | stops_short | turns_back

FaultyReplay is OldOrders {
  forward write

  fn replay(self, _order: Str) -> List<List<Notch>> fails BadOrder {
    match self {
      :refuses => fail BadOrder { line: 3, reason: "no gate moves" }
      :stops_short => [[0, 0, 0, 2, 4]]
      :turns_back => [
        [0, 0, 0, 2, 4],
        [0, 0, 0, 2, 0],
        [0, 0, 0, 2, 1],
        [0, 0, 0, 2, 0],
        [2, 2, 2, 2, 0],
        [4, 4, 4, 2, 0],
        [6, 6, 5, 2, 0],
      ]
    }
  }
}

test "an order is printed, or saved" with scenarios {
  with_tool(() => {
    expect run_command("flood.json") == CommandResult { stdout: flood_order }
    expect run_command("flood.json --out order") == CommandResult {}
    expect read_file("order") == flood_order
  })
}

test "gates that go the same way are saved as a bank" with scenarios {
  with_tool(() => {
    bank = dam(1, 600, List.filled(3, gate(0, target: 4)))
    expect run_request(bank, "--out order.txt") == CommandResult {}
    expect read_file("order.txt")
      == lines(["SPILLWAY 03", "FROM 000 000 000", "00001 +2 XXX", "00002 +2 XXX", "END 00002"])
  })
}

test "if there's no order, it says why and writes nothing" with scenarios {
  (request, reason) = each(
    (
      flood_with(flood => flood.gates[3].target = 3),
      "gate 4 is out of service, but its target isn't its present notch",
    ),
    (
      flood_with(flood => flood.gates[4].present = 6),
      "gates 4 and 5 are already further apart than neighbor_gap",
    ),
    (
      flood_with(flood => flood.gates[2].target = 6),
      "the targets of gates 3 and 4 are further apart than neighbor_gap",
    ),
    (
      flood_with(flood => flood.limits.flow_change = 149),
      "one notch of gate 5 changes the flow by more than flow_change",
    ),
  )

  with_tool(() => {
    for out in ["", "--out order", "--out new"] {
      expect run_request(request, out) == refused(1, "no order: {reason}")
    }

    expect read_file("order") == earlier_order and read_file("new") is none
  })
}

test "a request that can't be read is refused" with scenarios {
  with_tool(() => {
    expect run_request(flood_with(flood => flood.gates[4].flow_per_notch = 0))
      == refused(2, `request.json: "gates[4].flow_per_notch": must be 1 to 1000000`)
    expect run_request(flood_with(flood => flood.gates[2].target = none))
      == refused(2, `request.json: "gates[2].target": is needed`)
    expect run_command("missing") == refused(2, `"missing": no such file or folder`)
    expect run_command("").exit_code == 2
  })
}

test "a gate that's out of service isn't moved, even if its mark is misspelled" with scenarios {
  jammed =
    dam(2, 1000, [gate(0, target: 2), gate(0, target: 2, out_of_service: true), gate(0, target: 2)])
  with_tool(() => {
    expect run_request(jammed)
      == refused(1, "no order: gate 2 is out of service, but its target isn't its present notch")

    write_file("misspelled.json", json.encode(jammed).replace("out_of_service", "out_of_servise"))
    result = run_command("misspelled.json")
    expect result.exit_code == 2
      and result.stdout == ""
      and result.stderr.contains("out_of_servise")
  })
}

test "a target above its gate's top notch is refused" with scenarios {
  with_tool(() => {
    expect run_request(dam(2, 1000, [gate(0, target: 4), gate(0, target: 5, top_notch: 4)]))
      == refused(
        2,
        `request.json: "gates[1]": must not have a present or target above its top_notch`,
      )
  })
}

test "the order never replaces its request" with scenarios {
  with_tool(() => {
    expect run_command("flood.json --out ./flood.json")
      == refused(2, "--out would overwrite the request")
    expect read_file("flood.json") == flood_json

    bank = dam(1, 600, List.filled(3, gate(0, target: 4)))
    expect run_request(bank, "--out request.json")
      == refused(2, "--out would overwrite the request")
    expect read_file("request.json") == json.encode(bank)
  })
}

test "an order that can't be saved or printed is reported" with scenarios {
  with_tool(() => {
    expect run_command("flood.json --out missing/order")
      == refused(3, `can't write the order: "missing/order": no such file or folder`)

    process = start_command("flood.json")
    process.close_output()
    expect process.wait_for_exit(1m) == 3
  })
}

test "an --out that can't be reached is a failed save, and not a bad request" with scenarios {
  with_tool(() => {
    main_host().edit_disk(disk => { disk.denied = ["order"] })
    expect run_command("flood.json --out order")
      == refused(3, `can't write the order: "order": access is denied`)

    impossible = flood_with(flood => flood.limits.flow_change = 149)
    expect run_request(impossible, "--out order").exit_code == 1
  })
}

test "whatever fails, the file holds the earlier order or the whole new one" with scenarios {
  with_tool(() => check_all_or_nothing("flood.json --out order"))
}

test "two runs that save to one file leave one whole order" with scenarios {
  with_tool(() => {
    write_file("gentle.json", json.encode(flood_with(flood => flood.limits.flow_change = 300)))
    check_concurrent("flood.json --out order", "gentle.json --out order")
  })
}

test "an order that fails its check isn't written" with scenarios {
  (replay, reason) = each(
    (FaultyReplay.refuses, "the old replay stopped at line 3: no gate moves"),
    (FaultyReplay.stops_short, "it doesn't end at the target openings"),
    (FaultyReplay.turns_back, "it moves a gate away from its target"),
  )

  with OldOrders = replay {
    with_tool(() => {
      failed = refused(4, "the planned order failed its check: {reason}")
      for out in ["", "--out order"] {
        expect run_command("flood.json {out}") == failed
        expect run_request(flood_with(flood => flood.release = 1900), out) == failed
      }

      expect read_file("order") == earlier_order
    })
  }
}
