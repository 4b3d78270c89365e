const sample = `{"limits": {"neighbor_gap": 2, "flow_change": 300}, "gates": [`
  + `{"present": 0, "target": 4, "flow_per_notch": 100},`
  + `{"present": 2, "target": 2, "flow_per_notch": 80, "out_of_service": true}]}`

test "a request is read, and its gates are in service and open to 999 unless it says otherwise" {
  expect parse(sample) == GivenRequest {
    limits: Limits { neighbor_gap: 2, flow_change: 300 },
    gates: [
      GivenGate {
        present: 0,
        target: 4,
        flow_per_notch: 100,
        out_of_service: false,
        top_notch: 999,
        keep_open: 0,
      },
      GivenGate { present: 2, target: 2, flow_per_notch: 80, out_of_service: true },
    ],
  }
}

// Reads the sample with one part replaced, and says why that's refused.
fn refusal(part: Str, replacement: Str) -> Text {
  _ = parse(sample.replace(part, replacement)) catch e { return "{e}" }
  "accepted"
}

test refusal {
  `"target": 4`, `"target": 999`          => "accepted"
  `"target": 4`, `"target": 1000`         => `"gates[0].target": must be 0 to 999, and not above top_notch`
  `"target": 4`, `"target": 4.5`          => `"gates[0].target": must be a whole number`
  `"target": 4,`, ""                      => `"gates[0].target": is needed`
  `"target": 4`, `"target": null`         => `"gates[0].target": is null`
  `"present": 0`, `"present": -1`         => `"gates[0].present": must be 0 to 999, and not above top_notch`
  "100", "0"                              => `"gates[0].flow_per_notch": must be 1 to 1000000`
  "100", "1000001"                        => `"gates[0].flow_per_notch": must be 1 to 1000000`
  "300", "-1"                             => `"limits.flow_change": must be at least 0`
  `"neighbor_gap": 2,`, ""                => `"limits.neighbor_gap": is needed`
  "true", `true, "out_of_service": false` => `"gates[1].out_of_service": appears twice`
  "true", "null"                          => `"gates[1].out_of_service": is null`
}

test "a present or target may be at the top notch, and not above it" {
  above = "must not have a present or target above its top_notch"
  expect refusal("100", `100, "top_notch": 4`) == "accepted"
  expect refusal("100", `100, "top_notch": 3`) == `"gates[0]": ` + above
  expect refusal(`"present": 0`, `"present": 5, "top_notch": 5`) == "accepted"
  expect refusal(`"present": 0`, `"present": 5, "top_notch": 4`) == `"gates[0]": ` + above
  expect refusal("100", `100, "top_notch": 1000`) == `"gates[0].top_notch": must be 0 to 999`
  expect refusal("100", `100, "top_notch": null`) == `"gates[0].top_notch": is null`
}

test "a keep_open is a whole number from 0 to the top notch" {
  (value, reason) = each(
    ("-1", "must be 0 to 999, and not above top_notch"),
    ("1000", "must be 0 to 999, and not above top_notch"),
    ("2.5", "must be a whole number"),
    (`"2"`, "must be a whole number"),
    ("true", "must be a whole number"),
    ("null", "is null"),
  )

  expect refusal("100", `100, "keep_open": ` + value) == `"gates[0].keep_open": ` + reason
  expect refusal("100", `100, "keep_open": 0`) == "accepted"
  expect refusal("100", `100, "keep_open": 999`) == "accepted"
  expect refusal("100", `100, "keep_open": 4, "top_notch": 4`) == "accepted"
  expect refusal("100", `100, "keep_open": 5, "top_notch": 4`)
    == `"gates[0]": must not have a keep_open above its top_notch`
}

test "a release is a whole number from 0" {
  expect refusal(`"gates"`, `"release": 0, "gates"`) == "accepted"
  expect refusal(`"gates"`, `"release": -1, "gates"`) == `"release": must be at least 0`
  expect refusal(`"gates"`, `"release": 0.5, "gates"`) == `"release": must be a whole number`
  expect refusal(`"gates"`, `"release": null, "gates"`) == `"release": is null`
}

test "a misspelled mark is refused, and not ignored" {
  expect refusal("out_of_service", "out_of_servise").contains("out_of_servise isn't allowed here")
}

test "a dam has 1 to 64 gates" {
  count = each(0, 1, 64, 65)
  gates = List.filled(count, `{"present":0,"target":0,"flow_per_notch":1}`).join(",")
  source = `{"limits":{"neighbor_gap":0,"flow_change":0},"gates":[` + gates + "]}"
  if count is 1 | 64 {
    expect parse(source).gates.size == count
  } else {
    expect parse(source) fails json.Error { path: "gates", .. }
  }
}
