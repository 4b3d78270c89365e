{
  "limits": { "neighbor_gap": 2, "flow_change": 1000 },
  "release": 1750,
  "gates": [
    { "present": 0, "flow_per_notch": 100 },
    { "present": 0, "flow_per_notch": 100 },
    { "present": 0, "flow_per_notch": 100 },
    { "present": 0, "flow_per_notch": 100 },
    { "present": 0, "flow_per_notch": 100 }
  ]
}
