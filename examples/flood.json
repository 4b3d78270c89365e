{
  "limits": { "neighbor_gap": 3, "flow_change": 600 },
  "gates": [
    { "present": 0, "target": 6, "flow_per_notch": 100 },
    { "present": 0, "target": 6, "flow_per_notch": 100 },
    { "present": 0, "target": 5, "flow_per_notch": 100 },
    { "present": 2, "target": 2, "flow_per_notch": 100, "out_of_service": true },
    { "present": 4, "target": 0, "flow_per_notch": 150 }
  ]
}
