part of order_format

proof fn one_more_record(lines: [u8], gate_count: Int, stages: [Stage], line: [u8], stage: Stage) {
  require are_records(lines, gate_count, stages)
  require is_record(line, stages.size + 1, stage) and stage.group.size == gate_count
  claim are_records(lines + line, gate_count, stages + [stage])
}

// **An order has one reading.** So a claim about the stages that it says is about its text.
pub proof fn has_one_reading(
  order: [u8],
  present: [Notch],
  stages: [Stage],
  other_present: [Notch],
  other_stages: [Stage],
) {
  require says(order, present, stages) and says(order, other_present, other_stages)
  claim present == other_present and stages == other_stages

  prove present.size == other_present.size
  prove stages.size == other_stages.size
  prove every i in 0..present.size { present[i] == other_present[i] }
  prove every at in 0..stages.size { stages[at] == other_stages[at] } by {
    width = 10 + present.size
    start = 17 + 4 * present.size
    line = order[start..start + stages.size * width][at * width..(at + 1) * width]
    prove is_record(line, at + 1, stages[at]) and is_record(line, at + 1, other_stages[at])
    prove stages[at].group == other_stages[at].group
  }
}
