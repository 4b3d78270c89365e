// Writes stages in the order format, which legacy/orders.h describes.
import ./old_orders { Notch, max_gates }

pub const max_step = 9
const max_stage_number = 99_999

// How far one record can move its gates. A negative step closes them.
pub type Step = Int where -max_step <= it <= max_step and it != 0

// One record. `group` says for each gate whether it moves.
pub data Stage { step: Step, group: List<Bool> }

// Read by its fixed columns, the order starts from these notches, has these records and ends.
pub spec fn says(order: [u8], present: [Notch], stages: [Stage]) -> Bool {
  start = 17 + 4 * present.size
  end = start + stages.size * (10 + present.size)
  order.size == end + 10
    and is_header(order[..start], present)
    and are_records(order[start..end], present.size, stages)
    and is_end(order[end..], stages.size)
}

spec fn is_header(lines: [u8], present: [Notch]) -> Bool {
  lines.size == 17 + 4 * present.size
    and lines[..9] == "SPILLWAY "
    and is_number(lines[9..11], present.size)
    and lines[11..16] == "\nFROM"
    and (every i, notch in present { is_notch(lines[16 + 4 * i..20 + 4 * i], notch) })
    and lines[lines.size - 1] == '\n'
}

spec fn is_notch(field: [u8], notch: Int) -> Bool {
  field.size == 4 and field[0] == ' ' and is_number(field[1..], notch)
}

spec fn are_records(lines: [u8], gate_count: Int, stages: [Stage]) -> Bool {
  width = 10 + gate_count
  gate_count >= 0 and lines.size == stages.size * width and every at, stage in stages {
    is_record(lines[at * width..(at + 1) * width], at + 1, stage)
  }
}

spec fn is_record(line: [u8], number: Int, stage: Stage) -> Bool {
  line.size == 10 + stage.group.size
    and is_number(line[..5], number)
    and line[5] == ' '
    and line[6] == (if stage.step > 0 { '+' } else { '-' })
    and line[7] == '0' + stage.step.abs()
    and line[8] == ' '
    and (every i, moves in stage.group {
      line[9 + i] == if moves { 'X' } else { '.' }
    })
    and line[line.size - 1] == '\n'
}

spec fn is_end(line: [u8], stage_count: Int) -> Bool {
  line.size == 10 and line[..4] == "END " and is_number(line[4..9], stage_count) and line[9] == '\n'
}

spec fn is_number(digits: [u8], number: Int) -> Bool {
  (every digit in digits { '0' <= digit <= '9' }) and value_of_digits(digits, 10) == number
}

pub fn text(present: [Notch], stages: [Stage]) -> Text {
  proved require present.size <= max_gates and stages.size <= max_stage_number
  proved require every stage in stages { stage.group.size == present.size }
  claim never panics
  claim says(result, present, stages)

  var records = ""
  for index, stage in stages {
    invariant are_records(records, present.size, stages[..index])

    records.add(record(index + 1, stage))
  }

  header(present) + records + end_line(stages.size)
}

fn header(present: [Notch]) -> Text {
  proved require present.size <= max_gates
  claim is_header(result, present)

  var notches = ""
  for at, notch in present {
    invariant notches.size == 4 * at
    invariant every i in 0..at { is_notch(notches.bytes[4 * i..4 * i + 4], present[i]) }

    notches.add(" {padded(notch, 3)}")
  }

  "SPILLWAY {padded(present.size, 2)}\nFROM{notches}\n"
}

fn record(number: Int, stage: Stage) -> Text {
  proved require 0 <= number <= max_stage_number and stage.group.size <= max_gates
  claim is_record(result, number, stage)

  var marks = ""
  for moves in stage.group {
    marks.push(if moves { 'X' } else { '.' })
  }

  sign = if stage.step > 0 { "+" } else { "-" }
  "{padded(number, 5)} {sign}{stage.step.abs()} {marks}\n"
}

fn end_line(stage_count: Int) -> Text {
  proved require 0 <= stage_count <= max_stage_number
  claim is_end(result, stage_count)

  "END {padded(stage_count, 5)}\n"
}

fn padded(number: Int, width: Int) -> Text {
  proved require 1 <= width <= 5 and 0 <= number < 10.power(width)
  claim result.size == width and is_number(result, number)

  number.zero_pad(width)
}

// **An order has one reading.** So a claim about the stages that it says is about its text.
pub proof fn has_one_reading(
  order: [u8],
  present: [Notch],
  stages: [Stage],
  other_present: [Notch],
  other_stages: [Stage],
) {
  require says(order, present, stages) and says(order, other_present, other_stages)
  claim present == other_present and stages == other_stages
}
