// Writes stages in the order format, which legacy/orders.h describes.
import ./old_orders { Notch }

pub const max_step = 9

// How far one record can move its gates. A negative step closes them.
pub type Step = Int where -max_step <= it <= max_step and it != 0

// One record. `group` says for each gate whether it moves.
pub data Stage { step: Step, group: List<Bool> }

// The stage numbers always fit their five digits if gates only move toward their targets: there
// are at most 64 × 999 notches to move, and each stage moves at least one.
pub fn text(present: [Notch], stages: [Stage]) -> Text {
  var order = "SPILLWAY {present.size.zero_pad(2)}\nFROM"
  for notch in present { order.add(" {notch.zero_pad(3)}") }
  order.push('\n')

  for index, stage in stages {
    sign = if stage.step > 0 { "+" } else { "-" }
    order.add("{(index + 1).zero_pad(5)} {sign}{stage.step.abs()} ")
    for moves in stage.group {
      order.push(if moves { 'X' } else { '.' })
    }

    order.push('\n')
  }

  order.add("END {stages.size.zero_pad(5)}\n")
  order
}
