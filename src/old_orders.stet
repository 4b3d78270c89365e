// The simulator's old C module, which is in legacy/. old_orders.c answers the port.

// These limits come from the order format (legacy/orders.h).
pub const max_gates = 64
pub const max_notch = 999

pub type Notch = Int where 0 <= it <= max_notch

// Why the old replay refused a file. Lines are counted from 1.
pub data BadOrder { line: Int, reason: Text }

pub port OldOrders {
  // The writer that this program replaces. Only the tests call it, to compare formats.
  write(present: [Notch], target: [Notch]) readonly -> Text
    require 1 <= present.size <= max_gates and target.size == present.size

  // Returns every gate's notch at the start, and then after each stage.
  replay(order: Str) readonly -> List<List<Notch>> fails BadOrder
}
