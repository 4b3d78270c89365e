// Tells the dispatcher, on standard error, what an order does that its records don't show.
import io
import ./request { GivenRequest, SettledRequest }

pub spec fn has_warned_of(given: GivenRequest, settled: SettledRequest) -> Bool {
  settled.gates.size == given.gates.size and every i in 0..given.gates.size {
    (notch, keep_open) = (settled.gates[i].target, given.gates[i].keep_open)
    notch >= keep_open or any io.print_error(line) returned _ {
      line == "warning: gate {i + 1} ends at {notch}, below its keep_open of {keep_open}"
    }
  }
}

// Prints the targets that were worked out for any release, and then the warnings.
pub fn print(given: GivenRequest, settled: SettledRequest) {
  require settled.gates.size == given.gates.size
  claim has_warned_of(given, settled)

  if given.release is some(wanted) { io.print_error(release_line(given, settled, wanted)) }
  warn_of_low_gates(given, settled)
}

fn release_line(given: GivenRequest, settled: SettledRequest, wanted: Int) -> Text {
  require settled.gates.size == given.gates.size

  notches = settled.gates.map(gate => "{gate.target}").join(" ")
  "release {given.total(settled.target())} of {wanted}, targets {notches}"
}

fn warn_of_low_gates(given: GivenRequest, settled: SettledRequest) {
  require settled.gates.size == given.gates.size
  claim has_warned_of(given, settled)

  for i, gate in given.gates {
    notch = settled.gates[i].target
    if notch < gate.keep_open {
      io.print_error(
        "warning: gate {i + 1} ends at {notch}, below its keep_open of {gate.keep_open}"
      )
    }
  }
}
