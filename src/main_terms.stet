// The terms of the claims in main.stet. Each is about the calls that the run has made so far.
part of main

spec fn may_be_written(bytes: [u8]) -> Bool {
  any targets.settle(given) returned settled {
    is_answer(given, settled) and is_right(settled, bytes) and is_checked(settled, bytes)
  }
}

spec fn is_answer(given: GivenRequest, settled: SettledRequest) -> Bool {
  is_given(given) and target_rules.answers(given, settled)
}

spec fn is_given(given: GivenRequest) -> Bool {
  any request.parse(source) returned parsed { is_request_file(source) and parsed == given }
}

spec fn is_right(settled: SettledRequest, bytes: [u8]) -> Bool {
  any stages: List<Stage> {
    order_format.says(bytes, settled.gates.map(gate => gate.present), stages)
      and rules.is_safe(settled, stages)
      and balance.is_balanced(settled, stages)
  }
}

spec fn is_checked(settled: SettledRequest, bytes: [u8]) -> Bool {
  any OldOrders.replay(order) returned history {
    order.bytes == bytes and safety.is_safe(settled, history)
  }
}

spec fn is_request_file(source: [u8]) -> Bool {
  any cli.read<Options> returned options {
    any io.read(path) returned contents { path == options.request.path() and contents == source }
  }
}

spec fn is_out_file(path: Path) -> Bool {
  any cli.read<Options> returned options {
    options.out is some(out)
      and path == out.path()
      and io.is_same_file(options.request.path(), path) returned false
  }
}

// Every gate that the order leaves below its keep_open has had its warning.
spec fn has_warned() -> Bool {
  any targets.settle(given) returned settled {
    is_answer(given, settled) and report.has_warned_of(given, settled)
  }
}

spec fn has_no_order() -> Bool {
  any request.parse(source) returned given {
    is_request_file(source) and target_rules.has_no_order(given)
  }
}

// The fault is in the command line or the REQUEST file, and not in any other file.
spec fn is_input_bad() -> Bool {
  cli.read<Options> failed _ or any cli.read<Options> returned options {
    path = options.request.path()
    io.read(path) failed _
      or (any request.parse(source) failed _ { is_request_file(source) })
      or (options.out is some(out) and io.is_same_file(path, out.path()) returned true)
  }
}

spec fn has_written() -> Bool {
  io.write_stdout returned _ or io.save returned _ or file_details.append returned _
}

// A save begins by looking at the --out file, to see that it isn't the request.
spec fn has_write_failed() -> Bool {
  io.write_stdout failed _
    or io.save failed _
    or file_details.append failed _
    or any cli.read<Options> returned options {
      options.out is some(out) and io.is_same_file(options.request.path(), out.path()) failed _
    }
}

// The old replay refused a right order, or reported other openings than the order says.
spec fn is_replay_at_fault() -> Bool {
  any targets.settle(given) returned settled {
    is_answer(given, settled) and any order_format.text(present, stages) returned text {
      present == settled.gates.map(gate => gate.present)
        and rules.is_safe(settled, stages)
        and order_format.says(text, present, stages)
        and (OldOrders.replay(text) failed _
          or any OldOrders.replay(order) returned history {
            order == text and not agreement.is_history(history, present, stages)
          })
    }
  }
}
