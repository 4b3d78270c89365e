// spillway REQUEST [--out ORDER]
//
// Plans a staged gate order, has the old replay check it, and only then writes it.
must only panic explicitly

part main_terms

import cli
import file_details
import io
import json
import system
import ./agreement
import ./balance
import ./obstacle
import ./old_orders { BadOrder, OldOrders }
import ./order_file { is_descriptor }
import ./order_format { Stage }
import ./plan
import ./report
import ./request { GivenRequest, MissingTarget, SettledRequest }
import ./rules
import ./safety { Breach }
import ./target_rules
import ./targets

// **Nothing wrong or unchecked is written.** The only bytes that are saved or printed as an order
// keep every rule for the request in the REQUEST file, both as the format reads them and as the old
// replay has played them.
claim before io.save(_, bytes) { may_be_written(bytes) }
claim before file_details.append(_, bytes, _) { may_be_written(bytes) }
claim before io.write_stdout(bytes) { may_be_written(bytes) }
claim never uses files except [files.read, io.save, file_details.append]
claim never uses Stdout except [io.write_stdout, cli.read, cli.report]

// **It goes where it was asked to,** and never over the request. A file is replaced by a save that
// survives a power cut, and a descriptor is added to.
claim before io.save(path, _, is_durable) { is_durable and is_out_file(path) }
claim before io.save(path, _) { not is_descriptor(path) }
claim before file_details.append(path, _, _) { is_out_file(path) and is_descriptor(path) }

claim before io.write_stdout(_) {
  any cli.read<Options> returned options { options.out is none }
}

// **Targets and warnings are only reported for an order that was written.**
claim before io.print_error(_) { has_written() }

// Writes a staged order that takes a dam's gates from their present openings to their targets.
data Options {
  request: cli.File,  // a JSON file with the gates' openings, the dam's limits and any release
  out: cli.File?,     // save the order to this file, instead of printing it
}

Options is cli.Cli { request as "REQUEST", out as "-o --out ORDER" }

table Trouble  | exit_code: u8 {
  no_order     | 1
  bad_input    | 2
  not_written  | 3
  failed_check | 4
}

type Failure { trouble: Trouble, message: Text }

fn checked_order(settled: SettledRequest) -> Text {
  proved require obstacle.is_clear(settled)

  stages = plan.stages(settled)
  order = order_format.text(settled.present(), stages)
  history = OldOrders.replay(order)
  proof agreement.check_accepts(settled, stages, history)
  safety.check(settled, history)
  order
}

fn write_order(options: Options, order: Str) {
  out = options.out else return io.write_stdout(order)
  if io.is_same_file(options.request.path(), out.path()) {
    fail bad_input("--out would overwrite the request")
  }

  order_file.write(out.path(), order)
}

fn run(options: Options) {
  given = request.parse(io.read(options.request.path())) catch e {
    fail match e {
      io.Error(error) => bad_input("{error}")
      json.Error(_) | MissingTarget(_) => bad_input("{options.request}: {e}")
    }
  }

  settled = targets.settle(given) catch e { fail no_order("{e}") }
  order = checked_order(settled) catch e {
    fail match e {
      BadOrder(bad) => failed_check("the old replay stopped at line {bad.line}: {bad.reason}")
      Breach(breach) => failed_check(breach.message)
    }
  }

  write_order(options, order) catch io.Error(error) {
    fail Failure { trouble: :not_written, message: "can't write the order: {error}" }
  }

  report.print(given, settled)
}

fn bad_input(message: Str) -> Failure { Failure { trouble: :bad_input, message } }

fn no_order(reason: Str) -> Failure {
  Failure { trouble: :no_order, message: "no order: {reason}" }
}

fn failed_check(reason: Str) -> Failure {
  Failure { trouble: :failed_check, message: "the planned order failed its check: {reason}" }
}

fn main() -> u8 {
  // **The exit code tells what was written:** one order for 0, one attempt that failed for 3, and
  // no attempt for 1, 2 or 4. Only a call for help ends the program without returning from here.
  claim result <= 4
  claim io.save.calls.size + file_details.append.calls.size + io.write_stdout.calls.size <= 1
  claim (result == 0) == has_written()
  claim (result == 3) == has_write_failed()
  claim if result is 1 | 2 | 4 {
    io.save never called and file_details.append never called and io.write_stdout never called
  }

  claim never uses Exit except [cli.read]

  // **I'm warned of every gate that my order leaves below its keep_open.**
  claim if result == 0 { has_warned() }

  // **If there's an order, I get one,** unless the input, the output or the old replay is at fault.
  claim if result == 1 { has_no_order() }
  claim if result == 2 { is_input_bad() }
  claim if result == 4 { is_replay_at_fault() }

  options = cli.read<Options>("spillway") catch e { return cli.report(e) }
  run(options) catch e {
    return io.report(e.trouble.exit_code, "spillway: {system.unquoted_line(e.message)}")
  }

  0
}
