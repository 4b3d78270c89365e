// Helpers for the tests that run the whole command: its requests, and the results to expect.
import json { Json }
import server/scenarios { CommandResult, run_command, write_file }

// A REQUEST file. It's apart from the program's own types, so that it can hold a wrong request, and
// so that the tests notice if a field's name or default changes. A none is left out of the file.
pub data FileRequest { limits: FileLimits, release: Int? = none, gates: List<FileGate> }
pub data FileLimits { neighbor_gap: Int, flow_change: Int }

pub data FileGate {
  present: Int,
  target: Int?,
  flow_per_notch: Int,
  out_of_service: Bool?,
  top_notch: Int?,
  keep_open: Int?,
}

pub FileRequest is Json

pub const flood_json: Str = embed "../examples/flood.json"
pub const flood_order = """
  SPILLWAY 05
  FROM 000 000 000 002 004
  00001 +2 XX...
  00002 -4 ....X
  00003 +2 XXX..
  00004 +2 XXX..
  00005 +1 ..X..
  END 00005

  """

// The request of examples/flood.json, after a change.
pub fn flood_with(change: fn(edit FileRequest)) -> FileRequest {
  var flood = json.decode_strict<FileRequest>(flood_json) catch e { panic("{e}") }
  change(edit flood)
  flood
}

pub fn gate(
  present: Int,
  target: Int? = none,
  flow: Int = 100,
  out_of_service: Bool? = none,
  top_notch: Int? = none,
  keep_open: Int? = none,
) -> FileGate {
  FileGate { present, target, flow_per_notch: flow, out_of_service, top_notch, keep_open }
}

pub fn dam(gap: Int, flow: Int, gates: List<FileGate>, release: Int? = none) -> FileRequest {
  FileRequest { limits: FileLimits { neighbor_gap: gap, flow_change: flow }, release, gates }
}

// Runs the command on this request, which it finds in request.json.
pub fn run_request(request: FileRequest, options: Str = "") -> CommandResult {
  write_file("request.json", json.encode(request))
  run_command("request.json {options}")
}

pub fn run_release(gap: Int, flow: Int, release: Int, gates: List<FileGate>) -> CommandResult {
  run_request(dam(gap, flow, gates, release))
}

pub fn refused(exit_code: u8, message: Str) -> CommandResult {
  CommandResult { exit_code, stderr: "spillway: {message}\n" }
}

// A release's order is printed, and standard error has its summary and then any warnings.
pub fn released(summary: Text, order: List<Text>, warnings: List<Text> = []) -> CommandResult {
  CommandResult { stdout: lines(order), stderr: "{summary}\n" + lines(warnings) }
}

pub fn warning(gate: Int, ends_at: Int, keep_open: Int) -> Text {
  "warning: gate {gate} ends at {ends_at}, below its keep_open of {keep_open}"
}

pub fn lines(texts: List<Text>) -> Text { texts.map(text => "{text}\n").join("") }
