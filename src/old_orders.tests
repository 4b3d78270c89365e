// These tests call the real C code.

const grouped = "SPILLWAY 04\nFROM 000 000 005 002\n00001 +2 XX..\n00002 -1 ..X.\nEND 00002\n"

test "the old writer moves one gate at a time, by at most nine notches" {
  expect OldOrders.write([0, 7, 3], [11, 7, 1])
    == "SPILLWAY 03\nFROM 000 007 003\n00001 +9 X..\n00002 +2 X..\n00003 -2 ..X\nEND 00003\n"
}

test "a record moves every gate in its group" {
  expect OldOrders.replay(grouped) == [[0, 0, 5, 2], [2, 2, 5, 2], [2, 2, 4, 2]]
}

type Moves = List<(Notch, Notch)> where 1 <= it.size <= max_gates

test "the old writer's orders replay from the present notches to the targets" (moves: Moves) {
  present = moves.map(move => move.0)
  target = moves.map(move => move.1)
  history = OldOrders.replay(OldOrders.write(present, target))
  expect history[0] == present and history[history.size - 1] == target
}

test "an order that's cut short anywhere is refused" {
  for size in 0..grouped.size {
    expect OldOrders.replay(grouped.first_bytes(size)) fails BadOrder { .. }
  }
}

// Replays the sample with one part replaced, and says why that's refused.
fn refusal(part: Str, replacement: Str) -> Text {
  _ = OldOrders.replay(grouped.replace(part, replacement)) catch e { return "{e.line}: {e.reason}" }

  "accepted"
}

test refusal {
  "SPILLWAY", "SLUICE"           => "1: expected SPILLWAY"
  "WAY 04", "WAY 00"             => "1: expected 01 to 64 gates"
  "WAY 04", "WAY 65"             => "1: expected 01 to 64 gates"
  "\n", "\r\n"                   => "1: expected the end of the line"
  "FROM", "FR\0M"                => "2: expected FROM"
  "WAY 04", "WAY 05"             => "2: expected a notch for each gate"
  "WAY 04", "WAY 03"             => "2: expected the end of the line"
  "00001 +2 XX..\n", ""          => "3: expected the next stage or END"
  "+2", "+0"                     => "3: expected + or - and 1 to 9 notches"
  "+2", "+12"                    => "3: expected + or - and 1 to 9 notches"
  "XX..", "XX."                  => "3: expected X or . for each gate"
  "XX..", "XX..X"                => "3: expected the end of the line"
  "XX..", "...."                 => "3: no gate moves"
  "FROM 000", "FROM 998"         => "3: a gate hits its stop"
  "FROM 000", "FROM 997"         => "accepted"
  "-1", "-6"                     => "4: a gate hits its stop"
  "-1", "-5"                     => "accepted"
  "00002 -1 ..X.\n", ""          => "4: expected the number of stages"
  "END 00002\n", "END 00002\n\n" => "6: expected nothing after END"
}

test "no byte of an order is ignored" {
  history = OldOrders.replay(grouped)
  for at in 0..grouped.size {
    for byte in u8(0)..=127 {
      if byte == grouped[at] { continue }
      changed = "{grouped[..at]}{Char(byte)}{grouped[at + 1..]}"
      other = OldOrders.replay(changed) catch BadOrder(_) { continue }
      expect other != history
    }
  }
}
