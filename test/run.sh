#!/bin/sh
# Tests the output and exit codes of the built program, $PROGRAM. It runs in an empty folder.
set -eu

# Runs a command, saves what it prints in the files out and err, and checks its exit code.
expect_exit() {
  expected_code=$1
  shift
  code=0
  "$@" > out 2> err || code=$?
  if [ "$code" != "$expected_code" ]; then
    echo "$*: expected exit code $expected_code, but got $code: $(cat err)"
    exit 1
  fi
}

# Prints a request to open two gates together, under the flow limit $1.
request() {
  gate='{"present": 0, "target": 4, "flow_per_notch": 100}'
  echo "{\"limits\": {\"neighbor_gap\": 0, \"flow_change\": $1}, \"gates\": [$gate, $gate]}"
}

request 400 > possible.json
request 199 > impossible.json
printf 'SPILLWAY 02\nFROM 000 000\n00001 +2 XX\n00002 +2 XX\nEND 00002\n' > expected

expect_exit 0 "$PROGRAM" possible.json
diff expected out
expect_exit 0 "$PROGRAM" possible.json --out order
diff expected order

expect_exit 1 "$PROGRAM" impossible.json --out order
grep -qF 'all gates move together' err
diff expected order
expect_exit 1 "$PROGRAM" impossible.json
test ! -s out

ln -s possible.json link
expect_exit 2 "$PROGRAM" possible.json --out link
expect_exit 2 "$PROGRAM" missing.json
expect_exit 3 "$PROGRAM" possible.json --out missing/order

# The order was written, so the exit code is 0 even if its targets can't be reported.
sed 's/"target": 4, //g; s/"gates"/"release": 850, "gates"/' possible.json > release.json
expect_exit 0 "$PROGRAM" release.json
diff expected out
echo 'release 800 of 850, targets 4 4' | diff - err
"$PROGRAM" release.json > out 2> /dev/full
diff expected out

# The same goes for a warning, whether standard error is full, closed or has lost its reader.
sed 's/"target": 4/"target": 4, "keep_open": 5/' possible.json > low.json
expect_exit 0 "$PROGRAM" low.json
echo 'warning: gate 1 ends at 4, below its keep_open of 5' | diff - err
"$PROGRAM" low.json > out 2> /dev/full
diff expected out
"$PROGRAM" low.json > out 2>&-
diff expected out
mkfifo pipe
exec 4<> pipe 5> pipe 4<&-
"$PROGRAM" low.json > out 2>&5
diff expected out
