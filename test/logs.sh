#!/bin/sh
# An --out that stands for a file that the shell has opened never loses what that file holds. This
# tries the built program, $PROGRAM, with each name and way of opening. It runs in an empty folder.
set -eu

gate='{"present": 0, "target": 1, "flow_per_notch": 100}'
echo "{\"limits\": {\"neighbor_gap\": 0, \"flow_change\": 100}, \"gates\": [$gate]}" > request.json
"$PROGRAM" request.json > order
echo 'an earlier line' > held
cat held order > added
ln -s /dev/fd/3 link
ln -s /dev/fd descriptors
failures=0

# Gives the --out $3 with the redirection $4. The exit code has to be $1, and the log has to be $2.
try() {
  cp held log
  code=0
  eval '"$PROGRAM" request.json --out "$3" 2> err' "$4" || code=$?
  if [ "$code" != "$1" ] || ! cmp -s "$2" log; then
    echo "--out $3 $4: exit $code, and the log isn't '$2'"
    failures=$((failures + 1))
  fi
}

for number in 0 1 2 3 9; do
  for folder in /dev/fd //dev//fd/ /./dev/./fd/.; do
    try 0 added "$folder/$number" "$number>> log"
  done
done

try 0 added /dev/stdin '0>> log'
try 0 added /dev/stdout '>> log'
try 0 added /dev/stderr '2>> log'
try 0 added /dev/fd/3 '3<> log'
try 0 added /dev/fd/3 '3< log'
try 0 added /dev/fd/3 '>> log 3>&1'
try 0 order /dev/fd/3 '3> log'

for name in /proc/self/fd/3 /dev/../dev/fd/3 /dev/fd/../fd/3 link descriptors/3; do
  try 3 held "$name" '3>> log'
done

# An ordinary file is still replaced, even if it's open, or its name is like a descriptor's.
mkdir -p dev/fd
ln -s ../../log dev/fd/3
for name in log dev/fd/3 "/dev/..$PWD/dev/fd/3"; do
  try 0 order "$name" '3>> log'
done

# Runs that share a log each add one whole order.
cp held log
cp held expected
for run in 1 2 3 4 5 6 7 8; do
  "$PROGRAM" request.json --out /dev/fd/3 3>> log &
  cat order >> expected
done
wait
cmp expected log
test "$failures" = 0
