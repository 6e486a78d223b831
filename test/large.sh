#!/bin/sh
# Runs logs of up to 400,001 lines through the built program.
set -eu

helpers='function event(fields) {
  printf "{\"at\":\"2027-01-%02dT%02d:%02d:%02dZ\",%s}\n",
    1 + t / 86400, t / 3600 % 24, t / 60 % 60, t % 60, fields
  t++
}
function state(room) {
  return "\"state\":{\"room\":\"" room "\",\"items\":[\"lamp\",\"key\"],\"flags\":[\"lit\"]}"
}'

# A playthrough that's 100,000 moves deep, and 100,000 abandoned branches.
awk "$helpers"'
BEGIN {
  event("\"event\":\"start\"," state("room 0"))
  for (i = 1; i <= 100000; i++) {
    event("\"event\":\"save\",\"slot\":\"a\"")
    event("\"event\":\"move\",\"command\":\"jump\"," state("pit"))
    event(i % 2 ? "\"event\":\"undo\"" : "\"event\":\"restore\",\"slot\":\"a\"")
    event("\"event\":\"move\",\"command\":\"north\"," state("room " i))
  }
}' > log

"$PROGRAM" log --min-tries 1 > out
grep -qxF '== log: 200,000 moves in 111h 06m 40s' out
grep -qxF 'Surviving playthrough: 100,000 moves' out
grep -qxF 'Abandoned branches: 100,000, taking 55h 33m 20s' out
grep -qxF 'Spells without progress: 100,000, taking 111h 06m 40s' out

"$PROGRAM" log --json > out
grep -qF '"moves":200000,"effort_ms":400000000' out

# One path with 100,000 deaths, each in a new room, that keeps going back to the first of those.
awk "$helpers"'
BEGIN {
  event("\"event\":\"start\"," state("room 0"))
  for (i = 1; i <= 100000; i++) {
    event("\"event\":\"move\",\"command\":\"jump\",\"ending\":\"lost\"," state("pit " i))
    event("\"event\":\"move\",\"command\":\"north\"," state("room " i))
    event("\"event\":\"move\",\"command\":\"down\"," state("pit 1"))
  }
}' > log

"$PROGRAM" log > out
test "$(grep -c '^ *[0-9].*★' out)" = 100000
