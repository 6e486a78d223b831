#!/bin/sh
# Runs logs of up to 400,001 lines through the built program.
set -eu

helpers='function event(fields) {
  printf "{\"at\":\"2027-01-%02dT%02d:%02d:%02dZ\",%s}\n",
    1 + t / 86400, t / 3600 % 24, t / 60 % 60, t % 60, fields
  t++
}
function state(room) {
  return "\"state\":{\"room\":\"" room "\",\"items\":[\"lamp\",\"key\"],\"flags\":[\"lit\"]}"
}'

# A playthrough that's 100,000 moves deep, and 100,000 abandoned branches.
awk "$helpers"'
BEGIN {
  event("\"event\":\"start\"," state("room 0"))
  for (i = 1; i <= 100000; i++) {
    event("\"event\":\"save\",\"slot\":\"a\"")
    event("\"event\":\"move\",\"command\":\"jump\"," state("pit"))
    event(i % 2 ? "\"event\":\"undo\"" : "\"event\":\"restore\",\"slot\":\"a\"")
    event("\"event\":\"move\",\"command\":\"north\"," state("room " i))
  }
}' > log

"$PROGRAM" log --min-tries 1 > out
grep -qxF '== log: 200,000 moves in 111h 06m 40s' out
grep -qxF 'Surviving playthrough: 100,000 moves' out
grep -qxF 'Abandoned branches: 100,000, taking 55h 33m 20s' out
grep -qxF 'Spells without progress: 100,000, taking 111h 06m 40s' out

"$PROGRAM" log --json > out
grep -qF '"moves":200000,"effort_ms":400000000' out

# 100 puzzles of 1,000 rooms each, which divide that playthrough between them.
awk 'BEGIN {
  for (p = 0; p < 100; p++) {
    printf "{\"name\":\"P%d\",\"rooms\":[\"room %d\"", p, p * 1000
    for (i = 1; i < 1000; i++) printf ",\"room %d\"", p * 1000 + i
    printf "],\"goal\":{\"room\":\"room %d\"}}\n", (p + 1) * 1000
  }
}' > puzzles

"$PROGRAM" --puzzles puzzles log > out
test "$(grep -c '^    log  1h 06m 40s  1,000 failed tries  solved on line ' out)" = 100
test "$(grep -c '^    1×  > jump  room [0-9]* *in 1 log$' out)" = 100000

# One path with 100,000 deaths, each in a new room, that keeps going back to the first of those.
awk "$helpers"'
BEGIN {
  event("\"event\":\"start\"," state("room 0"))
  for (i = 1; i <= 100000; i++) {
    event("\"event\":\"move\",\"command\":\"jump\",\"ending\":\"lost\"," state("pit " i))
    event("\"event\":\"move\",\"command\":\"north\"," state("room " i))
    event("\"event\":\"move\",\"command\":\"down\"," state("pit 1"))
  }
}' > log

"$PROGRAM" log > out
test "$(grep -c '^ *[0-9].*★' out)" = 100000

# 100 puzzles that share a room, and 400,000 failed tries there.
awk "$helpers"'
BEGIN {
  event("\"event\":\"start\"," state("Porch"))
  for (i = 1; i <= 400000; i++) {
    event("\"event\":\"move\",\"command\":\"Say word " i % 1000 "\"," state("Porch"))
  }
}' > log

awk 'BEGIN {
  for (p = 0; p < 100; p++) {
    printf "{\"name\":\"P%d\",\"rooms\":[\"Porch\"],\"goal\":{\"flag\":\"f%d\"}}\n", p, p
  }
}' > puzzles

"$PROGRAM" --puzzles puzzles log > out
test "$(grep -cxF '    log  111h 06m 40s  400,000 failed tries  unsolved' out)" = 100
test "$(grep -c '^    400×  > Say word [0-9]* *Porch  in 1 log$' out)" = 100000

# Ignoring all of those leaves one row, and the puzzles keep their time.
"$PROGRAM" --ignore say log > out
grep -qxF '    2  (400,000 moves ignored)  Porch' out
grep -qxF '== Most troublesome scenes: none' out

"$PROGRAM" --ignore say --puzzles puzzles log > out
test "$(grep -cxF '    log  111h 06m 40s  0 failed tries  unsolved' out)" = 100

# So many logs with bad clocks that their milliseconds wouldn't fit in 64 bits.
cat > log <<'END'
{"at":"0001-01-01T00:00:00Z","event":"start","state":{"room":"A","items":[],"flags":[]}}
{"at":"9999-01-01T00:00:00Z","event":"undo"}
END
code=0
"$PROGRAM" $(awk 'BEGIN { for (i = 0; i < 30000; i++) print "log" }') > out 2> err || code=$?
test "$code" = 1
test ! -s out
grep -qF 'too much time' err
