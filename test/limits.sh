#!/bin/sh
# Input that's too hard still gets an answer.
set -eu
. "$(dirname "$0")/helpers.sh"

undecided='fixture: undecided: no image and no conflict was found within the limit (--no-limit searches on)'

# Runs the file $2 over an old image, and expects one of the exit codes in $1.
expect_hard() {
  echo old > image
  expect_refusal "$1" "$2"
  [ "$code" -ne 4 ] || expect_equal 'the message' "$(cat err)" "$undecided"
}

ids_above_base 11 > eleven_ids
expect_hard '1 4' eleven_ids

# A Mycielski graph. It needs seven colors, but only a very long search shows that.
awk 'BEGIN {
  print "let c: [95]u8"
  for (i = 0; i < 95; i++) print "c[" i "] < 6"
  from[0] = 0; to[0] = 1; count = 1
  for (n = 2; n < 95; n = 2 * n + 1) {
    old = count
    for (e = 0; e < old; e++) { from[count] = from[e]; to[count++] = n + to[e] }
    for (e = 0; e < old; e++) { from[count] = to[e]; to[count++] = n + from[e] }
    for (i = 0; i < n; i++) { from[count] = n + i; to[count++] = 2 * n }
  }
  for (e = 0; e < count; e++) print "c[" from[e] "] != c[" to[e] "]"
}' > colors
expect_hard 4 colors

# With --no-limit, that search outlasts all of the runs below.
timeout 300 "$PROGRAM" colors --no-limit > unlimited 2>&1 &
unlimited=$!
trap 'kill $unlimited' EXIT

# Drawn graphs that have too few colors, with each kind of rule that a search has to follow.
for seed in 1 2 3; do
  awk -v seed="$seed" '
    function below(n) { state = (state * 16807) % 2147483647; return state % n }
    BEGIN {
      state = seed; n = 100 + 50 * seed
      print "let c: [" n "]i32\nlet base: i32"
      if (seed % 2) print "base == 0"
      for (i = 0; i < n; i++) {
        print "base <= c[" i "] < base + " 11 + seed
        if (i > 0 && below(8) == 0) print "c[" below(i) "] <= c[" i "] + 8"
        for (j = 0; j < i; j++) if (below(2)) print "c[" i "] != c[" j "]" (below(20) ? "" : " + 1")
      }
    }' > "drawn_$seed"
  expect_hard '1 4' "drawn_$seed"
done

# Many hard parts take no longer than a few.
for copy in $(seq 40); do sed "s/c\[/c${copy}[/g; s/let c/let c$copy/" colors; done > many_graphs
expect_hard 4 many_graphs

last_command='colors --no-limit'
expect_equal 'what it has printed' "$(without_notes unlimited)" ''
