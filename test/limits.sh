#!/bin/sh
# Input that's too hard still gets an answer.
set -eu
. "$(dirname "$0")/helpers.sh"

undecided='fixture: undecided: no image and no conflict was found within the limit (--no-limit searches on)'

# Runs the file $1 and expects one of the exit codes in $2, with no map and the old image kept.
expect_refusal() {
  echo old > image
  run "$1"
  case " $2 " in *" $code "*) ;; *) fail "expected exit code $2, but got $code" ;; esac
  [ ! -s out ] || fail 'it printed a map'
  [ "$(cat image)" = old ] || fail 'it changed the image'
  [ "$code" -ne 4 ] || [ "$(cat err)" = "$undecided" ] || fail "it said: $(cat err)"
}

ids_above_base 11 > eleven_ids
expect_refusal eleven_ids '1 4'

# A Mycielski graph. It needs seven colors, but only a very long search shows that.
awk 'BEGIN {
  print "let c: [95]u8"
  for (i = 0; i < 95; i++) print "c[" i "] < 6"
  from[0] = 0; to[0] = 1; count = 1
  for (n = 2; n < 95; n = 2 * n + 1) {
    old = count
    for (e = 0; e < old; e++) { from[count] = from[e]; to[count++] = n + to[e] }
    for (e = 0; e < old; e++) { from[count] = to[e]; to[count++] = n + from[e] }
    for (i = 0; i < n; i++) { from[count] = n + i; to[count++] = 2 * n }
  }
  for (e = 0; e < count; e++) print "c[" from[e] "] != c[" to[e] "]"
}' > colors
expect_refusal colors 4

# With --no-limit, that search outlasts all of the runs below.
timeout 300 "$PROGRAM" colors --no-limit > unlimited 2>&1 &
unlimited=$!
trap 'kill $unlimited' EXIT

# Drawn graphs that have too few colors, with each kind of rule that a search has to follow.
for seed in 1 2 3; do
  awk -v seed="$seed" '
    function below(n) { state = (state * 16807) % 2147483647; return state % n }
    BEGIN {
      state = seed; n = 100 + 50 * seed
      print "let c: [" n "]i32\nlet base: i32"
      if (seed % 2) print "base == 0"
      for (i = 0; i < n; i++) {
        print "base <= c[" i "] < base + " 11 + seed
        if (i > 0 && below(8) == 0) print "c[" below(i) "] <= c[" i "] + 8"
        for (j = 0; j < i; j++) if (below(2)) print "c[" i "] != c[" j "]" (below(20) ? "" : " + 1")
      }
    }' > "drawn_$seed"
  expect_refusal "drawn_$seed" '1 4'
done

# Many hard parts take no longer than a few.
for copy in $(seq 40); do sed "s/c\[/c${copy}[/g; s/let c/let c$copy/" colors; done > many_graphs
expect_refusal many_graphs 4

name=--no-limit
[ -z "$(without_notes unlimited)" ] || fail "it said: $(cat unlimited)"
