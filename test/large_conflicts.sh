#!/bin/sh
# A conflict that has been found is shown, however long it would take to leave out every fact that
# isn't needed. Each run should take under 10 seconds, and is given longer here in case the machine
# is busy.
set -eu

fail() {
  echo "$name: $*"
  exit 1
}

caveat='fixture: some of these facts may not be needed (--no-limit finds out)'

# Runs the file $1, and expects a conflict that shows at least the facts in the file $2. It may show
# others only if it says so.
expect_conflict() {
  name=$1
  code=0
  timeout 30 "$PROGRAM" "$name" -o image > out 2> err || code=$?
  [ "$code" -eq 1 ] || fail "expected exit code 1, but got $code"
  [ ! -s out ] && [ ! -e image ] || fail 'it made a map or an image'
  head -n 1 err | grep -q '^fixture: conflict: ' || fail "it said: $(head -n 1 err)"

  sed -n 's/^  [^ ]* //p' err | sort > shown
  [ -z "$(grep -v '^let' "$2" | sort | comm -23 - shown)" ] || fail 'a needed fact is missing'
  [ "$(tail -n 1 err)" = "$caveat" ] || [ "$(wc -l < shown)" -eq "$(grep -vc '^let' "$2")" ] ||
    fail "it shows a fact that isn't needed, and doesn't say so"
}

all_differ() {
  awk -v n="$1" 'BEGIN { for (i = 0; i < n; i++) for (j = i + 1; j < n; j++) print "x[" i "] != x[" j "]" }'
}

# Prints a ring of $1 facts, each of which is $2 with two neighbors' indexes filled in.
ring() {
  awk -v n="$1" -v fact="$2" 'BEGIN { for (i = 0; i < n; i++) printf fact "\n", i, (i + 1) % n }'
}

{ echo 'let x: [257]u8'; all_differ 257; } > ids
expect_conflict ids ids

{ echo 'let x: [20000]u32'; ring 20000 'x[%d] < x[%d]'; } > numbers
expect_conflict numbers numbers

# Whatever makes the trials slow has to be limited: merges, long paths, many objects, or a search.
{ echo 'let p: [30001]*u8'; ring 30001 'p[%d] == p[%d]' | sed '$s/==/!=/'; } > pointers
expect_conflict pointers pointers

{
  echo 'struct Node { key: u32, next: *Node }'
  echo 'let head: Node'
} > layouts
awk 'BEGIN {
  for (path = "head"; count++ < 1500; path = path ".next") print path ".key < " path ".next.key"
  print path ".key < head.key"
}' > needed
cat layouts needed > paths
expect_conflict paths needed

{ awk 'BEGIN { for (i = 0; i < 300000; i++) print "let n" i ": u32" }'; ring 5000 'n%d < n%d'; } > objects
expect_conflict objects objects

# The ids can't hold either, but no search will show that.
printf 'a < 3\na > 5\n' > needed
{
  printf 'let x: [14]u32\nlet base: u32\nlet a: u8\n'
  awk 'BEGIN { for (i = 0; i < 14; i++) print "base <= x[" i "] < base + 13" }'
  all_differ 14
  cat needed
} > search
expect_conflict search needed
