# Shared by the scripts that test the limits on work.

fail() {
  echo "$name: $*"
  exit 1
}

# A development build says so when it skips a slow check.
without_notes() { sed '/^note: .* development build/d' "$1"; }

# Runs the file $1, and leaves its exit code in $code and what it printed in the files out and err.
# A development build is slow, so set RUN_SECONDS=10 to hold a real one to its promise.
run() {
  name=$1
  code=0
  timeout "${RUN_SECONDS:-60}" "$PROGRAM" "$name" -o image > out 2> printed || code=$?
  without_notes printed > err
}

caveat='fixture: some of these facts may not be needed (--no-limit finds out)'

# Runs the file $1, and expects a conflict that shows at least the facts in the file $2. It may show
# others only if it says so.
expect_conflict() {
  run "$1"
  [ "$code" -eq 1 ] || fail "expected exit code 1, but got $code"
  [ ! -s out ] && [ ! -e image ] || fail 'it made a map or an image'
  head -n 1 err | grep -q '^fixture: conflict: ' || fail "it said: $(head -n 1 err)"

  sed -n 's/^  [^ ]* //p' err | sort > shown
  [ -z "$(grep -v '^let' "$2" | sort | comm -23 - shown)" ] || fail 'a needed fact is missing'
  [ "$(tail -n 1 err)" = "$caveat" ] || [ "$(wc -l < shown)" -eq "$(grep -vc '^let' "$2")" ] ||
    fail "it shows a fact that isn't needed, and doesn't say so"
}

all_differ() {
  awk -v n="$1" 'BEGIN { for (i = 0; i < n; i++) for (j = i + 1; j < n; j++) print "x[" i "] != x[" j "]" }'
}

# Prints a ring of $1 facts, each of which is $2 with two neighbors' indexes filled in.
ring() {
  awk -v n="$1" -v fact="$2" 'BEGIN { for (i = 0; i < n; i++) printf fact "\n", i, (i + 1) % n }'
}

# Prints $1 different ids, which have one value too few above a base that's free.
ids_above_base() {
  echo "let x: [$1]u32"
  echo 'let base: u32'
  awk -v n="$1" 'BEGIN { for (i = 0; i < n; i++) print "base <= x[" i "] < base + " n - 1 }'
  all_differ "$1"
}
