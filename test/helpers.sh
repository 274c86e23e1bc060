# Shared by the scripts. Each starts in an empty folder, with the built program's path in PROGRAM.

# Stops the script, and names the last command that it ran.
fail() {
  echo "${last_command:-$0}: $*"
  exit 1
}

# A development build says so when it skips a slow check.
without_notes() { sed '/^note: .* development build/d' "$1"; }

# Runs the command after $1, and expects one of the exit codes in $1. Leaves the code in $code, and
# what it printed in the files out and err.
# A development build is slow, so set RUN_SECONDS=10 to hold a real one to its promise.
expect_exit() {
  expected_codes=$1
  shift
  last_command=$*
  code=0
  timeout "${RUN_SECONDS:-60}" "$@" > out 2> printed || code=$?
  without_notes printed > err
  case " $expected_codes " in
    *" $code "*) ;;
    *) fail "expected exit code $expected_codes, but got $code: $(head -n 5 err)" ;;
  esac
}

# Does that for $2, a line with pipes or redirections of its own.
expect_line_exit() { expect_exit "$1" bash -o pipefail -ec "$2"; }

# Expects $2, the value of what $1 describes, to be $3.
expect_equal() { [ "$2" = "$3" ] || fail "expected $1 to be '$3', but got '$2'"; }

expect_same_file() { cmp "$1" "$2" || fail "$2 isn't the same as $1"; }

# Expects the file $1 to have the text $2, anywhere or at its start.
expect_text() { grep -qF -- "$2" "$1" || fail "expected '$2' in $1, but got: $(head -n 5 "$1")"; }
expect_start() { expect_equal "the start of $1" "$(head -c "${#2}" "$1")" "$2"; }

image_state() { if [ -e image ]; then od -An -v -tx1 image; else echo missing; fi; }

# Runs the program with the arguments after $1, and expects one of the exit codes in $1, with no
# map. The file `image` has to stay as it was, whether or not there is one.
expect_refusal() {
  refusal_codes=$1
  shift
  image_before=$(image_state)
  expect_exit "$refusal_codes" "$PROGRAM" "$@" -o image
  [ ! -s out ] || fail 'it printed a map'
  [ "$(image_state)" = "$image_before" ] || fail 'it made or changed the image'
}

caveat='fixture: some of these facts may not be needed (--no-limit finds out)'

# Runs the file $1, and expects a conflict that shows at least the facts in the file $2. It may show
# others only if it says so.
expect_conflict() {
  expect_refusal 1 "$1"
  expect_start err 'fixture: conflict: '

  sed -n 's/^  [^ ]* //p' err | sort > shown
  [ -z "$(grep -v '^let' "$2" | sort | comm -23 - shown)" ] || fail 'a needed fact is missing'
  [ "$(tail -n 1 err)" = "$caveat" ] || [ "$(wc -l < shown)" -eq "$(grep -vc '^let' "$2")" ] ||
    fail "it shows a fact that isn't needed, and doesn't say so"
}

all_differ() {
  awk -v n="$1" 'BEGIN { for (i = 0; i < n; i++) for (j = i + 1; j < n; j++) print "x[" i "] != x[" j "]" }'
}

# Prints a ring of $1 facts, each of which is $2 with two neighbors' indexes filled in.
ring() {
  awk -v n="$1" -v fact="$2" 'BEGIN { for (i = 0; i < n; i++) printf fact "\n", i, (i + 1) % n }'
}

# Prints $1 different ids, which have one value too few above a base that's free.
ids_above_base() {
  echo "let x: [$1]u32"
  echo 'let base: u32'
  awk -v n="$1" 'BEGIN { for (i = 0; i < n; i++) print "base <= x[" i "] < base + " n - 1 }'
  all_differ "$1"
}
