#!/bin/sh
# However -o and standard output are connected, the image arrives alone, and the map arrives whole:
# on standard error if the two lead to one place, and otherwise on standard output.
set -eu

# Both the image and the map are larger than a pipe's buffer.
awk 'BEGIN { print "let a: [20000]u32"; for (i = 0; i < 20000; i += 5) print "a[" i "] > " i }' > facts
"$PROGRAM" facts -o expected_image > expected_map

failures=0

# Runs a command that should leave the image in `image`, the map in `map`, and nothing in `other`.
check() {
  rm -f image map other link fifo
  : > other
  if ! bash -o pipefail -ec "$1" || ! cmp -s expected_image image || ! cmp -s expected_map map ||
    [ -s other ]; then
    echo "wrong: $1"
    failures=$((failures + 1))
  fi
}

for name in /dev/stdout /dev/fd/1 /dev/fd/3 link; do
  run="ln -s /dev/stdout link; \"\$PROGRAM\" facts -o $name"
  check "$run 3>&1 2> map | cat > image"
  check "$run > image 3>&1 2> map"
done

check '"$PROGRAM" facts -o image > image 2> map'
check 'echo old > image; "$PROGRAM" facts -o ./image >> image 2> map'
check 'ln -s image link; "$PROGRAM" facts -o link > image 2> map'
check 'ln -s image link; "$PROGRAM" facts -o image > link 2> map'
check 'mkfifo fifo; cat fifo > image & "$PROGRAM" facts -o fifo > fifo 2> map; wait'

check '"$PROGRAM" facts -o image > map 2> other'
check 'echo old > image; "$PROGRAM" facts -o image 2> other | cat > map'
check '"$PROGRAM" facts -o /dev/stderr > map 2> image'
check '{ "$PROGRAM" facts -o /dev/fd/3 3>&4 2> other | cat > map; } 4>&1 | cat > image'
check 'mkfifo fifo; cat fifo > image & "$PROGRAM" facts -o fifo > map 2> other; wait'

# A map that can't be printed is a failure, wherever it was to go.
check '"$PROGRAM" facts -o /dev/stdout > image 2> /dev/full || [ $? -ne 3 ] || cp expected_map map'

# Runs a command that should succeed, and leave just the image in `image`.
check_alone() { check "$1; cp expected_map map"; }

check_alone '"$PROGRAM" facts -o /dev/stdout > image 2>&1'
check_alone '"$PROGRAM" facts -o /dev/stdout 2>&1 | cat > image'

[ "$failures" -eq 0 ]
