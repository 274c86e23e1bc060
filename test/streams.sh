#!/bin/sh
# However -o and the standard streams are connected, the image arrives alone. The map arrives whole
# on standard output, or else on standard error, unless both lead to the image.
set -eu

# Both the image and the map are larger than a pipe's buffer.
awk 'BEGIN { print "let a: [20000]u32"; for (i = 0; i < 20000; i += 5) print "a[" i "] > " i }' > facts
"$PROGRAM" facts -o expected_image > expected_map

failures=0

# Runs a command that should leave the image in `image`, the map in `map`, and nothing in `other`.
check() {
  rm -f image map other link fifo
  : > other
  if ! bash -o pipefail -ec "$1" || ! cmp -s expected_image image || ! cmp -s expected_map map ||
    [ -s other ]; then
    echo "wrong: $1"
    failures=$((failures + 1))
  fi
}

for name in /dev/stdout /dev/fd/1 /dev/fd/3 link; do
  run="ln -s /dev/stdout link; \"\$PROGRAM\" facts -o $name"
  check "$run 3>&1 2> map | cat > image"
  check "$run > image 3>&1 2> map"
done

check '"$PROGRAM" facts -o image > image 2> map'
check 'echo old > image; "$PROGRAM" facts -o ./image >> image 2> map'
check 'ln -s image link; "$PROGRAM" facts -o link > image 2> map'
check 'ln -s image link; "$PROGRAM" facts -o image > link 2> map'
check 'mkfifo fifo; cat fifo > image & "$PROGRAM" facts -o fifo > fifo 2> map; wait'

check '"$PROGRAM" facts -o image > map 2> other'
check 'echo old > image; "$PROGRAM" facts -o image 2> other | cat > map'
check '"$PROGRAM" facts -o /dev/stderr > map 2> image'
check '{ "$PROGRAM" facts -o /dev/fd/3 3>&4 2> other | cat > map; } 4>&1 | cat > image'
check 'mkfifo fifo; cat fifo > image & "$PROGRAM" facts -o fifo > map 2> other; wait'

# A map that can't be printed is a failure, wherever it was to go.
check '"$PROGRAM" facts -o /dev/stdout > image 2> /dev/full || [ $? -ne 3 ] || cp expected_map map'

# Runs a command that should succeed, and leave just the image in `image`.
check_alone() { check "$1; cp expected_map map"; }

check_alone '"$PROGRAM" facts -o /dev/stdout > image 2>&1'
check_alone '"$PROGRAM" facts -o /dev/stdout 2>&1 | cat > image'

# Descriptor 3 leads to the image, which is a file or a pipe. Each stream goes there or elsewhere.
for sink in '> image' '>> image' '| cat > image'; do
  for streams in '> map 2> other' '> map 2>&3' '>&3 2> map' '>&3 2>&3'; do
    names=/dev/fd/3
    case $streams in '>&3'*) names="$names /dev/stdout /dev/fd/1" ;; esac
    case $streams in *'2>&3') names="$names /dev/stderr /dev/fd/2" ;; esac
    case $sink in '>'*) names="$names image" ;; esac
    for name in $names; do
      command="{ \"\$PROGRAM\" facts -o $name $streams; } 3>&1"
      case $sink in '>'*) command="{ $command; } $sink" ;; *) command="$command $sink" ;; esac
      case $streams in *map*) check "$command" ;; *) check_alone "$command" ;; esac
    done
  done
done

check_alone 'mkfifo fifo; cat fifo > image & "$PROGRAM" facts -o fifo > fifo 2>&1; wait $!'

# A terminal shows both, and a run that fails says why.
printf 'let a: [2]u8\na[0] == 79\na[1] == 75\n' > ok
script -qec '"$PROGRAM" ok -o /dev/stdout' /dev/null < /dev/null > shown
grep -q '^OK2 bytes at 0x10000' shown

echo 'a[0] == 0' | "$PROGRAM" ok - -o /dev/stdout > shown 2>&1 || [ $? -eq 1 ]
grep -q '^fixture: conflict: ' shown

[ "$failures" -eq 0 ]
