#!/bin/sh
# However -o and the standard streams are connected, the image arrives alone. The map arrives whole
# on standard output, or else on standard error, unless both lead to the image.
set -eu
. "$(dirname "$0")/helpers.sh"

# Both the image and the map are larger than a pipe's buffer.
awk 'BEGIN { print "let a: [20000]u32"; for (i = 0; i < 20000; i += 5) print "a[" i "] > " i }' > facts
expect_exit 0 "$PROGRAM" facts -o expected_image
mv out expected_map

# Runs the line $2, which should exit with $1 and leave just the image in `image`.
expect_image() {
  rm -f image map other link fifo
  expect_line_exit "$1" "$2"
  expect_same_file expected_image image
}

# Runs a line that should also leave the map in `map`, and nothing in `other`.
expect_image_and_map() {
  expect_image 0 "$1"
  expect_same_file expected_map map
  [ ! -s other ] || fail "it also printed: $(head -n 5 other)"
}

# Descriptor 3 leads to the image, which is a file or a pipe. Each stream goes there or elsewhere.
ln -s /dev/stdout stdout_link
for sink in '> image' '>> image' '| cat > image'; do
  for streams in '> map 2> other' '> map 2>&3' '>&3 2> map' '>&3 2>&3'; do
    names=/dev/fd/3
    case $streams in '>&3'*) names="$names /dev/stdout /dev/fd/1 stdout_link" ;; esac
    case $streams in *'2>&3') names="$names /dev/stderr /dev/fd/2" ;; esac
    case $sink in '>'*) names="$names image" ;; esac
    for name in $names; do
      line="{ \"\$PROGRAM\" facts -o $name $streams; } 3>&1"
      case $sink in '>'*) line="{ $line; } $sink" ;; *) line="$line $sink" ;; esac
      case $streams in *map*) expect_image_and_map "$line" ;; *) expect_image 0 "$line" ;; esac
    done
  done
done

# The image is new, is already there, or goes by another name.
expect_image_and_map '"$PROGRAM" facts -o image > map 2> other'
expect_image_and_map 'echo old > image; "$PROGRAM" facts -o ./image >> image 2> map'
expect_image_and_map 'ln -s image link; "$PROGRAM" facts -o link > image 2> map'
expect_image_and_map 'ln -s image link; "$PROGRAM" facts -o image > link 2> map'

# The map has a pipe of its own.
expect_image_and_map 'echo old > image; "$PROGRAM" facts -o image 2> other | cat > map'
expect_image_and_map '{ "$PROGRAM" facts -o /dev/fd/3 3>&4 2> other | cat > map; } 4>&1 | cat > image'

# The image goes to a named pipe.
to_fifo='mkfifo fifo; cat fifo > image & "$PROGRAM" facts -o fifo'
expect_image_and_map "$to_fifo > map 2> other; wait \$!"
expect_image_and_map "$to_fifo > fifo 2> map; wait \$!"
expect_image 0 "$to_fifo > fifo 2>&1; wait \$!"

# A map that can't be printed is a failure, wherever it was to go.
expect_image 3 '"$PROGRAM" facts -o /dev/stdout > image 2> /dev/full'

# A terminal shows both, and a run that fails says why.
printf 'let a: [2]u8\na[0] == 79\na[1] == 75\n' > ok
expect_exit 0 script -qec '"$PROGRAM" ok -o /dev/stdout' /dev/null < /dev/null
expect_start out 'OK2 bytes at 0x10000'

expect_line_exit 1 'echo "a[0] == 0" | "$PROGRAM" ok - -o /dev/stdout 2>&1'
expect_start out 'fixture: conflict: '
