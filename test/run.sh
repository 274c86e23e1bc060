#!/bin/sh
# Tests the output and exit codes of the built program, $PROGRAM. It runs in an empty folder.
set -eu
. "$(dirname "$0")/helpers.sh"

cat > ring <<'END'
struct Node { count: u8, next: *Node }
let head: *Node
head.next.next.count > 5
head.next.next.next == head
END

expect_exit 0 "$PROGRAM" ring -o image --base 0x100 --pointer-size 2
expect_text out '#3.next   *Node  &#1'
printf '\2\1\0\0\6\1\0\0\12\1\6\0\2\1' > expected
expect_same_file expected image

echo 'head.next == head.next.next.next.next != head.next' > more
expect_exit 1 "$PROGRAM" ring more -o image
expect_text err 'more:1: head.next =='
expect_same_file expected image

# Standard input is an input like any other, when it's redirected from a file.
cp ring facts
expect_exit 2 "$PROGRAM" - -o facts < facts
expect_text err 'the image would overwrite this input'
ln -s facts link
expect_exit 2 "$PROGRAM" /dev/null - -o link < facts
expect_same_file ring facts
expect_exit 0 "$PROGRAM" - -o facts --base 0x100 --pointer-size 2 < ring
expect_same_file expected facts

# An image that's sent to standard output comes alone.
printf 'let a: u32\na == 0x41424344\n' > word
printf DCBA > letters
expect_line_exit 0 '"$PROGRAM" word -o /dev/stdout | cat'
expect_same_file letters out
expect_text err 1094861636

printf 'struct R { tag: u8, len: u16, note: [3]u8 }\nlet r: R\nr.tag == 65\nr.len == 0x4342\n' > record
printf A.BC.... > dotted
expect_line_exit 0 '"$PROGRAM" record -o /dev/stdout --fill 0x2e | cat'
expect_same_file dotted out
expect_text err 'filled with 0x2e'
expect_exit 2 "$PROGRAM" record --fill ''
expect_text err --fill

expect_exit 2 "$PROGRAM" missing
expect_text err 'no such file or folder'

expect_exit 0 "$PROGRAM" --help
expect_text out usage
