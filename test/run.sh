#!/bin/sh
# Tests the output and exit codes of the built program, $PROGRAM. It runs in an empty folder.
set -eu

# Runs a command, saves what it prints in the files out and err, and checks its exit code.
expect_exit() {
  expected_code=$1
  shift
  code=0
  "$@" > out 2> err || code=$?
  if [ "$code" != "$expected_code" ]; then
    echo "$*: expected exit code $expected_code, but got $code: $(cat err)"
    exit 1
  fi
}

expect_text() {
  grep -qF -- "$2" "$1" || { echo "expected '$2' in $1, but got: $(cat "$1")"; exit 1; }
}

cat > ring <<'END'
struct Node { count: u8, next: *Node }
let head: *Node
head.next.next.count > 5
head.next.next.next == head
END

expect_exit 0 "$PROGRAM" ring -o image --base 0x100 --pointer-size 2
expect_text out '#3.next   *Node  &#1'
printf '\2\1\0\0\6\1\0\0\12\1\6\0\2\1' > expected
cmp expected image

echo 'head.next == head.next.next.next.next != head.next' > more
expect_exit 1 "$PROGRAM" ring more -o image
expect_text err 'more:1: head.next =='
cmp expected image

# Standard input is an input like any other, when it's redirected from a file.
cp ring facts
expect_exit 2 "$PROGRAM" - -o facts < facts
expect_text err 'the image would overwrite this input'
ln -s facts link
expect_exit 2 "$PROGRAM" /dev/null - -o link < facts
cmp ring facts
expect_exit 0 "$PROGRAM" - -o facts --base 0x100 --pointer-size 2 < ring
cmp expected facts

# An image that's sent to standard output comes alone.
printf 'let a: u32\na == 0x41424344\n' > word
printf DCBA > letters
"$PROGRAM" word -o /dev/stdout 2> err | cmp letters -
expect_text err 1094861636

printf 'struct R { tag: u8, len: u16, note: [3]u8 }\nlet r: R\nr.tag == 65\nr.len == 0x4342\n' > record
printf A.BC.... > dotted
"$PROGRAM" record -o /dev/stdout --fill 0x2e 2> err | cmp dotted -
expect_text err 'filled with 0x2e'
expect_exit 2 "$PROGRAM" record --fill ''
expect_text err --fill

expect_exit 2 "$PROGRAM" missing
expect_text err 'no such file or folder'

expect_exit 0 "$PROGRAM" --help
expect_text out usage
