#!/bin/sh
# Large lists and rings are built from a few lines, and a slip that asks for too much is refused.
set -eu
. "$(dirname "$0")/helpers.sh"

node='struct Node { key: u32, next: *Node, prev: *Node }'

# Expects the file $1 to give the same image and map as the file $2.
expect_same_answer() {
  expect_exit 0 "$PROGRAM" "$2" -o long_image
  mv out long_map
  expect_exit 0 "$PROGRAM" "$1" -o short_image
  expect_same_file long_image short_image
  expect_same_file long_map out
  rm long_image short_image
}

cat > list <<END
const N = 1500
$node
let head: *Node
for i in 0..N - 1: head.next{i}.key == 10 * i + 5
for i in 1..N - 1: head.next{i}.prev == head.next{i - 1}
head.next{N} == null
END
awk -v node="$node" 'BEGIN {
  print node "\nlet head: *Node"
  path[0] = "head"
  for (i = 0; i < 1500; i++) { print path[i] ".key == " 10 * i + 5; path[i + 1] = path[i] ".next" }
  for (i = 1; i < 1500; i++) print path[i] ".prev == " path[i - 1]
  print path[1500] " == null"
}' > long_list
expect_same_answer list long_list

cat > short_ring <<END
const N = 100_000
$node
let r: [N]Node
for i in 0..N - 1: r[i].next == &r[(i + 1) % N]
END
{ echo "$node"; echo 'let r: [100000]Node'; ring 100000 'r[%d].next == &r[%d]'; } > long_ring
expect_same_answer short_ring long_ring

# The lines before the slip are within the limits, but would take minutes to write out.
long_path=head$(awk 'BEGIN { for (i = 0; i < 1000; i++) printf ".next" }')
cat > slow <<END
$node
let head: *Node
for i in 1..1_999_999: $long_path.key != i
END
{ cat slow; echo 'for i in 0..1: head.key != i'; } > values
expect_refusal 2 values
expect_text err 'too many values'
{ cat slow; echo 'head.next{10_000_001} == null'; } > steps
expect_refusal 2 steps
expect_text err 'too many steps'
