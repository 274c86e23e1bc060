#!/bin/sh
# Large lists and rings are built from a few lines, and a slip that asks for too much is refused.
set -eu
. "$(dirname "$0")/helpers.sh"

node='struct Node { key: u32, next: *Node, prev: *Node }'

# Expects the file $1 to give the same image and map as the file $2.
expect_same() {
  run "$2"
  [ "$code" -eq 0 ] || fail "it said: $(cat err)"
  mv image long_image
  mv out long_map
  run "$1"
  [ "$code" -eq 0 ] || fail "it said: $(cat err)"
  cmp image long_image
  cmp out long_map
  rm image
}

expect_too_many() {
  run "$1"
  [ "$code" -eq 2 ] && grep -q "too many $2" err || fail "it exited with $code: $(cat err)"
  [ ! -s out ] && [ ! -e image ] || fail 'it made a map or an image'
}

cat > list <<END
const N = 1500
$node
let head: *Node
for i in 0..N - 1: head.next{i}.key == 10 * i + 5
for i in 1..N - 1: head.next{i}.prev == head.next{i - 1}
head.next{N} == null
END
awk -v node="$node" 'BEGIN {
  print node "\nlet head: *Node"
  path[0] = "head"
  for (i = 0; i < 1500; i++) { print path[i] ".key == " 10 * i + 5; path[i + 1] = path[i] ".next" }
  for (i = 1; i < 1500; i++) print path[i] ".prev == " path[i - 1]
  print path[1500] " == null"
}' > long_list
expect_same list long_list

cat > short_ring <<END
const N = 100_000
$node
let r: [N]Node
for i in 0..N - 1: r[i].next == &r[(i + 1) % N]
END
{ echo "$node"; echo 'let r: [100000]Node'; ring 100000 'r[%d].next == &r[%d]'; } > long_ring
expect_same short_ring long_ring

# The lines before the slip are within the limits, but would take minutes to write out.
long_path=head$(awk 'BEGIN { for (i = 0; i < 1000; i++) printf ".next" }')
cat > slow <<END
$node
let head: *Node
for i in 1..1_999_999: $long_path.key != i
END
{ cat slow; echo 'for i in 0..1: head.key != i'; } > values
expect_too_many values values
{ cat slow; echo 'head.next{10_000_001} == null'; } > steps
expect_too_many steps steps
