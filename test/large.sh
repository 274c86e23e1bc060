#!/bin/sh
# Runs inputs that are far larger than a fixture, to catch deep recursion and quadratic work.
set -eu
. "$(dirname "$0")/helpers.sh"

node='struct Node { key: i64, color: u8, next: *Node, prev: *Node }'

# A sorted, doubly linked list of 10,000 nodes.
echo "$node" > list
awk 'BEGIN {
  for (i = 0; i < 10000; i++) print "let n" i ": Node"
  for (i = 1; i < 10000; i++) {
    print "n" i ".prev == &n" i - 1
    print "n" i ".prev.next == &n" i
    print "n" i ".prev.key < n" i ".key <= n" i ".prev.key + 10"
    print "0 != n" i ".color != n" i ".prev.color"
  }
}' >> list
expect_exit 0 "$PROGRAM" list -o image
expect_equal "the image's size" "$(wc -c < image)" 320000

# A fill changes only zeros: 7 bytes of padding in each node, and the link at each end of the list.
expect_exit 0 "$PROGRAM" list -o filled --fill 0xff
expect_equal "the image's size" "$(wc -c < filled)" 320000
changes=$(cmp -l image filled | awk '{ n[$2 " " $3]++ } END { for (k in n) print k, n[k] }')
expect_equal 'the old byte, the new one in octal, and their count' "$changes" '0 377 70016'

# One more fact conflicts with just four of those 40,000.
echo 'n5000.key > n5002.key' > wrong
expect_refusal 1 list wrong
expect_equal "the number of the conflict's lines" "$(wc -l < err)" 6

# Rings of 100,000 and 100,001 nodes through one head collapse into a single node.
echo "$node" > rings
awk 'BEGIN {
  print "let head: Node"
  for (n = 100000; n <= 100001; n++) {
    printf "&head == head"
    for (i = 0; i < n; i++) printf ".next"
    print ""
  }
}' >> rings
expect_exit 0 "$PROGRAM" rings -o image
expect_equal "the image's size" "$(wc -c < image)" 32

# Each of 500 tables has the ids 0 to 15, and only its first may be 8.
awk 'BEGIN {
  print "let id: [500][16]u8"
  for (t = 0; t < 500; t++) for (i = 0; i < 16; i++) {
    id = "id[" t "][" i "]"
    print (i > 0 ? "8 != " : "") id " < 16"
    for (j = 0; j < i; j++) print id " != id[" t "][" j "]"
  }
}' > tables
expect_exit 0 "$PROGRAM" tables -o image
expect_equal 'the number of tables that start with 8' "$(grep -c '\[0\]  *u8  *8 in' out)" 500
