#!/bin/sh
# Runs inputs that are far larger than a fixture, to catch deep recursion and quadratic work.
set -eu

node='struct Node { key: i64, color: u8, next: *Node, prev: *Node }'

# A sorted, doubly linked list of 10,000 nodes.
echo "$node" > list
awk 'BEGIN {
  for (i = 0; i < 10000; i++) print "let n" i ": Node"
  for (i = 1; i < 10000; i++) {
    print "n" i ".prev == &n" i - 1
    print "n" i ".prev.next == &n" i
    print "n" i ".prev.key < n" i ".key <= n" i ".prev.key + 10"
    print "0 != n" i ".color != n" i ".prev.color"
  }
}' >> list
timeout 60 "$PROGRAM" list -o image > map
[ "$(wc -c < image)" -eq 320000 ]

# A fill changes only zeros: 7 bytes of padding in each node, and the link at each end of the list.
timeout 60 "$PROGRAM" list -o filled --fill 0xff > map
[ "$(wc -c < filled)" -eq 320000 ]
[ "$(cmp -l image filled | awk '{ n[$2 " " $3]++ } END { for (k in n) print k, n[k] }')" = '0 377 70016' ]

# One more fact conflicts with just four of those 40,000.
echo 'n5000.key > n5002.key' > wrong
code=0
timeout 60 "$PROGRAM" list wrong 2> err || code=$?
[ "$code" -eq 1 ]
[ "$(wc -l < err)" -eq 6 ]

# Rings of 100,000 and 100,001 nodes through one head collapse into a single node.
echo "$node" > rings
awk 'BEGIN {
  print "let head: Node"
  for (n = 100000; n <= 100001; n++) {
    printf "&head == head"
    for (i = 0; i < n; i++) printf ".next"
    print ""
  }
}' >> rings
timeout 60 "$PROGRAM" rings -o image > map
[ "$(wc -c < image)" -eq 32 ]

# Each of 500 tables has the ids 0 to 15, and only its first may be 8.
awk 'BEGIN {
  print "let id: [500][16]u8"
  for (t = 0; t < 500; t++) for (i = 0; i < 16; i++) {
    id = "id[" t "][" i "]"
    print (i > 0 ? "8 != " : "") id " < 16"
    for (j = 0; j < i; j++) print id " != id[" t "][" j "]"
  }
}' > tables
timeout 60 "$PROGRAM" tables -o image > map
[ "$(grep -c '\[0\]  *u8  *8 in' map)" -eq 500 ]
