#!/bin/sh
# Whatever makes it slow to isolate a conflict has to be limited: merges, long paths, many objects,
# or a search. Run this in an empty folder, with the built program's path in PROGRAM.
set -eu
. "$(dirname "$0")/../test/helpers.sh"

{ echo 'let p: [30001]*u8'; ring 30001 'p[%d] == p[%d]' | sed '$s/==/!=/'; } > pointers
expect_conflict pointers pointers

{
  echo 'struct Node { key: u32, next: *Node }'
  echo 'let head: Node'
} > layouts
awk 'BEGIN {
  for (path = "head"; count++ < 1500; path = path ".next") print path ".key < " path ".next.key"
  print path ".key < head.key"
}' > needed
cat layouts needed > paths
expect_conflict paths needed

{ awk 'BEGIN { for (i = 0; i < 300000; i++) print "let n" i ": u32" }'; ring 5000 'n%d < n%d'; } > objects
expect_conflict objects objects

# The ids can't hold either, but no search will show that.
printf 'a < 3\na > 5\n' > needed
{ echo 'let a: u8'; ids_above_base 14; cat needed; } > search
expect_conflict search needed
