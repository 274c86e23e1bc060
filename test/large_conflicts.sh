#!/bin/sh
# A conflict that has been found is shown, however long it would take to leave out every fact that
# isn't needed.
set -eu
. "$(dirname "$0")/helpers.sh"

{ echo 'let x: [257]u8'; all_differ 257; } > ids
expect_conflict ids ids

{ echo 'let x: [20000]u32'; ring 20000 'x[%d] < x[%d]'; } > numbers
expect_conflict numbers numbers

# This one is past the limit too, but near enough to finish without it.
{ echo 'let x: [3000]u32'; ring 3000 'x[%d] < x[%d]'; } > shorter
expect_conflict shorter shorter
expect_equal 'the last line' "$(tail -n 1 err)" "$caveat"
sed '$d' err > without_caveat
expect_refusal 1 shorter --no-limit
expect_same_file without_caveat err
