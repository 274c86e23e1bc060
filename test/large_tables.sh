#!/bin/sh
# Long tables are built, and a small conflict beside one is shown by itself. Work by the square of
# their length would take minutes.
set -eu
. "$(dirname "$0")/helpers.sh"

# Writes the file $1, with $2 blocks and the facts on standard input.
blocks() {
  printf 'const N = %d\nstruct Block { start: u32, end: u32 }\nlet b: [N]Block\n' "$2" > "$1"
  cat >> "$1"
}

# Expects the file $1 to give an image of $2 u32s, each of which is the awk expression $3 of i.
expect_words() {
  expect_exit 0 "$PROGRAM" "$1" -o image
  od -An -v -tu4 -w4 image | awk "{ i = NR - 1; if (\$1 != $3) wrong++ } END { exit wrong || NR != $2 }" ||
    fail 'the numbers are wrong'
  rm image
}

# Adds two facts that conflict to the file $1, and expects just those to be shown.
expect_small_conflict() {
  printf 'let p: *Block\np == &b[0]\np == null\n' > needed
  cat needed >> "$1"
  expect_conflict "$1" needed
  expect_equal "the number of the conflict's lines" "$(wc -l < err)" 3
}

in_order='for i in 1..N - 1: b[i - 1].end <= b[i].start
for i in 0..N - 1: b[i].end == b[i].start + 16'

echo "$in_order" | blocks in_order 100000
expect_words in_order 200000 'int((i + 1) / 2) * 16'

blocks going_down 50000 <<END
for i in 0..N - 1: b[i].start < b[i].end <= b[i].start + 16
for i in 1..N - 1: b[i].end <= b[i - 1].start
END
expect_words going_down 100000 '49999 - int(i / 2) + i % 2'

cat > times <<END
let t: [100000]u32
for i in 1..99999: t[i - 1] < t[i]
for i in 2..99999: t[i] <= t[i - 2] + 100
END
expect_words times 100000 i

echo "$in_order" | blocks buried 49000
expect_small_conflict buried

printf 'let x: u32\nfor i in 0..299999: x != i\n' > rising
expect_words rising 1 300000

printf 'let x: i32\nx < 0\nfor i in 1..200000: x != -i\n' > falling
expect_words falling 1 '2 ^ 32 - 200001'

free_list='for i in 0..N - 1: b[i].start < b[i].end
for i in 1..N - 1: b[i - 1].end <= b[i].start
for i in 1..N - 1: b[i - 1].end != b[i].start'

echo "$free_list" | blocks free_list 50000
expect_words free_list 100000 i

echo "$free_list" | blocks buried_in_free_list 20000
expect_small_conflict buried_in_free_list

printf '%s\nb[N - 1].end == 2 * N - 2\n' "$free_list" | blocks a_byte_short 20000
expect_refusal 1 a_byte_short
expect_start err 'fixture: conflict: '
