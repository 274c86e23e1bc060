// Constants, expressions, ranges and repeats, run through the whole command.
import server/scenarios { CommandResult, read_file_bytes, run_command, write_file }
import ./main { with_tool }
import ./shorthand

test "a constant from one file sizes a list in the next" with scenarios {
  input = "const N = 3\n"
  list = """
    struct Node \{ key: u32, next: *Node, prev: *Node }
    let head: *Node
    for i in 0..N - 1: head.next\{i}.key == 10 * i + 5
    for i in 1..N - 1: head.next\{i}.prev == head.next\{i - 1}
    head.next\{N} == null
    """
  map = """
    80 bytes at 0x10000, 8-byte pointers, little-endian

    offset  address  size  name     type   value
         0  0x10000     8  head     *Node  &#1
         8  0x10008    24  #1       Node
         8  0x10008     4  #1.key   u32    5
        16  0x10010     8  #1.next  *Node  &#2
        32  0x10020    24  #2       Node
        32  0x10020     4  #2.key   u32    15
        40  0x10028     8  #2.next  *Node  &#3
        48  0x10030     8  #2.prev  *Node  &#1
        56  0x10038    24  #3       Node
        56  0x10038     4  #3.key   u32    25
        64  0x10040     8  #3.next  *Node  null
        72  0x10048     8  #3.prev  *Node  &#2

    """
  with_tool(() => {
    write_file("list.facts", list)
    expect run_command("- list.facts", input: input) == CommandResult { stdout: map }
  })
}

test "expressions link a ring through an array, and round down" with scenarios {
  input = """
    const SLOTS = 2 * 2
    struct Slot \{ parent: i8, level: i8, prev: *Slot }
    let ring: [SLOTS]Slot
    for i in 0..SLOTS - 1: ring[i].prev == &ring[(i - 1) % SLOTS]
    for i in 0..SLOTS - 1: ring[i].parent == (i - 1) / 2
    ring[0].level == 20 - 6 - 4
    for i in -1..1: ring[i + 2].level == ring[i + 1].level - 2 * i - 3
    """
  map = """
    32 bytes at 0x10000, 4-byte pointers, little-endian

    offset  address  size  name            type     value
         0  0x10000    32  ring            [4]Slot
         0  0x10000     1  ring[0].parent  i8       -1
         1  0x10001     1  ring[0].level   i8       10
         4  0x10004     4  ring[0].prev    *Slot    &ring[3]
         8  0x10008     1  ring[1].parent  i8       0
         9  0x10009     1  ring[1].level   i8       9
        12  0x1000c     4  ring[1].prev    *Slot    &ring[0]
        16  0x10010     1  ring[2].parent  i8       0
        17  0x10011     1  ring[2].level   i8       6
        20  0x10014     4  ring[2].prev    *Slot    &ring[1]
        24  0x10018     1  ring[3].parent  i8       1
        25  0x10019     1  ring[3].level   i8       1
        28  0x1001c     4  ring[3].prev    *Slot    &ring[2]

    """
  with_tool(() => {
    expect run_command("- --pointer-size 4", input: input) == CommandResult { stdout: map }
  })
}

test "several steps are repeated, in a range that uses an earlier one" with scenarios {
  input = """
    struct Tree \{ depth: u16, kids: [2]*Tree }
    let root: Tree
    for side in 0..1, d in 0..2 - side: root(.kids[side])\{d}.depth == d
    root(.kids[0])\{3} == &root
    """
  map = """
    24 bytes at 0x1000, 2-byte pointers, little-endian

    offset  address  size  name          type   value
         0   0x1000     6  root          Tree
         0   0x1000     2  root.depth    u16    0
         2   0x1002     2  root.kids[0]  *Tree  &#1
         4   0x1004     2  root.kids[1]  *Tree  &#3
         6   0x1006     6  #1            Tree
         6   0x1006     2  #1.depth      u16    1
         8   0x1008     2  #1.kids[0]    *Tree  &#2
        12   0x100c     6  #2            Tree
        12   0x100c     2  #2.depth      u16    2
        14   0x100e     2  #2.kids[0]    *Tree  &root
        18   0x1012     6  #3            Tree
        18   0x1012     2  #3.depth      u16    1

    """
  with_tool(() => {
    expect run_command("- --pointer-size 2", input: input) == CommandResult { stdout: map }
  })
}

test "objects can be called `for`, `in` and `const` beside ranges" with scenarios {
  input = """
    let in: [3]u8
    let for: u8
    let const: u8
    for i in 0..2: 7 - i <= in[i] <= 7
    for i in 0..2, j in i + 1..2: in[i] != in[j]
    for i in 1..0: for == 99
    for == in[2] + 1
    const == for + 1
    """
  map = """
    5 bytes at 0x10000, 8-byte pointers, little-endian

    offset  address  size  name   type   value
         0  0x10000     3  in     [3]u8
         0  0x10000     1  in[0]  u8     7
         1  0x10001     1  in[1]  u8     6 in 6..7
         2  0x10002     1  in[2]  u8     5 in 5..7
         3  0x10003     1  for    u8     6 in 6..8
         4  0x10004     1  const  u8     7 in 7..9

    """
  with_tool(() => {
    expect run_command("-", input: input) == CommandResult { stdout: map }
  })
}

test "one pair of ids that all differ is shown in a conflict" with scenarios {
  input = """
    let id: [5]u16
    for i in 0..4, j in i + 1..4: id[i] != id[j]   # all differ
    id[3] == id[1]
    """
  stderr = """
    fixture: conflict: no numbers that fit the fields' types can meet these facts
      -:2: for i in 0..4, j in i + 1..4: id[i] != id[j] (i = 1, j = 3)
      -:3: id[3] == id[1]

    """
  with_tool(() => {
    expect run_command("-", input: input) == CommandResult { exit_code: 1, stderr }
  })
}

test "one value of a range is shown in a union's conflict" with scenarios {
  input = """
    union Value \{ small: u8, large: u32 }
    struct Node \{ value: Value, next: *Node }
    let head: *Node
    for i in 0..1: head.next\{2 * i}.value.small == 1
    head.next\{3}.value.large == 7
    head.next\{3} == head
    """
  stderr = """
    fixture: conflict: one union would have to hold both Value.small and Value.large
      -:4: for i in 0..1: head.next\{2 * i}.value.small == 1 (i = 0)
      -:5: head.next\{3}.value.large == 7
      -:6: head.next\{3} == head

    """
  with_tool(() => {
    expect run_command("-", input: input) == CommandResult { exit_code: 1, stderr }
  })
}

test "an index past the end is shown with its variable's value" with scenarios {
  input = """
    let key: [4]u8
    for i in 0..3: key[i] < key[i + 1]
    """
  stderr = "fixture: -:2:29: `[4]u8` has no element 4 (i = 3)\n"
  with_tool(() => {
    expect run_command("-", input: input) == CommandResult { exit_code: 2, stderr }
  })
}

test "a huge range is too many, even if it states nothing" with scenarios {
  input = """
    let a: u8
    for i in 0..0xffffffffffffffff, j in 1..0: a == 1
    """
  stderr = "fixture: -:2:10: too many values: variables may take 2,000,000 in all, unless you give --no-limit\n"
  with_tool(() => {
    expect run_command("-", input: input) == CommandResult { exit_code: 2, stderr }
  })
}

test "too many steps are shown ahead of a mistake in an earlier `for` line" with scenarios {
  input = """
    struct Node \{ key: u8, next: *Node }
    let head: *Node
    for i in 0..1: head.nothing == i
    head.next\{10_000_001} == null
    """
  stderr = "fixture: -:4:11: too many steps: "
    + "repeats may stand for 10,000,000 in all, unless you give --no-limit\n"
  with_tool(() => {
    expect run_command("-", input: input) == CommandResult { exit_code: 2, stderr }
  })
}

test "short forms give the bytes, map, conflict and exit code of their facts written out"
    with scenarios {
  first_seed = each(0, 200, 400)
  with_tool(() => {
    var exit_codes = List<Int>()
    for seed in first_seed..first_seed + 200 {
      sample = shorthand.drawn(seed)
      long = run_command("- -o image", input: sample.long)
      write_file("short_image", read_file_bytes("image") else [])
      if long.exit_code == 0 { write_file("short_image", "old") }
      short = run_command("- -o short_image", input: sample.short)
      expect short.exit_code == long.exit_code and short.stdout == long.stdout
      expect read_file_bytes("short_image") == read_file_bytes("image")
      if long.exit_code == 1 { expect short.stderr == sample.shortened(long.stderr) }
      exit_codes.push(long.exit_code)
    }

    for code in 0..=2 { expect exit_codes.count(each => each == code) >= 15 }
  })
}
