// These tests run the real main on a simulated machine.
import tasks
import server/scenarios {
  CommandResult, check_all_or_nothing, read_file, read_file_bytes, run_command, start_command,
  write_file,
}
import ./drawings { Drawing }
import ./helpers { describe, ids_above_base, order_for }
import ./map_reader { expect_map_matches }
import ./shorthand
import ./worlds

const layouts_file = "struct Node \{ count: u8, next: *Node }\nlet head: *Node\n"
const ring_file = "head.next.next.count > 5\nhead.next.next.next == head\n"

fn with_tool(scene: fn()) {
  files = [("layouts", layouts_file), ("ring", ring_file), ("image", "old")]
  scenarios.run(main, autostart: false, files: files.map(x => (x.0, x.1.bytes)), scene)
}

test "the spec's example makes an image and a map" with scenarios {
  with_tool(() => {
    map = """
      14 bytes at 0x100, 2-byte pointers, big-endian

      offset  address  size  name      type   value
           0    0x100     2  head      *Node  &#1
           2    0x102     4  #1        Node
           4    0x104     2  #1.next   *Node  &#2
           6    0x106     4  #2        Node
           8    0x108     2  #2.next   *Node  &#3
          10    0x10a     4  #3        Node
          10    0x10a     1  #3.count  u8     6 in 6..255
          12    0x10c     2  #3.next   *Node  &#1

      """
    expect run_command("layouts ring -o image --base 0x100 --pointer-size 2 --endian big")
      == CommandResult { stdout: map }
    expect read_file_bytes("image") == [1, 2, 0, 0, 1, 6, 0, 0, 1, 10, 6, 0, 1, 2]
  })
}

test "the default machine has 8-byte pointers and is little-endian" with scenarios {
  with_tool(() => {
    expect run_command("layouts ring").stdout
      .starts_with("56 bytes at 0x10000, 8-byte pointers, little-endian\n")
    expect run_command("--help").stdout.contains("usage")
  })
}

// Runs true facts with the options in `machine`, which should mean this base and byte order.
fn expect_built(drawing: Drawing, machine: Str, base: u64, endian: Str) {
  write_file("layouts", drawing.plan.declarations)
  input = worlds.texts(drawing.facts).join("\n")
  result = run_command("layouts - -o image {machine}", input: input)
  expect result.exit_code == 0 and result.stderr == ""
  expect_map_matches(drawing, base, endian, result.stdout, read_file_bytes("image") else [])
}

test "each option of the machine works whichever others are left out" with scenarios {
  size = each(2, 4, 8)
  size_option = if size == 8 { each("", "--pointer-size 8") } else { "--pointer-size {size}" }
  usual_base: u64 = if size == 2 { 0x1000 } else { 0x10000 }
  (base_option, base) = each(("", usual_base), ("--base 0x100", u64(0x100)))
  (endian_option, endian) = each(("", "little"), ("--endian big", "big"))
  with_tool(
    () => for seed in 400..412 {
      drawing = drawings.true_facts(seed, 10)
      if drawing.plan.pointer_size != size { continue }
      expect_built(drawing, "{size_option} {base_option} {endian_option}", base, endian)
    }
  )
}

const loop_file = """
  struct Node \{ count: u16, next: *Node }
  let head: Node
  head.count == 7
  head.next == &head
  """

test "2-byte pointers start at 0x1000, unless a base is given" with scenarios {
  with_tool(() => {
    map = """
      4 bytes at 0x1000, 2-byte pointers, little-endian

      offset  address  size  name        type   value
           0   0x1000     4  head        Node
           0   0x1000     2  head.count  u16    7
           2   0x1002     2  head.next   *Node  &head

      """
    expect run_command("- --pointer-size 2", input: loop_file) == CommandResult { stdout: map }

    too_high = "fixture: the image doesn't fit in the addresses from 0x10000 up\n"
    expect run_command("- --pointer-size 2 --base 0x10000", input: loop_file)
      == CommandResult { exit_code: 2, stderr: too_high }

    too_large = "fixture: the image doesn't fit in the addresses from 0x1000 up\n"
    expect run_command("- --pointer-size 2", input: "let a: [0xf000]u8").exit_code == 0
    expect run_command("- --pointer-size 2", input: "let a: [0xf001]u8")
      == CommandResult { exit_code: 2, stderr: too_large }
  })
}

test "on drawn input, the printed map and the saved file agree with the facts" with scenarios {
  with_tool(
    () => for seed in 400..460 {
      drawing = drawings.true_facts(seed, seed % 20)
      (base, endian) = (u64(8 * seed), order_for(seed).name)
      machine = "--base {base} --pointer-size {drawing.plan.pointer_size} --endian {endian}"
      expect_built(drawing, machine, base, endian)
    }
  )
}

test "a constant from one file sizes a list in the next" with scenarios {
  input = "const N = 3\n"
  list = """
    struct Node \{ key: u32, next: *Node, prev: *Node }
    let head: *Node
    for i in 0..N - 1: head.next\{i}.key == 10 * i + 5
    for i in 1..N - 1: head.next\{i}.prev == head.next\{i - 1}
    head.next\{N} == null
    """
  map = """
    80 bytes at 0x10000, 8-byte pointers, little-endian

    offset  address  size  name     type   value
         0  0x10000     8  head     *Node  &#1
         8  0x10008    24  #1       Node
         8  0x10008     4  #1.key   u32    5
        16  0x10010     8  #1.next  *Node  &#2
        32  0x10020    24  #2       Node
        32  0x10020     4  #2.key   u32    15
        40  0x10028     8  #2.next  *Node  &#3
        48  0x10030     8  #2.prev  *Node  &#1
        56  0x10038    24  #3       Node
        56  0x10038     4  #3.key   u32    25
        64  0x10040     8  #3.next  *Node  null
        72  0x10048     8  #3.prev  *Node  &#2

    """
  with_tool(() => {
    write_file("list.facts", list)
    expect run_command("- list.facts", input: input) == CommandResult { stdout: map }
  })
}

test "expressions link a ring through an array, and round down" with scenarios {
  input = """
    const SLOTS = 2 * 2
    struct Slot \{ parent: i8, level: i8, prev: *Slot }
    let ring: [SLOTS]Slot
    for i in 0..SLOTS - 1: ring[i].prev == &ring[(i - 1) % SLOTS]
    for i in 0..SLOTS - 1: ring[i].parent == (i - 1) / 2
    ring[0].level == 20 - 6 - 4
    for i in -1..1: ring[i + 2].level == ring[i + 1].level - 2 * i - 3
    """
  map = """
    32 bytes at 0x10000, 4-byte pointers, little-endian

    offset  address  size  name            type     value
         0  0x10000    32  ring            [4]Slot
         0  0x10000     1  ring[0].parent  i8       -1
         1  0x10001     1  ring[0].level   i8       10
         4  0x10004     4  ring[0].prev    *Slot    &ring[3]
         8  0x10008     1  ring[1].parent  i8       0
         9  0x10009     1  ring[1].level   i8       9
        12  0x1000c     4  ring[1].prev    *Slot    &ring[0]
        16  0x10010     1  ring[2].parent  i8       0
        17  0x10011     1  ring[2].level   i8       6
        20  0x10014     4  ring[2].prev    *Slot    &ring[1]
        24  0x10018     1  ring[3].parent  i8       1
        25  0x10019     1  ring[3].level   i8       1
        28  0x1001c     4  ring[3].prev    *Slot    &ring[2]

    """
  with_tool(() => {
    expect run_command("- --pointer-size 4", input: input) == CommandResult { stdout: map }
  })
}

test "several steps are repeated, in a range that uses an earlier one" with scenarios {
  input = """
    struct Tree \{ depth: u16, kids: [2]*Tree }
    let root: Tree
    for side in 0..1, d in 0..2 - side: root(.kids[side])\{d}.depth == d
    root(.kids[0])\{3} == &root
    """
  map = """
    24 bytes at 0x1000, 2-byte pointers, little-endian

    offset  address  size  name          type   value
         0   0x1000     6  root          Tree
         0   0x1000     2  root.depth    u16    0
         2   0x1002     2  root.kids[0]  *Tree  &#1
         4   0x1004     2  root.kids[1]  *Tree  &#3
         6   0x1006     6  #1            Tree
         6   0x1006     2  #1.depth      u16    1
         8   0x1008     2  #1.kids[0]    *Tree  &#2
        12   0x100c     6  #2            Tree
        12   0x100c     2  #2.depth      u16    2
        14   0x100e     2  #2.kids[0]    *Tree  &root
        18   0x1012     6  #3            Tree
        18   0x1012     2  #3.depth      u16    1

    """
  with_tool(() => {
    expect run_command("- --pointer-size 2", input: input) == CommandResult { stdout: map }
  })
}

test "objects can be called `for`, `in` and `const` beside ranges" with scenarios {
  input = """
    let in: [3]u8
    let for: u8
    let const: u8
    for i in 0..2: 7 - i <= in[i] <= 7
    for i in 0..2, j in i + 1..2: in[i] != in[j]
    for i in 1..0: for == 99
    for == in[2] + 1
    const == for + 1
    """
  map = """
    5 bytes at 0x10000, 8-byte pointers, little-endian

    offset  address  size  name   type   value
         0  0x10000     3  in     [3]u8
         0  0x10000     1  in[0]  u8     7
         1  0x10001     1  in[1]  u8     6 in 6..7
         2  0x10002     1  in[2]  u8     5 in 5..7
         3  0x10003     1  for    u8     6 in 6..8
         4  0x10004     1  const  u8     7 in 7..9

    """
  with_tool(() => {
    expect run_command("-", input: input) == CommandResult { stdout: map }
  })
}

test "one pair of ids that all differ is shown in a conflict" with scenarios {
  input = """
    let id: [5]u16
    for i in 0..4, j in i + 1..4: id[i] != id[j]   # all differ
    id[3] == id[1]
    """
  stderr = """
    fixture: conflict: no numbers that fit the fields' types can meet these facts
      -:2: for i in 0..4, j in i + 1..4: id[i] != id[j] (i = 1, j = 3)
      -:3: id[3] == id[1]

    """
  with_tool(() => {
    expect run_command("-", input: input) == CommandResult { exit_code: 1, stderr }
  })
}

test "one value of a range is shown in a union's conflict" with scenarios {
  input = """
    union Value \{ small: u8, large: u32 }
    struct Node \{ value: Value, next: *Node }
    let head: *Node
    for i in 0..1: head.next\{2 * i}.value.small == 1
    head.next\{3}.value.large == 7
    head.next\{3} == head
    """
  stderr = """
    fixture: conflict: one union would have to hold both Value.small and Value.large
      -:4: for i in 0..1: head.next\{2 * i}.value.small == 1 (i = 0)
      -:5: head.next\{3}.value.large == 7
      -:6: head.next\{3} == head

    """
  with_tool(() => {
    expect run_command("-", input: input) == CommandResult { exit_code: 1, stderr }
  })
}

test "an index past the end is shown with its variable's value" with scenarios {
  input = """
    let key: [4]u8
    for i in 0..3: key[i] < key[i + 1]
    """
  stderr = "fixture: -:2:29: `[4]u8` has no element 4 (i = 3)\n"
  with_tool(() => {
    expect run_command("-", input: input) == CommandResult { exit_code: 2, stderr }
  })
}

test "a huge range is too many, even if it states nothing" with scenarios {
  input = """
    let a: u8
    for i in 0..0xffffffffffffffff, j in 1..0: a == 1
    """
  stderr = "fixture: -:2:10: too many values: variables may take 2,000,000 in all, unless you give --no-limit\n"
  with_tool(() => {
    expect run_command("-", input: input) == CommandResult { exit_code: 2, stderr }
  })
}

test "short forms give the bytes, map, conflict and exit code of their facts written out"
    with scenarios {
  first_seed = each(0, 200, 400)
  with_tool(() => {
    var exit_codes = List<Int>()
    for seed in first_seed..first_seed + 200 {
      sample = shorthand.drawn(seed)
      long = run_command("- -o image", input: sample.long)
      write_file("short_image", read_file_bytes("image") else [])
      if long.exit_code == 0 { write_file("short_image", "old") }
      short = run_command("- -o short_image", input: sample.short)
      expect short.exit_code == long.exit_code and short.stdout == long.stdout
      expect read_file_bytes("short_image") == read_file_bytes("image")
      if long.exit_code == 1 { expect short.stderr == sample.shortened(long.stderr) }
      exit_codes.push(long.exit_code)
    }

    for code in 0..=2 { expect exit_codes.count(each => each == code) >= 15 }
  })
}

const three_blocks = "const N = 3\nstruct Block \{ start: u32, end: u32 }\nlet b: [N]Block\n"

test "the ranges of blocks that don't touch take no account of `!=`" with scenarios {
  facts = """
    for i in 0..N - 1: b[i].start < b[i].end
    for i in 1..N - 1: b[i - 1].end <= b[i].start
    for i in 1..N - 1: b[i - 1].end != b[i].start
    """
  map = """
    24 bytes at 0x10000, 8-byte pointers, little-endian

    offset  address  size  name        type      value
         0  0x10000    24  b           [3]Block
         0  0x10000     4  b[0].start  u32       0 in 0..4294967292
         4  0x10004     4  b[0].end    u32       1 in 1..4294967293
         8  0x10008     4  b[1].start  u32       2 in 1..4294967293
        12  0x1000c     4  b[1].end    u32       3 in 2..4294967294
        16  0x10010     4  b[2].start  u32       4 in 2..4294967294
        20  0x10014     4  b[2].end    u32       5 in 3..4294967295

    """
  with_tool(() => {
    expect run_command("-", input: three_blocks + facts) == CommandResult { stdout: map }
  })
}

test "blocks that go down have exact ranges" with scenarios {
  facts = """
    for i in 1..N - 1: b[i].end <= b[i - 1].start
    for i in 0..N - 1: b[i].start + 16 == b[i].end
    """
  map = """
    24 bytes at 0x10000, 8-byte pointers, little-endian

    offset  address  size  name        type      value
         0  0x10000    24  b           [3]Block
         0  0x10000     4  b[0].start  u32       32 in 32..4294967279
         4  0x10004     4  b[0].end    u32       48 in 48..4294967295
         8  0x10008     4  b[1].start  u32       16 in 16..4294967263
        12  0x1000c     4  b[1].end    u32       32 in 32..4294967279
        16  0x10010     4  b[2].start  u32       0 in 0..4294967247
        20  0x10014     4  b[2].end    u32       16 in 16..4294967263

    """
  with_tool(() => {
    expect run_command("-", input: three_blocks + facts) == CommandResult { stdout: map }
  })
}

const record_file = """
  struct R \{ tag: u8, len: u16, note: [3]u8 }
  let r: R
  r.tag == 65
  r.len == 0x4342

  """

test "the fill goes in padding, the rest of a union, and all that's left unsaid" with scenarios {
  list = """
    struct Node \{ key: u16, next: *Node }
    let head: *Node
    head.key == 0x6162
    head.next.key == 0x6364
    """
  unions = """
    union V \{ small: u8, big: u32 }
    let v: [2]V
    v[0].small > 64
    v[1].big == 0x45444342
    """
  row = """
    let row: [6]u8
    for i in 0..2: row[2 * i] == 97 + i
    for i in 1..0: row[i] == 90
    """
  cases = [
    (record_file, "--fill 0x2e", "A.BC....", "0x2e"),
    (list, "--fill 35 --pointer-size 2 --endian big --base 0x4140", "ABabAFcd##", "0x23"),
    (unions, "--fill 122", "AzzzBCDE", "0x7a"),
    (row, "--fill 9", "a\tb\tc\t", "0x09"),
  ]

  with_tool(
    () => for (input, options, image, shown) in cases {
      result = run_command("- -o image {options}", input: input)
      expect result.exit_code == 0 and read_file("image") == image
      expect result.stdout.lines()[0].ends_with("-endian, filled with {shown}")
    }
  )
}

test "the map's first line ends with the fill, however it's written, unless it's 0" with scenarios {
  (option, note) = each(
    ("", ""),
    ("--fill 0", ""),
    ("--fill 0x00", ""),
    ("--fill 0xAA", ", filled with 0xaa"),
    ("--fill 0b1111_1111", ", filled with 0xff"),
    ("--fill 010", ", filled with 0x0a"),
  )

  map = """
    8 bytes at 0x10000, 8-byte pointers, little-endian{note}

    offset  address  size  name   type  value
         0  0x10000     8  r      R
         0  0x10000     1  r.tag  u8    65
         2  0x10002     2  r.len  u16   17218

    """
  with_tool(() => {
    expect run_command("- {option}", input: record_file) == CommandResult { stdout: map }
  })
}

test "a fill that isn't a byte is a mistake, and the help says what it should be" with scenarios {
  with_tool(() => {
    stderr = "fixture: --fill must be a number from 0 to 255\n"
    for fill in ["256", "0x100", "-1", "+1", "0x", "ff", "1.0", "0x1_0000_0000_0000_0000"] {
      expect run_command("- -o image --fill {fill}", input: record_file)
        == CommandResult { exit_code: 2, stderr }
    }

    missing = run_command("layouts -o image --fill")
    expect missing.exit_code == 2 and missing.stderr.contains("--fill")
    expect read_file("image") == "old"
    expect run_command("--help").stdout.contains("--fill BYTE")
  })
}

test "a fill changes no conflict, mistake, exit code or size" with scenarios {
  with_tool(() => {
    stderr = """
      fixture: conflict: no numbers that fit the fields' types can meet these facts
        -:3: r.tag == 65
        -:5: r.tag > 100

      """
    expect run_command("- -o image --fill 0xff", input: record_file + "r.tag > 100")
      == CommandResult { exit_code: 1, stderr }
    expect read_file("image") == "old"

    var exit_codes = Set<Int>()
    for seed in 0..100 {
      input = shorthand.drawn(seed).short
      plain = run_command("-", input: input)
      filled = run_command("- --fill {255 - seed}", input: input)
      expect filled.exit_code == plain.exit_code and filled.stderr == plain.stderr
      expect filled.stdout.cut_text(" at ").0 == plain.stdout.cut_text(" at ").0
      exit_codes.add(plain.exit_code)
    }

    expect exit_codes == Set.of([0, 1, 2])
  })
}

test "a conflict names each fact's file, and leaves the old image" with scenarios {
  with_tool(() => {
    stderr = """
      fixture: conflict: a pointer would have to be null and also point to an object
        ring:1: head.next.next.count > 5
        -:2: head.next == null

      """
    expect run_command("layouts ring - -o image", input: "head.count == 1\nhead.next == null")
      == CommandResult { exit_code: 1, stderr }
    expect read_file("image") == "old"
  })
}

test "--no-limit changes no answer that's within the limit" with scenarios {
  with_tool(() => {
    built = run_command("- --pointer-size 4 --no-limit", input: loop_file)
    expect built == run_command("- --pointer-size 4", input: loop_file)
    expect built.stdout.starts_with("8 bytes at 0x10000, 4-byte pointers")

    refused = run_command("- --no-limit", input: ids_above_base(8, 7))
    expect refused == run_command("-", input: ids_above_base(8, 7))
    expect refused.exit_code == 1 and refused.stderr.starts_with("fixture: conflict: ")
  })
}

test "--no-limit lifts the limit on ranges" with scenarios {
  with_tool(() => {
    input = "for i in 0..2_000_000, j in 1..0: 0 == 1"
    refused = run_command("- -o image", input: input)
    expect refused.exit_code == 2 and refused.stderr.starts_with("fixture: -:1:10: too many values")
    expect read_file("image") == "old"
    expect run_command("- --no-limit", input: input).exit_code == 0
  })
}

test "a mistake is explained, and leaves the files as they were" with scenarios {
  with_tool(() => {
    write_file("binary", [0xff])
    mistakes = [
      ("ring -o image", "ring:1:1: `head` hasn't been declared by `let`"),
      ("missing -o image", "\"missing\": no such file or folder"),
      ("binary -o image", "binary: the text isn't UTF-8"),
      ("layouts ring -o ./ring", "ring: the image would overwrite this input"),
      ("layouts -o image --base 0", "--base must be a multiple of 8, and not 0"),
      ("layouts -o image --base 12", "--base must be a multiple of 8, and not 0"),
      (
        "layouts ring -o image --base 0xfff8 --pointer-size 2",
        "the image doesn't fit in the addresses from 0xfff8 up",
      ),
    ]

    for (arguments, message) in mistakes {
      expect run_command(arguments)
        == CommandResult { exit_code: 2, stderr: "fixture: {message}\n" }
    }

    expect run_command("layouts -o image --pointer-size 3").exit_code == 2
    expect read_file("image") == "old" and read_file("ring") == ring_file
  })
}

test "an image that can't be written is reported, and has no map" with scenarios {
  with_tool(() => {
    stderr = "fixture: \"nowhere/image\": no such file or folder\n"
    expect run_command("layouts -o nowhere/image") == CommandResult { exit_code: 3, stderr }
  })
}

test "whatever fails, the image is the old one or the new one" with scenarios {
  with_tool(() => check_all_or_nothing("layouts ring -o image"))
}

const every_form = """
  union U \{ n: i16, p: *u8 }
  struct S \{ u: [2]U, next: *S, x: u8 }  # comment
  let s: S
  let b: u8
  s->next.u[1].p == &b != null
  -1 < *s.next.u[1].p + 0x2 <= s.x != 0b11
  s.u[0].n < 0
  &s != s.next.next == s.next
  const N = (7 - 1) / 2
  let row: [N]i8
  for i in 0..N - 1, j in i + 1..2: row[i] - 2 * -j != row[j % N]
  for i in 0..1: s(.next->next)\{i}.next\{2}.x > i
  """

// Changes one byte of a valid input, or truncates the input there.
test "damaged input doesn't crash or hang the program" (position: u16, new_byte: u8?) {
  var input = copy every_form.bytes
  index = Int(position) % input.size
  if new_byte is some(byte) { input[index] = byte } else { input.truncate(index) }
  _ = tasks.isolated(limits: tasks.Limits { cpu: :total(1s), memory: 1 << 28 }, () => {
    description = describe(input.utf8_lossy()) catch _ { return "a mistake" }
    fixture = build.build(description, 8, :little) catch Clash(_) {
      return conflict.isolate(description).report(description)
    }

    memory_map.render(description, fixture)
  })
}

test "a reader that goes away ends the tool with 141" with scenarios {
  with_tool(() => {
    process = start_command("layouts")
    process.close_output()
    expect process.wait_for_exit(1m) == 141
  })
}

test "README.md's ring is built, and can't be saved over its own facts" with scenarios {
  facts = """
    struct Node \{ count: u32, next: *Node }
    let head: *Node

    head.next.next.count > 5
    head.next.next.next == head

    """
  map = """
    56 bytes at 0x10000, 8-byte pointers, little-endian

    offset  address  size  name      type   value
         0  0x10000     8  head      *Node  &#1
         8  0x10008    16  #1        Node
        16  0x10010     8  #1.next   *Node  &#2
        24  0x10018    16  #2        Node
        32  0x10020     8  #2.next   *Node  &#3
        40  0x10028    16  #3        Node
        40  0x10028     4  #3.count  u32    6 in 6..4294967295
        48  0x10030     8  #3.next   *Node  &#1

    """
  with_tool(() => {
    write_file("ring.facts", facts)
    expect run_command("ring.facts -o ring.bin") == CommandResult { stdout: map }
    expect read_file_bytes("ring.bin")?.load_le64s(word => word)
      == [0x10008, 0, 0x10018, 0, 0x10028, 6, 0x10008]

    stderr = "fixture: ring.facts: the image would overwrite this input\n"
    expect run_command("ring.facts -o ./ring.facts") == CommandResult { exit_code: 2, stderr }
    expect read_file("ring.facts") == facts
  })
}

test "the map shows merged objects, and one that's inside another" with scenarios {
  input = """
    struct Link \{ next: *Link }
    struct Task \{ prio: i16, link: Link }
    let queue: *Link
    let task: Task
    let twin: Task
    let hook: Link
    &task == &twin
    queue == &task.link
    &hook == queue
    hook.next == queue
    -9 < twin.prio < -2
    """
  map = """
    12 bytes at 0x10000, 4-byte pointers, big-endian

    offset  address  size  name            type   value
         0  0x10000     4  queue           *Link  &task.link
         4  0x10004     8  task            Task
         4  0x10004     8  twin            Task   is task
         4  0x10004     2  task.prio       i16    -3 in -8..-3
         8  0x10008     4  hook            Link   is task.link
         8  0x10008     4  task.link.next  *Link  &task.link

    """
  with_tool(() => {
    expect run_command("- --pointer-size 4 --endian big", input: input)
      == CommandResult { stdout: map }
  })
}

test "a pointer is null, has a new object or holds the fill, as the facts need" with scenarios {
  input = """
    let p: *u8
    let q: *u8
    let r: *u8
    let s: *u8
    let wild: *u8
    p != q
    r == s
    """
  map = """
    11 bytes at 0x1000, 2-byte pointers, little-endian, filled with 0x2e

    offset  address  size  name  type  value
         0   0x1000     2  p     *u8   &#1
         2   0x1002     2  q     *u8   null
         4   0x1004     2  r     *u8   null
         6   0x1006     2  s     *u8   null
         8   0x1008     2  wild  *u8   0x2e2e
        10   0x100a     1  #1    u8    46

    """
  with_tool(() => {
    expect run_command("- --pointer-size 2 --fill 0x2e", input: input)
      == CommandResult { stdout: map }
  })
}

test "a Latin square gets the numbers that the search comes to first" with scenarios {
  input = """
    let g: [4][4]u8
    for r in 0..3, c in 0..3: 49 <= g[r][c] <= 52
    for r in 0..3, i in 0..3, j in i + 1..3: g[r][i] != g[r][j]
    for c in 0..3, i in 0..3, j in i + 1..3: g[i][c] != g[j][c]
    for i in 0..3: g[i][i] == 52 - i
    g[0][1] < g[0][2]
    """
  with_tool(() => {
    result = run_command("- -o image", input: input)
    expect result.exit_code == 0 and result.stdout.starts_with("16 bytes at 0x10000")
    expect read_file("image") == "4132231414233241"
  })
}

test "a conflict's lines are numbered and quoted through mixed line ends" with scenarios {
  input = "struct Link \{ next: *Link }\r\nstruct Task \{ id: u8, run: Link, wait: Link }\r"
    + "let a: Task\nlet b: Task\r\nlet p: *Link # the queue\r"
    + "p == &a.run\r\na.id < b.id\rp == &b.wait\r\n"
  stderr = """
    fixture: conflict: one object would have to be both Task.run and Task.wait
      -:6: p == &a.run
      -:8: p == &b.wait

    """
  with_tool(() => {
    expect run_command("-", input: input) == CommandResult { exit_code: 1, stderr }
  })
}

test "a merge conflicts with an earlier difference between its pointers" with scenarios {
  input = """
    struct Node \{ key: u8, next: *Node }
    let a: Node
    let b: Node
    a.next != b.next
    a.key == 1
    &a == &b
    """
  stderr = """
    fixture: conflict: two pointers would have to be equal and also differ
      -:4: a.next != b.next
      -:6: &a == &b

    """
  with_tool(() => {
    expect run_command("-", input: input) == CommandResult { exit_code: 1, stderr }
  })
}

test "too many steps are shown ahead of a mistake in an earlier `for` line" with scenarios {
  input = """
    struct Node \{ key: u8, next: *Node }
    let head: *Node
    for i in 0..1: head.nothing == i
    head.next\{10_000_001} == null
    """
  stderr = "fixture: -:4:11: too many steps: "
    + "repeats may stand for 10,000,000 in all, unless you give --no-limit\n"
  with_tool(() => {
    expect run_command("-", input: input) == CommandResult { exit_code: 2, stderr }
  })
}
