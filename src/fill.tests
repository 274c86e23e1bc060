// The fill, in the bytes that no fact mentions.
import server/scenarios { CommandResult, read_file, run_command }
import ./build { build }
import ./drawings
import ./helpers { describe, describe_drawing, dump_of, order_for }
import ./image { Image }
import ./main { with_tool }
import ./shorthand

// The pointers have two bytes, the first address is 8, and the fill is `.`.
fn filled(text: Str) -> List<u8> {
  build(describe(text, :u16), 8, :little, fill: '.').image.bytes
}

test "a pointer that a fact reads is null if it has no object, and any other holds the fill" {
  pointers = "let p: [3]*u8\n"
  expect filled(pointers + each("p[1] == null", "p[1] == p[1]")) == ['.', '.', 0, 0, '.', '.']
  expect filled(pointers + "p[0] == p[2]") == [0, 0, '.', '.', 0, 0]
  expect filled(pointers + "p[0] != p[2]") == [14, 0, '.', '.', 0, 0, '.']
}

test "a number that a fact reads is chosen as ever, even if the fill would have met the fact" {
  fact = each("n[1] == 0", "n[1] >= 0", "n[1] != 7", "n[1] == n[1]")
  expect filled("let n: [2]u16\n{fact}") == ['.', '.', 0, 0]
}

test "taking an address doesn't mention the bytes that are there" {
  expect filled("let p: *u8\nlet n: u8\n" + each("p == &n", "&*p == &n")) == [10, 0, '.']
  expect filled("let p: **u8\nlet q: *u8\np == &q") == [10, 0, '.', '.']
  expect filled("union U \{ a: u8, b: u16 }\nlet u: U\n&u.a != null") == ['.', '.']
}

test "what's mentioned by one name is mentioned by all" {
  merge = each("&a == &b", "&b == &a")
  expect filled("let a: *u8\nlet b: *u8\nb == null\n{merge}") == [0, 0]
  expect filled("let a: u8\nlet b: u8\nb < 9\n{merge}") == [0]
}

test "a fill takes the place of zero in just the bytes that no fact reads" {
  for seed in 0..1200 {
    drawing = drawings.true_facts(seed, seed % 25)
    (description, order) = (describe_drawing(drawing), order_for(seed))
    plain = build(description, 0x10, order).image
    mentioned = dump_of(drawing.plan, plain).bytes_read_by(drawing.facts)

    fill = u8(seed % 256)
    bytes =
      List.filled_by(plain.bytes.size, at => if mentioned.has(at) { plain.bytes[at] } else { fill })
    expect build(description, 0x10, order, fill: fill).image == Image { ..plain, bytes }
  }
}

const record_file = """
  struct R \{ tag: u8, len: u16, note: [3]u8 }
  let r: R
  r.tag == 65
  r.len == 0x4342

  """

test "the fill goes in padding, the rest of a union, and all that's left unsaid" with scenarios {
  list = """
    struct Node \{ key: u16, next: *Node }
    let head: *Node
    head.key == 0x6162
    head.next.key == 0x6364
    """
  unions = """
    union V \{ small: u8, big: u32 }
    let v: [2]V
    v[0].small > 64
    v[1].big == 0x45444342
    """
  row = """
    let row: [6]u8
    for i in 0..2: row[2 * i] == 97 + i
    for i in 1..0: row[i] == 90
    """
  cases = [
    (record_file, "--fill 0x2e", "A.BC....", "0x2e"),
    (list, "--fill 35 --pointer-size 2 --endian big --base 0x4140", "ABabAFcd##", "0x23"),
    (unions, "--fill 122", "AzzzBCDE", "0x7a"),
    (row, "--fill 9", "a\tb\tc\t", "0x09"),
  ]

  with_tool(
    () => for (input, options, image, shown) in cases {
      result = run_command("- -o image {options}", input: input)
      expect result.exit_code == 0 and read_file("image") == image
      expect result.stdout.lines()[0].ends_with("-endian, filled with {shown}")
    }
  )
}

test "a pointer is null, has a new object or holds the fill, as the facts need" with scenarios {
  input = """
    let p: *u8
    let q: *u8
    let r: *u8
    let s: *u8
    let wild: *u8
    p != q
    r == s
    """
  map = """
    11 bytes at 0x1000, 2-byte pointers, little-endian, filled with 0x2e

    offset  address  size  name  type  value
         0   0x1000     2  p     *u8   &#1
         2   0x1002     2  q     *u8   null
         4   0x1004     2  r     *u8   null
         6   0x1006     2  s     *u8   null
         8   0x1008     2  wild  *u8   0x2e2e
        10   0x100a     1  #1    u8    46

    """
  with_tool(() => {
    expect run_command("- --pointer-size 2 --fill 0x2e", input: input)
      == CommandResult { stdout: map }
  })
}

test "the map's first line ends with the fill, however it's written, unless it's 0" with scenarios {
  (option, note) = each(
    ("", ""),
    ("--fill 0", ""),
    ("--fill 0x00", ""),
    ("--fill 0xAA", ", filled with 0xaa"),
    ("--fill 0b1111_1111", ", filled with 0xff"),
    ("--fill 010", ", filled with 0x0a"),
  )

  map = """
    8 bytes at 0x10000, 8-byte pointers, little-endian{note}

    offset  address  size  name   type  value
         0  0x10000     8  r      R
         0  0x10000     1  r.tag  u8    65
         2  0x10002     2  r.len  u16   17218

    """
  with_tool(() => {
    expect run_command("- {option}", input: record_file) == CommandResult { stdout: map }
  })
}

test "a fill that isn't a byte is a mistake, and the help says what it should be" with scenarios {
  with_tool(() => {
    stderr = "fixture: --fill must be a number from 0 to 255\n"
    for fill in ["256", "0x100", "-1", "+1", "0x", "ff", "1.0", "0x1_0000_0000_0000_0000"] {
      expect run_command("- -o image --fill {fill}", input: record_file)
        == CommandResult { exit_code: 2, stderr }
    }

    missing = run_command("layouts -o image --fill")
    expect missing.exit_code == 2 and missing.stderr.contains("--fill")
    expect read_file("image") == "old"
    expect run_command("--help").stdout.contains("--fill BYTE")
  })
}

test "a fill changes no conflict, mistake, exit code or size" with scenarios {
  with_tool(() => {
    stderr = """
      fixture: conflict: no numbers that fit the fields' types can meet these facts
        -:3: r.tag == 65
        -:5: r.tag > 100

      """
    expect run_command("- -o image --fill 0xff", input: record_file + "r.tag > 100")
      == CommandResult { exit_code: 1, stderr }
    expect read_file("image") == "old"

    var exit_codes = Set<Int>()
    for seed in 0..100 {
      input = shorthand.drawn(seed).short
      plain = run_command("-", input: input)
      filled = run_command("- --fill {255 - seed}", input: input)
      expect filled.exit_code == plain.exit_code and filled.stderr == plain.stderr
      expect filled.stdout.cut_text(" at ").0 == plain.stdout.cut_text(" at ").0
      exit_codes.add(plain.exit_code)
    }

    expect exit_codes == Set.of([0, 1, 2])
  })
}
