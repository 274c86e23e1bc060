// These tests run the real main on a simulated machine.
import tasks
import server/scenarios {
  CommandResult, check_all_or_nothing, read_file, read_file_bytes, run_command, start_command,
  write_file,
}
import ./helpers { describe, ids_above_base }
import ./map_reader { expect_map_matches }
import ./plans
import ./shorthand
import ./worlds

const layouts_file = "struct Node \{ count: u8, next: *Node }\nlet head: *Node\n"
const ring_file = "head.next.next.count > 5\nhead.next.next.next == head\n"

fn with_tool(scene: fn()) {
  files = [("layouts", layouts_file), ("ring", ring_file), ("image", "old")]
  scenarios.run(main, autostart: false, files: files.map(x => (x.0, x.1.bytes)), scene)
}

test "the spec's example makes an image and a map" with scenarios {
  with_tool(() => {
    map = """
      14 bytes at 0x100, 2-byte pointers, big-endian

      offset  address  size  name      type   value
           0    0x100     2  head      *Node  &#1
           2    0x102     4  #1        Node
           4    0x104     2  #1.next   *Node  &#2
           6    0x106     4  #2        Node
           8    0x108     2  #2.next   *Node  &#3
          10    0x10a     4  #3        Node
          10    0x10a     1  #3.count  u8     6 in 6..255
          12    0x10c     2  #3.next   *Node  &#1

      """
    expect run_command("layouts ring -o image --base 0x100 --pointer-size 2 --endian big")
      == CommandResult { stdout: map }
    expect read_file_bytes("image") == [1, 2, 0, 0, 1, 6, 0, 0, 1, 10, 6, 0, 1, 2]
  })
}

test "the default machine has 8-byte pointers and is little-endian" with scenarios {
  with_tool(() => {
    expect run_command("layouts ring").stdout
      .starts_with("56 bytes at 0x10000, 8-byte pointers, little-endian\n")
    expect run_command("--help").stdout.contains("usage")
  })
}

test "each option of the machine works whichever others are left out" with scenarios {
  size = each(2, 4, 8)
  size_option = if size == 8 { each("", "--pointer-size 8") } else { "--pointer-size {size}" }
  usual_base: u64 = if size == 2 { 0x1000 } else { 0x10000 }
  (base_option, base) = each(("", usual_base), ("--base 0x100", u64(0x100)))
  (endian_option, endian) = each(("", "little"), ("--endian big", "big"))
  with_tool(
    () => for seed in 400..412 {
      plan = plans.drawn(seed)
      if plan.pointer_size != size { continue }
      var world = worlds.World(plan, seed)
      facts = List.filled_by(10, _ => world.true_fact())
      write_file("layouts", plan.declarations)

      machine = "{size_option} {base_option} {endian_option}"
      result = run_command("layouts - -o image {machine}", input: worlds.texts(facts).join("\n"))
      expect result.exit_code == 0 and result.stderr == ""
      expect_map_matches(plan, facts, base, endian, result.stdout, read_file_bytes("image") else [])
    }
  )
}

const loop_file = """
  struct Node \{ count: u16, next: *Node }
  let head: Node
  head.count == 7
  head.next == &head
  """

test "2-byte pointers start at 0x1000, unless a base is given" with scenarios {
  with_tool(() => {
    map = """
      4 bytes at 0x1000, 2-byte pointers, little-endian

      offset  address  size  name        type   value
           0   0x1000     4  head        Node
           0   0x1000     2  head.count  u16    7
           2   0x1002     2  head.next   *Node  &head

      """
    expect run_command("- --pointer-size 2", input: loop_file) == CommandResult { stdout: map }

    too_high = "fixture: the image doesn't fit in the addresses from 0x10000 up\n"
    expect run_command("- --pointer-size 2 --base 0x10000", input: loop_file)
      == CommandResult { exit_code: 2, stderr: too_high }

    too_large = "fixture: the image doesn't fit in the addresses from 0x1000 up\n"
    expect run_command("- --pointer-size 2", input: "let a: [0xf000]u8").exit_code == 0
    expect run_command("- --pointer-size 2", input: "let a: [0xf001]u8")
      == CommandResult { exit_code: 2, stderr: too_large }
  })
}

test "on drawn input, the printed map and the saved file agree with the facts" with scenarios {
  with_tool(
    () => for seed in 400..460 {
      plan = plans.drawn(seed)
      var world = worlds.World(plan, seed)
      facts = List.filled_by(seed % 20, _ => world.true_fact())
      write_file("layouts", plan.declarations)

      endian = if seed % 2 == 0 { "little" } else { "big" }
      base = u64(8 * seed)
      machine = "--base {base} --pointer-size {plan.pointer_size} --endian {endian}"
      result = run_command("layouts - -o image {machine}", input: worlds.texts(facts).join("\n"))
      expect result.exit_code == 0 and result.stderr == ""
      expect_map_matches(plan, facts, base, endian, result.stdout, read_file_bytes("image") else [])
    }
  )
}

test "short forms give the bytes, map, conflict and exit code of their facts written out"
    with scenarios {
  first_seed = each(0, 200, 400)
  with_tool(() => {
    var exit_codes = List<Int>()
    for seed in first_seed..first_seed + 200 {
      sample = shorthand.drawn(seed)
      long = run_command("- -o image", input: sample.long)
      write_file("short_image", read_file_bytes("image") else [])
      if long.exit_code == 0 { write_file("short_image", "old") }
      short = run_command("- -o short_image", input: sample.short)
      expect short.exit_code == long.exit_code and short.stdout == long.stdout
      expect read_file_bytes("short_image") == read_file_bytes("image")
      if long.exit_code == 1 { expect short.stderr == sample.shortened(long.stderr) }
      exit_codes.push(long.exit_code)
    }

    for code in 0..=2 { expect exit_codes.count(each => each == code) >= 15 }
  })
}

test "a conflict names each fact's file, and leaves the old image" with scenarios {
  with_tool(() => {
    stderr = """
      fixture: conflict: a pointer would have to be null and also point to an object
        ring:1: head.next.next.count > 5
        -:2: head.next == null

      """
    expect run_command("layouts ring - -o image", input: "head.count == 1\nhead.next == null")
      == CommandResult { exit_code: 1, stderr }
    expect read_file("image") == "old"
  })
}

test "--no-limit changes no answer that's within the limit" with scenarios {
  with_tool(() => {
    built = run_command("- --pointer-size 4 --no-limit", input: loop_file)
    expect built == run_command("- --pointer-size 4", input: loop_file)
    expect built.stdout.starts_with("8 bytes at 0x10000, 4-byte pointers")

    refused = run_command("- --no-limit", input: ids_above_base(8, 7))
    expect refused == run_command("-", input: ids_above_base(8, 7))
    expect refused.exit_code == 1 and refused.stderr.starts_with("fixture: conflict: ")
  })
}

test "--no-limit lifts the limit on ranges" with scenarios {
  with_tool(() => {
    input = "for i in 0..2_000_000, j in 1..0: 0 == 1"
    refused = run_command("- -o image", input: input)
    expect refused.exit_code == 2 and refused.stderr.starts_with("fixture: -:1:10: too many values")
    expect read_file("image") == "old"
    expect run_command("- --no-limit", input: input).exit_code == 0
  })
}

test "a mistake is explained, and leaves the files as they were" with scenarios {
  with_tool(() => {
    write_file("binary", [0xff])
    mistakes = [
      ("ring -o image", "ring:1:1: `head` hasn't been declared by `let`"),
      ("missing -o image", "\"missing\": no such file or folder"),
      ("binary -o image", "binary: the text isn't UTF-8"),
      ("layouts ring -o ./ring", "ring: the image would overwrite this input"),
      ("layouts -o image --base 0", "--base must be a multiple of 8, and not 0"),
      ("layouts -o image --base 12", "--base must be a multiple of 8, and not 0"),
      (
        "layouts ring -o image --base 0xfff8 --pointer-size 2",
        "the image doesn't fit in the addresses from 0xfff8 up",
      ),
    ]

    for (arguments, message) in mistakes {
      expect run_command(arguments)
        == CommandResult { exit_code: 2, stderr: "fixture: {message}\n" }
    }

    expect run_command("layouts -o image --pointer-size 3").exit_code == 2
    expect read_file("image") == "old" and read_file("ring") == ring_file
  })
}

test "an image that can't be written is reported, and has no map" with scenarios {
  with_tool(() => {
    stderr = "fixture: \"nowhere/image\": no such file or folder\n"
    expect run_command("layouts -o nowhere/image") == CommandResult { exit_code: 3, stderr }
  })
}

test "whatever fails, the image is the old one or the new one" with scenarios {
  with_tool(() => check_all_or_nothing("layouts ring -o image"))
}

const every_form = """
  union U \{ n: i16, p: *u8 }
  struct S \{ u: [2]U, next: *S, x: u8 }  # comment
  let s: S
  let b: u8
  s->next.u[1].p == &b != null
  -1 < *s.next.u[1].p + 0x2 <= s.x != 0b11
  s.u[0].n < 0
  &s != s.next.next == s.next
  """

// Changes one byte of a valid input, or truncates the input there.
test "damaged input doesn't crash or hang the program" (position: u16, new_byte: u8?) {
  var input = copy every_form.bytes
  index = Int(position) % input.size
  if new_byte is some(byte) { input[index] = byte } else { input.truncate(index) }
  _ = tasks.isolated(limits: tasks.Limits { cpu: :total(1s), memory: 1 << 28 }, () => {
    description = describe(input.utf8_lossy()) catch _ { return "a mistake" }
    fixture = build.build(description, 8, :little) catch Clash(_) {
      return conflict.isolate(description).report(description)
    }

    memory_map.render(description, fixture)
  })
}

test "a reader that goes away ends the tool with 141" with scenarios {
  with_tool(() => {
    process = start_command("layouts")
    process.close_output()
    expect process.wait_for_exit(1m) == 141
  })
}
