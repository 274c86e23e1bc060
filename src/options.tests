// The options that describe the machine, and `--no-limit`.
import server/scenarios { CommandResult, read_file, run_command }
import ./drawings
import ./helpers { ids_above_base }
import ./main { expect_built, with_tool }

test "the default machine has 8-byte pointers and is little-endian" with scenarios {
  with_tool(() => {
    expect run_command("layouts ring").stdout
      .starts_with("56 bytes at 0x10000, 8-byte pointers, little-endian\n")
    expect run_command("--help").stdout.contains("usage")
  })
}

test "each option of the machine works whichever others are left out" with scenarios {
  size = each(2, 4, 8)
  size_option = if size == 8 { each("", "--pointer-size 8") } else { "--pointer-size {size}" }
  usual_base: u64 = if size == 2 { 0x1000 } else { 0x10000 }
  (base_option, base) = each(("", usual_base), ("--base 0x100", u64(0x100)))
  (endian_option, endian) = each(("", "little"), ("--endian big", "big"))
  with_tool(
    () => for seed in 400..412 {
      drawing = drawings.true_facts(seed, 10)
      if drawing.plan.pointer_size != size { continue }
      expect_built(drawing, "{size_option} {base_option} {endian_option}", base, endian)
    }
  )
}

const loop_file = """
  struct Node \{ count: u16, next: *Node }
  let head: Node
  head.count == 7
  head.next == &head
  """

test "2-byte pointers start at 0x1000, unless a base is given" with scenarios {
  with_tool(() => {
    map = """
      4 bytes at 0x1000, 2-byte pointers, little-endian

      offset  address  size  name        type   value
           0   0x1000     4  head        Node
           0   0x1000     2  head.count  u16    7
           2   0x1002     2  head.next   *Node  &head

      """
    expect run_command("- --pointer-size 2", input: loop_file) == CommandResult { stdout: map }

    too_high = "fixture: the image doesn't fit in the addresses from 0x10000 up\n"
    expect run_command("- --pointer-size 2 --base 0x10000", input: loop_file)
      == CommandResult { exit_code: 2, stderr: too_high }

    too_large = "fixture: the image doesn't fit in the addresses from 0x1000 up\n"
    expect run_command("- --pointer-size 2", input: "let a: [0xf000]u8").exit_code == 0
    expect run_command("- --pointer-size 2", input: "let a: [0xf001]u8")
      == CommandResult { exit_code: 2, stderr: too_large }
  })
}

test "--no-limit changes no answer that's within the limit" with scenarios {
  with_tool(() => {
    built = run_command("- --pointer-size 4 --no-limit", input: loop_file)
    expect built == run_command("- --pointer-size 4", input: loop_file)
    expect built.stdout.starts_with("8 bytes at 0x10000, 4-byte pointers")

    refused = run_command("- --no-limit", input: ids_above_base(8, 7))
    expect refused == run_command("-", input: ids_above_base(8, 7))
    expect refused.exit_code == 1 and refused.stderr.starts_with("fixture: conflict: ")
  })
}

test "--no-limit lifts the limit on ranges" with scenarios {
  with_tool(() => {
    input = "for i in 0..2_000_000, j in 1..0: 0 == 1"
    refused = run_command("- -o image", input: input)
    expect refused.exit_code == 2 and refused.stderr.starts_with("fixture: -:1:10: too many values")
    expect read_file("image") == "old"
    expect run_command("- --no-limit", input: input).exit_code == 0
  })
}
