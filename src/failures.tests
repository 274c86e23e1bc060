// Runs that end in a conflict, a mistake or a failed write.
import tasks
import server/scenarios {
  CommandResult, check_all_or_nothing, read_file, run_command, start_command, write_file,
}
import ./build
import ./conflict
import ./helpers { describe }
import ./main { ring_file, with_tool }
import ./memory_map
import ./places { Clash }

test "a conflict names each fact's file, and leaves the old image" with scenarios {
  with_tool(() => {
    stderr = """
      fixture: conflict: a pointer would have to be null and also point to an object
        ring:1: head.next.next.count > 5
        -:2: head.next == null

      """
    expect run_command("layouts ring - -o image", input: "head.count == 1\nhead.next == null")
      == CommandResult { exit_code: 1, stderr }
    expect read_file("image") == "old"
  })
}

test "a conflict's lines are numbered and quoted through mixed line ends" with scenarios {
  input = "struct Link \{ next: *Link }\r\nstruct Task \{ id: u8, run: Link, wait: Link }\r"
    + "let a: Task\nlet b: Task\r\nlet p: *Link # the queue\r"
    + "p == &a.run\r\na.id < b.id\rp == &b.wait\r\n"
  stderr = """
    fixture: conflict: one object would have to be both Task.run and Task.wait
      -:6: p == &a.run
      -:8: p == &b.wait

    """
  with_tool(() => {
    expect run_command("-", input: input) == CommandResult { exit_code: 1, stderr }
  })
}

test "a merge conflicts with an earlier difference between its pointers" with scenarios {
  input = """
    struct Node \{ key: u8, next: *Node }
    let a: Node
    let b: Node
    a.next != b.next
    a.key == 1
    &a == &b
    """
  stderr = """
    fixture: conflict: two pointers would have to be equal and also differ
      -:4: a.next != b.next
      -:6: &a == &b

    """
  with_tool(() => {
    expect run_command("-", input: input) == CommandResult { exit_code: 1, stderr }
  })
}

test "a mistake is explained, and leaves the files as they were" with scenarios {
  with_tool(() => {
    write_file("binary", [0xff])
    mistakes = [
      ("ring -o image", "ring:1:1: `head` hasn't been declared by `let`"),
      ("missing -o image", "\"missing\": no such file or folder"),
      ("binary -o image", "binary: the text isn't UTF-8"),
      ("layouts ring -o ./ring", "ring: the image would overwrite this input"),
      ("layouts -o image --base 0", "--base must be a multiple of 8, and not 0"),
      ("layouts -o image --base 12", "--base must be a multiple of 8, and not 0"),
      (
        "layouts ring -o image --base 0xfff8 --pointer-size 2",
        "the image doesn't fit in the addresses from 0xfff8 up",
      ),
    ]

    for (arguments, message) in mistakes {
      expect run_command(arguments)
        == CommandResult { exit_code: 2, stderr: "fixture: {message}\n" }
    }

    expect run_command("layouts -o image --pointer-size 3").exit_code == 2
    expect read_file("image") == "old" and read_file("ring") == ring_file
  })
}

const every_form = """
  union U \{ n: i16, p: *u8 }
  struct S \{ u: [2]U, next: *S, x: u8 }  # comment
  let s: S
  let b: u8
  s->next.u[1].p == &b != null
  -1 < *s.next.u[1].p + 0x2 <= s.x != 0b11
  s.u[0].n < 0
  &s != s.next.next == s.next
  const N = (7 - 1) / 2
  let row: [N]i8
  for i in 0..N - 1, j in i + 1..2: row[i] - 2 * -j != row[j % N]
  for i in 0..1: s(.next->next)\{i}.next\{2}.x > i
  """

// Changes one byte of a valid input, or truncates the input there.
test "damaged input doesn't crash or hang the program" (position: u16, new_byte: u8?) {
  var input = copy every_form.bytes
  index = Int(position) % input.size
  if new_byte is some(byte) { input[index] = byte } else { input.truncate(index) }
  _ = tasks.isolated(limits: tasks.Limits { cpu: :total(1s), memory: 1 << 28 }, () => {
    description = describe(input.utf8_lossy()) catch _ { return "a mistake" }
    fixture = build.build(description, 8, :little) catch Clash(_) {
      return conflict.isolate(description).report(description)
    }

    memory_map.render(description, fixture)
  })
}

test "an image that can't be written is reported, and has no map" with scenarios {
  with_tool(() => {
    stderr = "fixture: \"nowhere/image\": no such file or folder\n"
    expect run_command("layouts -o nowhere/image") == CommandResult { exit_code: 3, stderr }
  })
}

test "whatever fails, the image is the old one or the new one" with scenarios {
  with_tool(() => check_all_or_nothing("layouts ring -o image"))
}

test "a reader that goes away ends the tool with 141" with scenarios {
  with_tool(() => {
    process = start_command("layouts")
    process.close_output()
    expect process.wait_for_exit(1m) == 141
  })
}
