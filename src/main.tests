// These tests run the real main on a simulated machine. So do those in other files that call
// `with_tool`, which are sorted by their subject.
import server/scenarios { CommandResult, read_file, read_file_bytes, run_command, write_file }
import ./drawings { Drawing }
import ./helpers { order_for }
import ./map_reader { expect_map_matches }
import ./worlds

const layouts_file = "struct Node \{ count: u8, next: *Node }\nlet head: *Node\n"
pub const ring_file = "head.next.next.count > 5\nhead.next.next.next == head\n"

pub fn with_tool(scene: fn()) {
  files = [("layouts", layouts_file), ("ring", ring_file), ("image", "old")]
  scenarios.run(main, autostart: false, files: files.map(x => (x.0, x.1.bytes)), scene)
}

// Runs true facts with the options in `machine`, which should mean this base and byte order.
pub fn expect_built(drawing: Drawing, machine: Str, base: u64, endian: Str) {
  write_file("layouts", drawing.plan.declarations)
  input = worlds.texts(drawing.facts).join("\n")
  result = run_command("layouts - -o image {machine}", input: input)
  expect result.exit_code == 0 and result.stderr == ""
  expect_map_matches(drawing, base, endian, result.stdout, read_file_bytes("image") else [])
}

test "the spec's example makes an image and a map" with scenarios {
  with_tool(() => {
    map = """
      14 bytes at 0x100, 2-byte pointers, big-endian

      offset  address  size  name      type   value
           0    0x100     2  head      *Node  &#1
           2    0x102     4  #1        Node
           4    0x104     2  #1.next   *Node  &#2
           6    0x106     4  #2        Node
           8    0x108     2  #2.next   *Node  &#3
          10    0x10a     4  #3        Node
          10    0x10a     1  #3.count  u8     6 in 6..255
          12    0x10c     2  #3.next   *Node  &#1

      """
    expect run_command("layouts ring -o image --base 0x100 --pointer-size 2 --endian big")
      == CommandResult { stdout: map }
    expect read_file_bytes("image") == [1, 2, 0, 0, 1, 6, 0, 0, 1, 10, 6, 0, 1, 2]
  })
}

test "README.md's ring is built, and can't be saved over its own facts" with scenarios {
  facts = """
    struct Node \{ count: u32, next: *Node }
    let head: *Node

    head.next.next.count > 5
    head.next.next.next == head

    """
  map = """
    56 bytes at 0x10000, 8-byte pointers, little-endian

    offset  address  size  name      type   value
         0  0x10000     8  head      *Node  &#1
         8  0x10008    16  #1        Node
        16  0x10010     8  #1.next   *Node  &#2
        24  0x10018    16  #2        Node
        32  0x10020     8  #2.next   *Node  &#3
        40  0x10028    16  #3        Node
        40  0x10028     4  #3.count  u32    6 in 6..4294967295
        48  0x10030     8  #3.next   *Node  &#1

    """
  with_tool(() => {
    write_file("ring.facts", facts)
    expect run_command("ring.facts -o ring.bin") == CommandResult { stdout: map }
    expect read_file_bytes("ring.bin")?.load_le64s(word => word)
      == [0x10008, 0, 0x10018, 0, 0x10028, 6, 0x10008]

    stderr = "fixture: ring.facts: the image would overwrite this input\n"
    expect run_command("ring.facts -o ./ring.facts") == CommandResult { exit_code: 2, stderr }
    expect read_file("ring.facts") == facts
  })
}

test "the map shows merged objects, and one that's inside another" with scenarios {
  input = """
    struct Link \{ next: *Link }
    struct Task \{ prio: i16, link: Link }
    let queue: *Link
    let task: Task
    let twin: Task
    let hook: Link
    &task == &twin
    queue == &task.link
    &hook == queue
    hook.next == queue
    -9 < twin.prio < -2
    """
  map = """
    12 bytes at 0x10000, 4-byte pointers, big-endian

    offset  address  size  name            type   value
         0  0x10000     4  queue           *Link  &task.link
         4  0x10004     8  task            Task
         4  0x10004     8  twin            Task   is task
         4  0x10004     2  task.prio       i16    -3 in -8..-3
         8  0x10008     4  hook            Link   is task.link
         8  0x10008     4  task.link.next  *Link  &task.link

    """
  with_tool(() => {
    expect run_command("- --pointer-size 4 --endian big", input: input)
      == CommandResult { stdout: map }
  })
}

test "on drawn input, the printed map and the saved file agree with the facts" with scenarios {
  with_tool(
    () => for seed in 400..460 {
      drawing = drawings.true_facts(seed, seed % 20)
      (base, endian) = (u64(8 * seed), order_for(seed).name)
      machine = "--base {base} --pointer-size {drawing.plan.pointer_size} --endian {endian}"
      expect_built(drawing, machine, base, endian)
    }
  )
}
