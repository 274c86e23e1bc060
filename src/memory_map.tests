import ./build
import ./helpers { describe }

test "the map shows objects, names, pointers and narrowed ranges" {
  description = describe(
    """
      struct Link \{ next: *Link }
      struct Task \{ id: i8, unused: u8, tags: [2]u8, link: Link }
      let task: Task
      let twin: Task
      let link: Link
      let spare: u8
      &task == &twin
      &link == &task.link
      link.next.next == null
      twin.tags[1] == 7
      -9 < task.id < -2
      """,
    :u32,
  )

  expect render(description, build.build(description, 0x1000, :big)) == """
    13 bytes at 0x1000, 4-byte pointers, big-endian

    offset  address  size  name            type   value
         0   0x1000     8  task            Task
         0   0x1000     8  twin            Task   is task
         0   0x1000     1  task.id         i8     -3 in -8..-3
         3   0x1003     1  task.tags[1]    u8     7
         4   0x1004     4  link            Link   is task.link
         4   0x1004     4  task.link.next  *Link  &#1
         8   0x1008     4  #1              Link
         8   0x1008     4  #1.next         *Link  null
        12   0x100c     1  spare           u8     0

    """
}
