import ./build
import ./drawings
import ./helpers { describe, describe_drawing, order_for }
import ./map_reader { expect_map_matches }

test "the map shows objects, names, pointers and narrowed ranges" {
  description = describe(
    """
      struct Link \{ next: *Link }
      struct Task \{ id: i8, unused: u8, tags: [2]u8, link: Link }
      let task: Task
      let twin: Task
      let link: Link
      let spare: u8
      &task == &twin
      &link == &task.link
      link.next.next == null
      twin.tags[1] == 7
      -9 < task.id < -2
      """,
    :u32,
  )

  expect render(description, build.build(description, 0x1000, :big)) == """
    13 bytes at 0x1000, 4-byte pointers, big-endian

    offset  address  size  name            type   value
         0   0x1000     8  task            Task
         0   0x1000     8  twin            Task   is task
         0   0x1000     1  task.id         i8     -3 in -8..-3
         3   0x1003     1  task.tags[1]    u8     7
         4   0x1004     4  link            Link   is task.link
         4   0x1004     4  task.link.next  *Link  &#1
         8   0x1008     4  #1              Link
         8   0x1008     4  #1.next         *Link  null
        12   0x100c     1  spare           u8     0

    """
}

test "what no fact mentions is shown as the fill reads" {
  description = describe(
    """
      struct Node \{ key: i16, next: *Node, prev: *Node }
      let node: Node
      let wild: *Node
      let key: *i16
      let size: *u16
      node.next == null
      &node.prev != null
      key == &node.key
      size != null
      """,
    :u16,
  )

  // The fill happens to spell the address of `node`.
  expect render(description, build.build(description, 0xa8a8, :big, fill: 0xa8)) == """
    14 bytes at 0xa8a8, 2-byte pointers, big-endian, filled with 0xa8

    offset  address  size  name       type   value
         0   0xa8a8     6  node       Node
         0   0xa8a8     2  node.key   i16    -22360
         2   0xa8aa     2  node.next  *Node  null
         4   0xa8ac     2  node.prev  *Node  0xa8a8
         6   0xa8ae     2  wild       *Node  0xa8a8
         8   0xa8b0     2  key        *i16   &node.key
        10   0xa8b2     2  size       *u16   &#1
        12   0xa8b4     2  #1         u16    43176

    """
}

test "a drawn map agrees with its image, and leads a tester to each fact" {
  for seed in 0..1200 {
    drawing = drawings.true_facts(seed, seed % 25)
    (description, order) = (describe_drawing(drawing), order_for(seed))

    // Half of the bases are near the last address.
    address_count = i128(1) << (8 * drawing.plan.pointer_size)
    base = u64(if seed % 4 < 2 { 8 + 8 * seed } else { address_count - 0x4000 })
    for fill in [0, u8(1 + seed % 255)] {
      fixture = build.build(description, base, order, fill: fill)
      map = render(description, fixture)
      expect_map_matches(drawing, base, order.name, map, fixture.image.bytes, fill)
    }
  }
}
