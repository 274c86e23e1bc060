import ./drawings { Drawing }
import ./helpers { describe, describe_drawing, dump_of, image_of, order_for }
import ./integers
import ./worlds

const list_layouts = """
  struct Node \{ count: u32, next: *Node }
  let head: *Node

  """

test "a list's third node has a count above five, and points back to the first" {
  image = image_of(list_layouts + "head.next.next.count > 5\nhead.next.next.next == head")
  words = image.bytes.load_le64s(word => word)
  expect words == [0x18, 0, 0x28, 0, 0x38, 6, 0x18]
}

test "pointers and numbers follow the machine's width and byte order" {
  description = describe(list_layouts + "head.count == 0x01020304\nhead.next == head", :u16)
  expect build(description, 0xa000, :big).image.bytes == [1, 2, 3, 4, 0xa0, 0, 0, 0, 0xa0, 0]
}

test "objects are aligned with no padding between them" {
  image = image_of("let a: u8\nlet b: u64\nlet c: [3]u16\nlet d: i32\nlet e: u8")
  expect image.named_offsets == [18, 0, 12, 8, 19] and image.bytes.size == 20
}

test "an object that's placed inside another takes no room" {
  image = image_of("let row: [3]i16\nlet cell: i16\n&cell == &row[1]\ncell == -2")
  expect image.named_offsets == [0, 2] and image.bytes == [0, 0, 0xfe, 0xff, 0, 0]
}

test "a merged object stays where its first name was declared" {
  image = image_of("let a: u8\nlet b: u8\nlet c: u8\n&c == &a")
  expect image.named_offsets == [0, 1, 0]
}

test "an image can reach the last address, but not pass it" {
  expect build(describe("let a: [8]u8\n&a[7] != null", :u16), 0xfff8, :little).image.bytes.size == 8
  expect build(describe("let a: [9]u8", :u16), 0xfff8, :little) fails TooLarge {}

  top = build(describe("let p: **u8\nlet q: *u8\np == &q"), 0xffff_ffff_ffff_fff0, :little)
  expect top.image.bytes.load_le64(0) == 0xffff_ffff_ffff_fff8
}

test "nothing declared makes an empty image" { expect image_of("").bytes.is_empty() }

fn overlap(one: Int, one_size: Int, other: Int, other_size: Int) -> Bool {
  one < other + other_size and other < one + one_size
}

// The made-up memory meets the facts. So they don't conflict, and they can't force two objects to
// overlap unless those overlap there too, in the same way.
test "facts that some memory meets are built, aligned, and overlap only where they must" {
  for seed in 0..1200 {
    drawing = drawings.true_facts(seed, 1 + seed % 25)
    Drawing { plan, facts } = drawing
    dump = dump_of(plan, build(describe_drawing(drawing), 0x10, order_for(seed)).image)
    for fact in facts { expect dump.meets(fact) }

    routes = worlds.routes_in(facts)
    offsets = routes.map(route => dump.offset_of(route))
    sizes = routes.map(route => plan.kinds[route.type_name].size)
    for i, one in routes {
      expect offsets[i] % plan.kinds[one.type_name].alignment == 0
      for j, other in routes[..i] {
        if overlap(offsets[i], sizes[i], offsets[j], sizes[j]) {
          expect offsets[i] - offsets[j] == one.address - other.address
        }
      }
    }
  }
}

test "the image has no bytes but its objects'" (counts: [(integers.Integer, u8)]) {
  var text = "", total = 0
  for i, (integer, extra) in counts {
    text.add("let a{i}: [{Int(extra) + 1}]{integer.name}\n")
    total += integer.size * (Int(extra) + 1)
  }

  expect image_of(text).bytes.size == total
}

test "a pointer that can't be null also settles its difference from another" {
  image = image_of("let p: *u8\nlet q: *u8\np != q\nq != null")
  expect image.bytes.load_le64(0) == 0 and image.bytes.size == 17
}
