import random
import ./conflict
import ./drawings { Drawing }
import ./dumps { Dump }
import ./helpers { describe, describe_drawing, distinct_ids, ids_above_base, order_for }
import ./integers
import ./plans
import ./worlds

fn image_of(text: Str) -> Image { build(describe(text), 0x10, :little).image }

const list_layouts = """
  struct Node \{ count: u32, next: *Node }
  let head: *Node

  """

test "a list's third node has a count above five, and points back to the first" {
  image = image_of(list_layouts + "head.next.next.count > 5\nhead.next.next.next == head")
  words = image.bytes.load_le64s(word => word)
  expect words == [0x18, 0, 0x28, 0, 0x38, 6, 0x18]
}

test "pointers and numbers follow the machine's width and byte order" {
  description = describe(list_layouts + "head.count == 0x01020304\nhead.next == head", :u16)
  expect build(description, 0xa000, :big).image.bytes == [1, 2, 3, 4, 0xa0, 0, 0, 0, 0xa0, 0]
}

test "objects are aligned with no padding between them" {
  image = image_of("let a: u8\nlet b: u64\nlet c: [3]u16\nlet d: i32\nlet e: u8")
  expect image.named_offsets == [18, 0, 12, 8, 19] and image.bytes.size == 20
}

test "an object that's placed inside another takes no room" {
  image = image_of("let row: [3]i16\nlet cell: i16\n&cell == &row[1]\ncell == -2")
  expect image.named_offsets == [0, 2] and image.bytes == [0, 0, 0xfe, 0xff, 0, 0]
}

test "a merged object stays where its first name was declared" {
  image = image_of("let a: u8\nlet b: u8\nlet c: u8\n&c == &a")
  expect image.named_offsets == [0, 1, 0]
}

test "an image can reach the last address, but not pass it" {
  expect build(describe("let a: [8]u8\n&a[7] != null", :u16), 0xfff8, :little).image.bytes.size == 8
  expect build(describe("let a: [9]u8", :u16), 0xfff8, :little) fails TooLarge {}

  top = build(describe("let p: **u8\nlet q: *u8\np == &q"), 0xffff_ffff_ffff_fff0, :little)
  expect top.image.bytes.load_le64(0) == 0xffff_ffff_ffff_fff8
}

test "nothing declared makes an empty image" { expect image_of("").bytes.is_empty() }

fn dump_of(plan: plans.Plan, image: Image) -> Dump {
  Dump {
    plan,
    base: image.base,
    is_big_endian: image.order is :big,
    bytes: image.bytes,
    named_offsets: image.named_offsets.map(offset => Int(offset)),
  }
}

fn overlap(one: Int, one_size: Int, other: Int, other_size: Int) -> Bool {
  one < other + other_size and other < one + one_size
}

// The made-up memory meets the facts. So they don't conflict, and they can't force two objects to
// overlap unless those overlap there too, in the same way.
test "facts that some memory meets are built, aligned, and overlap only where they must" {
  for seed in 0..1200 {
    drawing = drawings.true_facts(seed, 1 + seed % 25)
    Drawing { plan, facts } = drawing
    dump = dump_of(plan, build(describe_drawing(drawing), 0x10, order_for(seed)).image)
    for fact in facts { expect dump.meets(fact) }

    routes = worlds.routes_in(facts)
    offsets = routes.map(route => dump.offset_of(route))
    sizes = routes.map(route => plan.kinds[route.type_name].size)
    for i, one in routes {
      expect offsets[i] % plan.kinds[one.type_name].alignment == 0
      for j, other in routes[..i] {
        if overlap(offsets[i], sizes[i], offsets[j], sizes[j]) {
          expect offsets[i] - offsets[j] == one.address - other.address
        }
      }
    }
  }
}

// The pointers have two bytes, the first address is 8, and the fill is `.`.
fn filled(text: Str) -> List<u8> {
  build(describe(text, :u16), 8, :little, fill: '.').image.bytes
}

test "a pointer that a fact reads is null if it has no object, and any other holds the fill" {
  pointers = "let p: [3]*u8\n"
  expect filled(pointers + each("p[1] == null", "p[1] == p[1]")) == ['.', '.', 0, 0, '.', '.']
  expect filled(pointers + "p[0] == p[2]") == [0, 0, '.', '.', 0, 0]
  expect filled(pointers + "p[0] != p[2]") == [14, 0, '.', '.', 0, 0, '.']
}

test "a number that a fact reads is chosen as ever, even if the fill would have met the fact" {
  fact = each("n[1] == 0", "n[1] >= 0", "n[1] != 7", "n[1] == n[1]")
  expect filled("let n: [2]u16\n{fact}") == ['.', '.', 0, 0]
}

test "taking an address doesn't mention the bytes that are there" {
  expect filled("let p: *u8\nlet n: u8\n" + each("p == &n", "&*p == &n")) == [10, 0, '.']
  expect filled("let p: **u8\nlet q: *u8\np == &q") == [10, 0, '.', '.']
  expect filled("union U \{ a: u8, b: u16 }\nlet u: U\n&u.a != null") == ['.', '.']
}

test "what's mentioned by one name is mentioned by all" {
  merge = each("&a == &b", "&b == &a")
  expect filled("let a: *u8\nlet b: *u8\nb == null\n{merge}") == [0, 0]
  expect filled("let a: u8\nlet b: u8\nb < 9\n{merge}") == [0]
}

test "a fill takes the place of zero in just the bytes that no fact reads" {
  for seed in 0..1200 {
    drawing = drawings.true_facts(seed, seed % 25)
    (description, order) = (describe_drawing(drawing), order_for(seed))
    plain = build(description, 0x10, order).image
    mentioned = dump_of(drawing.plan, plain).bytes_read_by(drawing.facts)

    fill = u8(seed % 256)
    bytes =
      List.filled_by(plain.bytes.size, at => if mentioned.has(at) { plain.bytes[at] } else { fill })
    expect build(description, 0x10, order, fill: fill).image == Image { ..plain, bytes }
  }
}

test "the image has no bytes but its objects'" (counts: [(integers.Integer, u8)]) {
  var text = "", total = 0
  for i, (integer, extra) in counts {
    text.add("let a{i}: [{Int(extra) + 1}]{integer.name}\n")
    total += integer.size * (Int(extra) + 1)
  }

  expect image_of(text).bytes.size == total
}

test "a pointer that can't be null also settles its difference from another" {
  image = image_of("let p: *u8\nlet q: *u8\np != q\nq != null")
  expect image.bytes.load_le64(0) == 0 and image.bytes.size == 17
}

test "sixteen ids fill their range, though only the first may be 8" {
  var text = distinct_ids(16) + "id[0] < 16\n"
  for i in 1..16 { text.add("8 != id[{i}] < 16\n") }
  bytes = image_of(text).bytes
  expect bytes[0] == 8 and bytes.sorted() == List.filled_by(16, i => u8(i))
}

test "twelve ids don't fit in twelve values if one is reserved" {
  var text = distinct_ids(12)
  for i in 0..12 { text.add("3 != id[{i}] < 12\n") }
  expect image_of(text) fails Clash.no_values
}

// The ids are shuffled first, and all that's said is true of them. No value is to spare.
test "ids that can just fill their range are built, whatever else is said of them" {
  for seed in 0..60 {
    var rng = random.new(seed)
    count = 12 + seed % 20
    var ids = List.filled_by(count, i => i)
    rng.shuffle(edit ids)

    reserved = rng.below(count)
    var text = distinct_ids(count)
    for i, id in ids {
      text.add(
        if id == reserved { "id[{i}] < {count}\n" } else { "{reserved} != id[{i}] < {count}\n" }
      )
      other = rng.below(count)
      match rng.below(8) {
        0 => text.add("id[{i}] == {id}\n")
        1 => text.add("{id - rng.below(count)} <= id[{i}] <= {id + rng.below(count)}\n")
        2 if id != other => text.add("id[{i}] != {other}\n")
        3 if id < ids[other] => text.add("id[{i}] < id[{other}]\n")
        else => {}
      }
    }

    expect image_of(text).bytes.sorted() == List.filled_by(count, i => u8(i))
  }
}

// The ids are dealt into bands that overlap, and have one value too few between them.
test "ids that are a value short are shown as a conflict, however their ranges lie" {
  for seed in 0..24 {
    var rng = random.new(seed)
    count = 12 + rng.below(6)
    band_count = 1 + seed % 4
    has_reserved = rng.below(2) == 0
    end = if has_reserved { count } else { count - 1 }
    reserved = if has_reserved { rng.below(end) } else { end }

    var text = distinct_ids(count)
    for i in 0..count {
      band = i % band_count
      low = end * band / band_count - 2
      high = min(end, end * (band + 1) / band_count + 2)
      text.add("{low} <= id[{i}] < {high}\nid[{i}] != {reserved}\n")
    }

    expect image_of(text) fails Clash.no_values
    found = conflict.isolate(describe(text))
    expect found.clash is :no_values and found.is_minimal
  }
}

fn build_within(limit: Int?, text: Str) -> List<u8> {
  build(describe(text), 0x10, :little, limit).image.bytes
}

test "a search gives up at its limit, and goes on if that's higher or lifted" {
  text = ids_above_base(7, 6)
  expect build_within(1000, text) fails Undecided {}
  expect build_within(each(usual_limit, none), text) fails Clash.no_values
}

test "a conflict is found beside a search that gives up" {
  conflict = each("a < 3\na > 5", "a == 1\nb == 1\na != b", "a == b != a", "&a == &b != &a")
  text = "{ids_above_base(11, 10)}let a: u8\nlet b: u8\n{conflict}"
  expect build_within(1_000_000, text) fails Clash(_)
}

// Ids that fill their range, with one value reserved for the first. The search meets dead ends.
fn tight_table(name: Str, count: Size) -> Text {
  var text = distinct_ids(count) + "id[0] < {count}\n"
  for i in 1..count { text.add("{count / 2} != id[{i}] < {count}\n") }
  text.replace("id", name)
}

test "easy input is built at any size, even if the limit allows nothing" {
  tables = List.filled_by(50, i => tight_table("t{i}", 16)).join("")

  // Each decision moves the rest of this chain, so its work grows faster than its size.
  links = List.filled_by(999, i => "x[{i}] <= x[{i + 1}] != x[{i}]\n")
  chain = "let x: [1000]u16\n" + links.join("")

  // One search is soon lost in this strip. The other never is, but takes a round for each color.
  colors = List.filled_by(598, i => "3 > c[{i}] != c[{i + 1}] != c[{i + 2}] != c[{i}]\n")
  strip = "let c: [600]u8\nc[598] < 3\nc[599] == 1\n" + colors.join("")

  text = each(tables, tight_table("t", 100), chain + tight_table("t", 16), strip)
  expect build_within(0, text) == build_within(none, text)
}

test "a search gives up soon, even if one of its fields has very many rivals" {
  rivals = List.filled_by(40_000, i => "other[{i}] != id[0]\n")
  text = ids_above_base(11, 10) + "let other: [40000]u8\n" + rivals.join("")
  expect build_within(0, text) fails Undecided {}
}

// Gives ids above a base some drawn exceptions, which may or may not let them fit.
test "a limit never changes an answer, and only withholds it" {
  var undecided_count = 0, built_count = 0
  for seed in 0..60 {
    var rng = random.new(seed)
    lines =
      ids_above_base(7, 6).lines().filter(line => not line.contains("!=") or rng.below(30) > 0)
    text = lines.join("\n")
    limit = 1 << (3 * rng.below(12))
    bytes = build_within(limit, text) catch e {
      if e is Undecided(_) {
        undecided_count += 1
      } else {
        expect build_within(none, text) fails Clash(_)
      }

      continue
    }

    expect bytes == build_within(none, text)
    built_count += 1
  }

  expect undecided_count > 10 and built_count > 10 and undecided_count + built_count < 60
}
