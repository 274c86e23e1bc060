// The fill, in the bytes that no fact mentions.
import ./build { build }
import ./drawings
import ./helpers { describe, describe_drawing, dump_of, order_for }
import ./image { Image }

// The pointers have two bytes, the first address is 8, and the fill is `.`.
fn filled(text: Str) -> List<u8> {
  build(describe(text, :u16), 8, :little, fill: '.').image.bytes
}

test "a pointer that a fact reads is null if it has no object, and any other holds the fill" {
  pointers = "let p: [3]*u8\n"
  expect filled(pointers + each("p[1] == null", "p[1] == p[1]")) == ['.', '.', 0, 0, '.', '.']
  expect filled(pointers + "p[0] == p[2]") == [0, 0, '.', '.', 0, 0]
  expect filled(pointers + "p[0] != p[2]") == [14, 0, '.', '.', 0, 0, '.']
}

test "a number that a fact reads is chosen as ever, even if the fill would have met the fact" {
  fact = each("n[1] == 0", "n[1] >= 0", "n[1] != 7", "n[1] == n[1]")
  expect filled("let n: [2]u16\n{fact}") == ['.', '.', 0, 0]
}

test "taking an address doesn't mention the bytes that are there" {
  expect filled("let p: *u8\nlet n: u8\n" + each("p == &n", "&*p == &n")) == [10, 0, '.']
  expect filled("let p: **u8\nlet q: *u8\np == &q") == [10, 0, '.', '.']
  expect filled("union U \{ a: u8, b: u16 }\nlet u: U\n&u.a != null") == ['.', '.']
}

test "what's mentioned by one name is mentioned by all" {
  merge = each("&a == &b", "&b == &a")
  expect filled("let a: *u8\nlet b: *u8\nb == null\n{merge}") == [0, 0]
  expect filled("let a: u8\nlet b: u8\nb < 9\n{merge}") == [0]
}

test "a fill takes the place of zero in just the bytes that no fact reads" {
  for seed in 0..1200 {
    drawing = drawings.true_facts(seed, seed % 25)
    (description, order) = (describe_drawing(drawing), order_for(seed))
    plain = build(description, 0x10, order).image
    mentioned = dump_of(drawing.plan, plain).bytes_read_by(drawing.facts)

    fill = u8(seed % 256)
    bytes =
      List.filled_by(plain.bytes.size, at => if mentioned.has(at) { plain.bytes[at] } else { fill })
    expect build(description, 0x10, order, fill: fill).image == Image { ..plain, bytes }
  }
}
