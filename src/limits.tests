// The limit on a search. conflict.tests has the one on leaving facts out, and reader.tests has
// those on ranges and repeats.
import random
import ./budget { Undecided, usual_limit }
import ./build { build }
import ./helpers { describe, distinct_ids, ids_above_base }
import ./places { Clash }

fn build_within(limit: Int?, text: Str) -> List<u8> {
  build(describe(text), 0x10, :little, limit).image.bytes
}

test "a search gives up at its limit, and goes on if that's higher or lifted" {
  text = ids_above_base(7, 6)
  expect build_within(1000, text) fails Undecided {}
  expect build_within(each(usual_limit, none), text) fails Clash.no_values
}

test "a conflict is found beside a search that gives up" {
  conflict = each("a < 3\na > 5", "a == 1\nb == 1\na != b", "a == b != a", "&a == &b != &a")
  text = "{ids_above_base(11, 10)}let a: u8\nlet b: u8\n{conflict}"
  expect build_within(1_000_000, text) fails Clash(_)
}

// Ids that fill their range, with one value reserved for the first. The search meets dead ends.
fn tight_table(name: Str, count: Size) -> Text {
  var text = distinct_ids(count) + "id[0] < {count}\n"
  for i in 1..count { text.add("{count / 2} != id[{i}] < {count}\n") }
  text.replace("id", name)
}

test "easy input is built at any size, even if the limit allows nothing" {
  tables = List.filled_by(50, i => tight_table("t{i}", 16)).join("")

  // Each decision moves the rest of this chain, so its work grows faster than its size.
  links = List.filled_by(999, i => "x[{i}] <= x[{i + 1}] != x[{i}]\n")
  chain = "let x: [1000]u16\n" + links.join("")

  // One search is soon lost in this strip. The other never is, but takes a round for each color.
  colors = List.filled_by(598, i => "3 > c[{i}] != c[{i + 1}] != c[{i + 2}] != c[{i}]\n")
  strip = "let c: [600]u8\nc[598] < 3\nc[599] == 1\n" + colors.join("")

  text = each(tables, tight_table("t", 100), chain + tight_table("t", 16), strip)
  expect build_within(0, text) == build_within(none, text)
}

test "a search gives up soon, even if one of its fields has very many rivals" {
  rivals = List.filled_by(40_000, i => "other[{i}] != id[0]\n")
  text = ids_above_base(11, 10) + "let other: [40000]u8\n" + rivals.join("")
  expect build_within(0, text) fails Undecided {}
}

// Gives ids above a base some drawn exceptions, which may or may not let them fit.
test "a limit never changes an answer, and only withholds it" {
  var undecided_count = 0, built_count = 0
  for seed in 0..60 {
    var rng = random.new(seed)
    lines =
      ids_above_base(7, 6).lines().filter(line => not line.contains("!=") or rng.below(30) > 0)
    text = lines.join("\n")
    limit = 1 << (3 * rng.below(12))
    bytes = build_within(limit, text) catch e {
      if e is Undecided(_) {
        undecided_count += 1
      } else {
        expect build_within(none, text) fails Clash(_)
      }

      continue
    }

    expect bytes == build_within(none, text)
    built_count += 1
  }

  expect undecided_count > 10 and built_count > 10 and undecided_count + built_count < 60
}
