// Ids that all differ, and have few values to go round.
import random
import server/scenarios { read_file, run_command }
import ./conflict
import ./helpers { describe, distinct_ids, image_of }
import ./main { with_tool }
import ./places { Clash }

test "sixteen ids fill their range, though only the first may be 8" {
  var text = distinct_ids(16) + "id[0] < 16\n"
  for i in 1..16 { text.add("8 != id[{i}] < 16\n") }
  bytes = image_of(text).bytes
  expect bytes[0] == 8 and bytes.sorted() == List.filled_by(16, i => u8(i))
}

test "twelve ids don't fit in twelve values if one is reserved" {
  var text = distinct_ids(12)
  for i in 0..12 { text.add("3 != id[{i}] < 12\n") }
  expect image_of(text) fails Clash.no_values
}

// The ids are shuffled first, and all that's said is true of them. No value is to spare.
test "ids that can just fill their range are built, whatever else is said of them" {
  for seed in 0..60 {
    var rng = random.new(seed)
    count = 12 + seed % 20
    var ids = List.filled_by(count, i => i)
    rng.shuffle(edit ids)

    reserved = rng.below(count)
    var text = distinct_ids(count)
    for i, id in ids {
      text.add(
        if id == reserved { "id[{i}] < {count}\n" } else { "{reserved} != id[{i}] < {count}\n" }
      )
      other = rng.below(count)
      match rng.below(8) {
        0 => text.add("id[{i}] == {id}\n")
        1 => text.add("{id - rng.below(count)} <= id[{i}] <= {id + rng.below(count)}\n")
        2 if id != other => text.add("id[{i}] != {other}\n")
        3 if id < ids[other] => text.add("id[{i}] < id[{other}]\n")
        else => {}
      }
    }

    expect image_of(text).bytes.sorted() == List.filled_by(count, i => u8(i))
  }
}

// The ids are dealt into bands that overlap, and have one value too few between them.
test "ids that are a value short are shown as a conflict, however their ranges lie" {
  for seed in 0..24 {
    var rng = random.new(seed)
    count = 12 + rng.below(6)
    band_count = 1 + seed % 4
    has_reserved = rng.below(2) == 0
    end = if has_reserved { count } else { count - 1 }
    reserved = if has_reserved { rng.below(end) } else { end }

    var text = distinct_ids(count)
    for i in 0..count {
      band = i % band_count
      low = end * band / band_count - 2
      high = min(end, end * (band + 1) / band_count + 2)
      text.add("{low} <= id[{i}] < {high}\nid[{i}] != {reserved}\n")
    }

    expect image_of(text) fails Clash.no_values
    found = conflict.isolate(describe(text))
    expect found.clash is :no_values and found.is_minimal
  }
}

test "a Latin square gets the numbers that the search comes to first" with scenarios {
  input = """
    let g: [4][4]u8
    for r in 0..3, c in 0..3: 49 <= g[r][c] <= 52
    for r in 0..3, i in 0..3, j in i + 1..3: g[r][i] != g[r][j]
    for c in 0..3, i in 0..3, j in i + 1..3: g[i][c] != g[j][c]
    for i in 0..3: g[i][i] == 52 - i
    g[0][1] < g[0][2]
    """
  with_tool(() => {
    result = run_command("- -o image", input: input)
    expect result.exit_code == 0 and result.stdout.starts_with("16 bytes at 0x10000")
    expect read_file("image") == "4132231414233241"
  })
}
