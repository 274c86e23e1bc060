// The integer types that a field can have, and their bytes. A pointer is stored as an unsigned one.
import ./packing { Alignment }

pub table Integer | size: Alignment | lowest: i128           | highest: i128 {
  u8              | 1               | 0                      | 0xff
  u16             | 2               | 0                      | 0xffff
  u32             | 4               | 0                      | 0xffff_ffff
  u64             | 8               | 0                      | 0xffff_ffff_ffff_ffff
  i8              | 1               | -0x80                  | 0x7f
  i16             | 2               | -0x8000                | 0x7fff
  i32             | 4               | -0x8000_0000           | 0x7fff_ffff
  i64             | 8               | -0x8000_0000_0000_0000 | 0x7fff_ffff_ffff_ffff
}

pub type ByteOrder = little | big

// The number that some bytes stand for. A signed one is in two's complement.
pub spec fn number_in(bytes: [u8], order: ByteOrder, is_signed: Bool) -> Int {
  unsigned = if order is :little { little_endian(bytes) } else { big_endian(bytes) }
  value_count = pow256(bytes.size)
  if is_signed and 2 * unsigned >= value_count { unsigned - value_count } else { unsigned }
}

// Writes a value in two's complement.
pub fn Integer.store(self, edit bytes: [u8], at: Size, order: ByteOrder, value: i128) {
  require @lowest <= value <= @highest, at + @size <= bytes.size

  // The value reads back, and no other field's bytes change.
  claim @load(bytes, at, order) == value
  claim every i, byte in bytes {
    if not at <= i < at + @size { byte == (old bytes)[i] }
  }

  bits = u64(if value < 0 { value + @value_count() } else { value })
  match (@size, order) {
    (1, _) => bytes[at] = u8(bits)
    (2, :little) => bytes.store_le16(at, u16(bits))
    (2, :big) => bytes.store_be16(at, u16(bits))
    (4, :little) => bytes.store_le32(at, u32(bits))
    (4, :big) => bytes.store_be32(at, u32(bits))
    (_, :little) => bytes.store_le64(at, bits)
    (_, :big) => bytes.store_be64(at, bits)
  }
}

pub fn Integer.load(self, bytes: [u8], at: Size, order: ByteOrder) -> i128 {
  require at + @size <= bytes.size

  claim result == number_in(bytes[at..at + @size], order, @lowest < 0)

  // std has a lemma for what a load of each width gives.
  proof {
    if @size == 2 { loads_16(bytes, at) }
    if @size == 4 { loads_32(bytes, at) }
    if @size == 8 { loads_64(bytes, at) }
  }

  bits: i128 = match (@size, order) {
    (1, _) => bytes[at]
    (2, :little) => bytes.load_le16(at)
    (2, :big) => bytes.load_be16(at)
    (4, :little) => bytes.load_le32(at)
    (4, :big) => bytes.load_be32(at)
    (_, :little) => bytes.load_le64(at)
    (_, :big) => bytes.load_be64(at)
  }

  if bits > @highest { bits - @value_count() } else { bits }
}

fn Integer.value_count(self) -> i128 { @highest - @lowest + 1 }

// A round trip would still hold if both directions had the same mistake, so this works out each
// byte by division.
test "stored bytes match a plain version" (integer: Integer, order: ByteOrder, seed: u64) {
  value = integer.lowest + i128(seed) % integer.value_count()
  var expected = List<u8>(), rest = value
  for _ in 0..integer.size {
    expected.push(u8(rest.floor_mod(256)))
    rest = rest.floor_div(256)
  }

  if order is :big { expected.reverse() }

  var bytes = List.filled(integer.size, u8(0))
  integer.store(edit bytes, 0, order, value)
  expect bytes == expected
}

test "each type has the size and the range that its name says" {
  for integer in Integer.all {
    expect integer.name[1..] == "{integer.size * 8}"

    var count: i128 = 1
    for _ in 0..integer.size { count *= 256 }
    expect integer.value_count() == count
    expect integer.lowest == if integer.name.starts_with("i") { -count / 2 } else { 0 }
  }
}
