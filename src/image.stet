import ./integers { ByteOrder }

// No object can be at 0, which is null. 8 is the strictest alignment, so an object whose offset is
// aligned has an address that's aligned too.
pub type Base = u64 where it > 0 and it % 8 == 0

pub data Image {
  base: Base,  // the address of the first byte
  order: ByteOrder,
  bytes: List<u8>,
  named_offsets: List<Size>,  // where each of Description.objects is
}

pub fn Image.address(self, offset: Size) -> i128 { i128(@base) + offset }
