import ./helpers { describe, mistake_in }

test "records and objects are declared, on one line or several" {
  description = describe("""
    # A comment
    union Value \{ small: u8, large: i64, }
    struct Node
    \{
      value: Value  # another
      children: [3]*Node, file: *Opaque
    }

    let root: Node
    let rows: *[2][5]u16
    """)
  layouts = description.layouts
  expect description.objects.keys() == ["root", "rows"]
  expect description.objects.values().map(id => layouts.name(id)) == ["Node", "*[2][5]u16"]
  expect description.objects.values().map(id => Int(layouts.extent(id).size)) == [40, 8]
}

test "a mistake in a declaration is located and explained" {
  expect mistake_in("struct A \{}") == "1:11: expected a field's name"
  expect mistake_in("struct A \{ x: u8 y: u8 }") == "1:18: expected `,`, `}` or a new line"
  expect mistake_in("struct A \{ x: u8\nx: u8 }") == "2:1: `x` is already a field"
  expect mistake_in("union u8 \{ x: u8 }") == "1:7: `u8` is already a type"
  expect mistake_in("let a: u8\nlet a: u8") == "2:5: `a` is already an object"
  expect mistake_in("let null: u8") == "1:5: `null` is a keyword"
  expect mistake_in("let a: u8 let b: u8") == "1:11: expected the end of the line"
  expect mistake_in("let a: [0]u8") == "1:9: an array needs at least one element"
}

test "a record can't hold itself" {
  expect mistake_in("struct A \{ a: A }")
    == "1:15: `A` isn't defined yet, so it can only be pointed to"
  expect mistake_in("struct A \{ a: *[2]A }")
    == "1:19: `A` isn't defined yet, so it can only be pointed to"
}

test "a type that can't fit in memory is refused" {
  expect mistake_in("let a: [0xffff_ffff_ffff_ffff]u64")
    == "1:8: this array is too large to fit in memory"
  expect mistake_in("struct A \{ x: [0x1_0000_0000_0000]u8, y: u8 }")
    == "1:8: `A` is too large to fit in memory"
}
