import ./build { build }
import ./description { Description }
import ./drawings { Drawing }
import ./dumps { Dump }
import ./image { Image }
import ./integers { ByteOrder, Integer }
import ./parse { BadFile }
import ./plans { Plan }
import ./reader { Reader }
import ./worlds

// Parses one file, which is named "in".
pub fn describe(text: Str, address_type: Integer = :u64) -> Description {
  var reader = Reader.new(address_type, is_limited: true)
  reader.add_file("in", text)
  reader.finish()
}

pub fn mistake_in(text: Str) -> Text {
  _ = describe(text) catch BadFile { error: e, .. } { return "{e.line}:{e.column}: {e.message}" }
  "no mistake"
}

// Declares ids, and says that they all differ.
pub fn distinct_ids(count: Size) -> Text {
  var text = "let id: [{count}]u8\n"
  for i in 0..count {
    for j in i + 1..count { text.add("id[{i}] != id[{j}]\n") }
  }

  text
}

// The search can only see whether these fit by trying them in every order.
pub fn ids_above_base(count: Size, value_count: Size) -> Text {
  var text = distinct_ids(count) + "let base: u8\n"
  for i in 0..count { text.add("base <= id[{i}] < base + {value_count}\n") }
  text
}

// Parses some facts about a plan's objects, on its machine.
pub fn describe_plan(plan: Plan, facts: [Text] = []) -> Description {
  address_type = Integer.from_name("u{8 * plan.pointer_size}") else panic("it's 2, 4 or 8")
  describe(plan.declarations + facts.join("\n"), address_type)
}

pub fn describe_drawing(drawing: Drawing) -> Description {
  describe_plan(drawing.plan, worlds.texts(drawing.facts))
}

pub fn order_for(seed: Int) -> ByteOrder {
  if seed % 2 == 0 { :little } else { :big }
}

pub fn image_of(text: Str) -> Image { build(describe(text), 0x10, :little).image }

pub fn dump_of(plan: Plan, image: Image) -> Dump {
  Dump {
    plan,
    base: image.base,
    is_big_endian: image.order is :big,
    bytes: image.bytes,
    named_offsets: image.named_offsets.map(offset => Int(offset)),
  }
}
