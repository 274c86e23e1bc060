// The map of an image. It has a row for each object, each name and each field that a fact mentions.
import unicode
import ./build { Fixture }
import ./description { Description }
import ./integers { Integer }
import ./layouts { Layouts }
import ./places { PlaceId, Places }

pub fn render(description: Description, fixture: Fixture) -> Text {
  layouts = description.layouts
  image = fixture.image
  places = fixture.solution.places
  names = names_by_place(description, places)
  labels = labels_for(layouts, fixture, names)

  var rows: List<List<Text>> = [["offset", "address", "size", "name", "type", "value"]]
  for id, offset in fixture.offsets {
    place = places.get(id)
    label = labels[id]
    address = "0x{u64(image.address(offset)).hex(1)}"
    size = layouts.extent(place.type_id).size
    type_name = layouts.name(place.type_id)
    if place.container is none or place.parts.is_empty() {
      value = value_text(layouts, fixture, labels, id)
      rows.push(["{offset}", address, "{size}", label, type_name, value])
    }

    for name in names.get(id) else [] {
      if name != label {
        rows.push(["{offset}", address, "{size}", name, type_name, "is {label}"])
      }
    }
  }

  machine = "{layouts.address_type.size}-byte pointers, {image.order.name}-endian"
  heading = "{image.bytes.size.with_noun("byte", "bytes")} at 0x{image.base.hex(1)}, {machine}"
  fill_note = if fixture.fill == 0 { "" } else { ", filled with 0x{fixture.fill.hex(2)}" }
  "{heading}{fill_note}\n\n{unicode.format_table(rows, [:right, :right, :right])}"
}

fn names_by_place(description: Description, places: Places) -> Map<PlaceId, List<Text>> {
  var names = Map<PlaceId, List<Text>>()
  for i, name in description.objects.keys() { names.get_or_insert(places.named(i), []).push(name) }
  names
}

// An object goes by its first name, or else by a number. A part goes by its path in the object.
fn labels_for(
  layouts: Layouts,
  fixture: Fixture,
  names: Map<PlaceId, List<Text>>,
) -> Map<PlaceId, Text> {
  places = fixture.solution.places
  var labels = Map<PlaceId, Text>(), unnamed_count = 0
  for id, _ in fixture.offsets {
    label: Text = if places.get(id).container is some(container) {
      whole = places.root(container.place)
      labels[whole] + layouts.part_name(places.get(whole).type_id, container.position)
    } else if names.get(id) is some(given) {
      given[0]
    } else {
      unnamed_count += 1
      "#{unnamed_count}"
    }

    labels[id] = label
  }

  labels
}

// What no fact mentions is shown as its bytes read, which depends on the fill.
fn value_text(layouts: Layouts, fixture: Fixture, labels: Map<PlaceId, Text>, id: PlaceId) -> Text {
  places = fixture.solution.places
  match layouts.shape(places.get(id).type_id) {
    :pointer(_) => {
      if places.present_target(id) is some(target) { return "&{labels[target]}" }
      address = stored_at(fixture, id, layouts.address_type)
      if address == 0 { "null" } else { "0x{u64(address).hex(1)}" }
    }
    :integer(integer) => {
      choice = fixture.solution.numbers.get(id) else return "{stored_at(fixture, id, integer)}"
      range = choice.range
      if range.low == range.high { return "{choice.value}" }
      "{choice.value} in {range.low}..{range.high}"
    }
    :array(_, _, _) | :record(_) | :undefined(_) => ""
  }
}

fn stored_at(fixture: Fixture, id: PlaceId, integer: Integer) -> i128 {
  integer.load(fixture.image.bytes, fixture.offsets[id], fixture.image.order)
}
