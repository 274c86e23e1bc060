import ./description { Description }
import ./integers { Integer }
import ./layouts { Layouts }
import ./parse

// Parses one file, which is named "in".
pub fn describe(text: Str, address_type: Integer = :u64) -> Description {
  var description = Description { layouts: Layouts.new(address_type) }
  parse.add_file(edit description, "in", text)
  description
}
