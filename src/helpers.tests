import ./description { Description }
import ./layouts { Layouts }
import ./parse

// Parses one file, for a machine with 8-byte pointers.
pub fn describe(text: Str) -> Description {
  var description = Description { layouts: Layouts.new(:u64) }
  parse.add_file(edit description, "in", text)
  description
}
