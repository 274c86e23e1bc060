// The names that a line of the input can use. Objects, constants and variables share them.
import ./arithmetic { Value }
import ./description { Description }
import ./integers { Integer }
import ./layouts { Layouts }
import ./tokens { Tokens }

const keywords: List<Text> = ["struct", "union", "let", "null"]

pub data Scope {
  description: Description,
  constants: Map<Text, Value> = Map(),
  variables: Map<Text, Size> = Map(),  // this line's, with the position of each one's range
}

pub fn Scope.new(address_type: Integer) -> Scope {
  Scope { description: Description { layouts: Layouts.new(address_type) } }
}

// Reads the name in a declaration, which has to be free.
pub fn Scope.new_name(self, edit input: Tokens, purpose: Str) -> Text {
  start = input.offset()
  name = input.name(purpose)
  if keywords.has(name) { fail input.error_at(start, "`{name}` is a keyword") }
  if @description.objects.has(name) { fail input.error_at(start, "`{name}` is already an object") }
  if @constants.has(name) { fail input.error_at(start, "`{name}` is already a constant") }
  if @variables.has(name) { fail input.error_at(start, "`{name}` is already a variable") }
  name
}

pub fn Scope.has_number(self, name: Str) -> Bool { @constants.has(name) or @variables.has(name) }
