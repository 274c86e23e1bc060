import ./description { Description }
import ./integers { Integer }
import ./layouts { Layouts }
import ./parse
import ./plans { Plan }

// Parses one file, which is named "in".
pub fn describe(text: Str, address_type: Integer = :u64) -> Description {
  var description = Description { layouts: Layouts.new(address_type) }
  parse.add_file(edit description, "in", text)
  description
}

// Parses some facts about a plan's objects, on its machine.
pub fn describe_plan(plan: Plan, facts: [Text] = []) -> Description {
  address_type = Integer.from_name("u{8 * plan.pointer_size}") else panic("it's 2, 4 or 8")
  describe(plan.declarations + facts.join("\n"), address_type)
}
