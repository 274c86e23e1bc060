// Draws a plan, and facts about its objects. It calls none of the program's code.
import ./plans { Plan }
import ./worlds { Statement, World }

pub data Drawing { plan: Plan, facts: List<Statement> }

// The facts are true of one made-up memory.
pub fn true_facts(seed: Int, count: Size) -> Drawing {
  plan = plans.for_seed(seed)
  var world = World(plan, seed)
  Drawing { plan, facts: List.filled_by(count, _ => world.true_fact()) }
}

// The facts are true of two memories in turn.
pub fn from_two_memories(seed: Int) -> Drawing {
  plan = plans.for_seed(seed)
  var memories = [World(plan, 2 * seed), World(plan, 2 * seed + 1)]
  Drawing { plan, facts: List.filled_by(2 + seed % 40, i => memories[i % 2].true_fact()) }
}

// One fact is false of the memory that the others are true of.
pub fn one_false_fact(seed: Int) -> Drawing {
  var drawing = true_facts(seed, 10 + seed % 40)
  edit changed = drawing.facts[seed % drawing.facts.size]
  changed.symbol = opposite(changed.symbol)
  drawing
}

table opposite(symbol: Str) -> Str {
  "==" => "!="
  "!=" => "=="
  "<"  => ">="
  ">=" => "<"
  ">"  => "<="
  else => ">"
}

// Keeps just the facts at these positions.
pub fn Drawing.only(self, positions: [Size]) -> Drawing {
  Drawing { plan: @plan, facts: positions.map(position => @facts[position]) }
}
