// Finds out which facts conflict, and says why.
import ./budget { Budget }
import ./description { Description }
import ./layouts { Layouts }
import ./places { Clash, Member }
import ./solve

// `facts` has positions in Description.facts, in order. Without any one of them, the rest can hold.
pub data Conflict { facts: List<Size>, clash: Clash }

// Call this only if the description's facts conflict.
pub fn isolate(description: Description) -> Conflict {
  facts = needed_among(description, [], description.all_facts()).sorted()
  clash = clash_in(description, facts) else panic("the facts that were kept still conflict")
  Conflict { facts, clash }
}

fn clash_in(description: Description, facts: [Size]) -> Clash? {
  var budget = Budget.new(none)
  _ = solve.solve(description, facts, edit budget) catch e {
    Clash(clash) = e else panic("there's no limit")
    return clash
  }

  none
}

// `kept` can hold by itself, but not with all of `candidates`. Returns just those candidates that
// it takes to cause a conflict. Halving them (QuickXplain) takes few trials if few are needed.
fn needed_among(description: Description, kept: [Size], candidates: [Size]) -> List<Size> {
  if candidates.size <= 1 { return candidates }

  early = candidates[..candidates.size / 2]
  late = candidates[candidates.size / 2..]
  if clash_in(description, kept + early) is not none {
    return needed_among(description, kept, early)
  }

  needed_late = needed_among(description, kept + early, late)
  if clash_in(description, kept + needed_late) is not none { return needed_late }
  needed_among(description, kept + needed_late, early) + needed_late
}

pub fn Conflict.report(self, description: Description) -> Text {
  var lines: List<Text> = ["conflict: {explain(description.layouts, @clash)}"]
  for position in @facts {
    fact = description.facts[position]
    lines.push("  {fact.file}:{fact.line}: {fact.text}")
  }

  lines.join("\n")
}

fn explain(layouts: Layouts, clash: Clash) -> Text {
  match clash {
    :union_members(one, other) => {
      "one union would have to hold both {name_of(layouts, one)} and {name_of(layouts, other)}"
    }
    :two_containers(one, other) => {
      "one object would have to be both {name_of(layouts, one)} and {name_of(layouts, other)}"
    }
    :null_and_object => "a pointer would have to be null and also point to an object"
    :same_and_different => "two pointers would have to be equal and also differ"
    :no_values => "no numbers that fit the fields' types can meet these facts"
  }
}

fn name_of(layouts: Layouts, member: Member) -> Text {
  layouts.name(member.owner) + layouts.part_name(member.owner, member.position)
}
