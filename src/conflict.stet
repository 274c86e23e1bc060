// Finds out which facts conflict, and says why. It makes many attempts to solve just some of them.
import ./budget { Budget, Undecided, usual_limit }
import ./description { Description }
import ./layouts { Layouts }
import ./places { Clash, Member }
import ./solve

// `facts` has positions in Description.facts, in order, and they can't all hold. If it's minimal,
// then without any one of them, the rest can.
pub data Conflict { facts: List<Size>, clash: Clash, is_minimal: Bool }

// About what it costs to solve a fact 100 times, which is enough to find a few among any number.
const allowance_per_fact = 25_000

// Call this only if the description's facts conflict. `limit` is for one search, or none if the
// work isn't limited.
pub fn isolate(description: Description, limit: Int? = usual_limit) -> Conflict uses nothing {
  // The extra quarter leaves some for the other attempts, even if searches give up.
  total_limit = limit.map(one => max(one + one / 4, allowance_per_fact * description.facts.size))
  isolate_within(description, Budget.new(limit, total_limit))
}

fn isolate_within(description: Description, take budget: Budget) -> Conflict {
  var isolation = Isolation { description, budget }
  var facts = description.all_facts()
  loop {
    isolation.is_sure = true
    count_before = facts.size
    facts = isolation.needed_among([], facts).sorted()

    // What made an attempt too hard may have been left out since, so it's worth another pass.
    if isolation.is_sure or facts.size == count_before { break }
  }

  Conflict { facts, clash: clash_in(description, facts), is_minimal: isolation.is_sure }
}

// These facts are known to conflict. If their places don't clash, then their numbers must.
fn clash_in(description: Description, facts: [Size]) -> Clash {
  var budget = Budget.new(none)
  _ = solve.make_places(description, facts, edit budget) catch e {
    Clash(clash) = e else panic("this budget has no limit")
    return clash
  }

  :no_values
}

type Isolation {
  description: read Description,
  budget: Budget,
  is_sure: Bool = true,  // until an attempt is undecided, or has to be skipped
}

// Facts are only left out on this function's word, so those that remain always conflict.
fn Isolation.is_known_conflict(edit self, facts: [Size]) -> Bool {
  if @must_stop() { return false }
  _ = solve.solve(@description, facts, edit @budget, :any_values) catch e {
    if e is Clash(_) { return true }
    @is_sure = false
    return false
  }

  false
}

fn Isolation.must_stop(edit self) -> Bool {
  if @budget.is_used_up() { @is_sure = false }
  @budget.is_used_up()
}

// `kept` isn't known to conflict by itself, but does with all of `candidates`. Returns just those
// candidates that it takes. Halving them (QuickXplain) takes few attempts if few are needed.
fn Isolation.needed_among(edit self, kept: [Size], candidates: [Size]) -> List<Size> {
  if candidates.size <= 1 or @must_stop() { return candidates }

  early = candidates[..candidates.size / 2]
  late = candidates[candidates.size / 2..]
  if @is_known_conflict(kept + early) { return @needed_among(kept, early) }

  needed_late = @needed_among(kept + early, late)
  if @is_known_conflict(kept + needed_late) { return needed_late }
  @needed_among(kept + needed_late, early) + needed_late
}

pub fn Conflict.report(self, description: Description) -> Text {
  var lines: List<Text> = ["conflict: {explain(description.layouts, @clash)}"]
  for position in @facts {
    fact = description.facts[position]
    lines.push("  {fact.file}:{fact.line}: {fact.text}")
  }

  if not @is_minimal {
    lines.push("fixture: some of these facts may not be needed (--no-limit finds out)")
  }

  lines.join("\n")
}

fn explain(layouts: Layouts, clash: Clash) -> Text {
  match clash {
    :union_members(one, other) => {
      "one union would have to hold both {name_of(layouts, one)} and {name_of(layouts, other)}"
    }
    :two_containers(one, other) => {
      "one object would have to be both {name_of(layouts, one)} and {name_of(layouts, other)}"
    }
    :null_and_object => "a pointer would have to be null and also point to an object"
    :same_and_different => "two pointers would have to be equal and also differ"
    :no_values => "no numbers that fit the fields' types can meet these facts"
  }
}

fn name_of(layouts: Layouts, member: Member) -> Text {
  layouts.name(member.owner) + layouts.part_name(member.owner, member.position)
}
