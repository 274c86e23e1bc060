// Decides whether some facts can all hold. If they can, it gives the places that they need, and a
// value for each number among them.
import ./bounds { Gap, Range }
import ./budget { Budget, Undecided }
import ./description { Description, Number, Relation }
import ./layouts { Layouts }
import ./places { Clash, PlaceId, Places }
import ./problem { Problem, Unequal }
import ./search { Wanted }

// `range` is what the facts leave of the field's range, before any `!=` is considered.
pub data Choice { value: i128, range: Range }

pub data Solution { places: Places, numbers: Map<PlaceId, Choice> }

// A Number whose path has been followed.
pub type Term { place: PlaceId?, constant: i128 }

// `chosen` has positions in Description.facts.
pub fn solve(
  description: Description,
  chosen: [Size],
  edit budget: Budget,
  wanted: Wanted = :usual_values,
) -> Solution fails Clash | Undecided {
  (places, relations) = make_places(description, chosen, edit budget)
  numbers = choose_numbers(description.layouts, places, relations, wanted, edit budget)
  Solution { places, numbers }
}

// Returns the places that the facts need, and the comparisons between the numbers among them.
pub fn make_places(
  description: Description,
  chosen: [Size],
  edit budget: Budget,
) -> (Places, List<(Term, Relation, Term)>) fails Clash | Undecided {
  layouts = description.layouts
  var places = Places.new(description)
  budget.spend(:name_object, places.count())
  var differences = List<(PlaceId?, PlaceId?)>(), relations = List<(Term, Relation, Term)>()
  for position in chosen {
    for comparison in description.facts[position].comparisons {
      budget.spend(:read_comparison, 1)
      budget.spend(:follow_step, comparison.step_count())
      match comparison {
        :numbers(left, relation, right) => {
          first = term_for(edit places, layouts, left)
          second = term_for(edit places, layouts, right)
          relations.push((first, relation, second))
        }
        :same(left, right) => {
          first = places.pointee(layouts, left)
          second = places.pointee(layouts, right)
          places.make_same(layouts, first, second)
        }
        :different(left, right) => {
          first = places.pointee(layouts, left)
          second = places.pointee(layouts, right)
          differences.push((first, second))
        }
      }
    }
  }

  budget.spend(:make_place, places.count() - description.objects.size)

  // A difference from `null` leaves no choice of which object to make, and may settle the others.
  differences.sort_by(((left, right)) => left is not none and right is not none)
  for (left, right) in differences { places.make_different(left, right) }

  (places, relations)
}

fn term_for(edit places: Places, layouts: Layouts, number: Number) -> Term {
  path = number.field else return Term { place: none, constant: number.constant }
  Term { place: places.reach(layouts, path), constant: number.constant }
}

// No number affects which places exist, so numbers can wait until every merge is done.
fn choose_numbers(
  layouts: Layouts,
  places: Places,
  relations: [(Term, Relation, Term)],
  wanted: Wanted,
  edit budget: Budget,
) -> Map<PlaceId, Choice> {
  var system = System {}
  for (left, relation, right) in relations {
    first = system.variable_for(layouts, places, left.place)
    second = system.variable_for(layouts, places, right.place)
    system.relate(first, relation, second, right.constant - left.constant)
  }

  budget.spend(:make_rule, system.ranges.size + system.gaps.size + system.unequals.size)
  ranges = bounds.narrow(system.ranges, system.gaps, edit budget) else fail Clash.no_values
  problem = Problem { ranges, gaps: take system.gaps, unequals: take system.unequals }
  values = match search.choose_values(problem, wanted, edit budget) {
    :solved(values) => values
    :impossible => fail Clash.no_values
    :gave_up => fail Undecided {}
  }

  var numbers = Map<PlaceId, Choice>()
  for place, variable in system.variables {
    numbers[place] = Choice { value: values[variable], range: problem.ranges[variable] }
  }

  numbers
}

// A constant is an offset from this variable, which can only be 0.
const zero_variable = 0

type System {
  variables: Map<PlaceId, Size> = Map(),
  ranges: List<Range> = [Range { low: 0, high: 0 }],
  gaps: List<Gap> = [],
  unequals: List<Unequal> = [],
}

fn System.variable_for(edit self, layouts: Layouts, places: Places, place: PlaceId?) -> Size {
  root = places.root(place else return zero_variable)
  if @variables.get(root) is some(known) { return known }

  :integer(integer) =
    layouts.shape(places.get(root).type_id) else panic("the parser checked that it's a number")
  @variables[root] = @ranges.size
  @ranges.push(Range { low: integer.lowest, high: integer.highest })
  @ranges.size - 1
}

// Adds the rule that `left` has this relation to `right + offset`.
fn System.relate(edit self, left: Size, relation: Relation, right: Size, offset: i128) {
  at_least = Gap { lower: right, upper: left, least: offset }
  at_most = Gap { lower: left, upper: right, least: -offset }
  match relation {
    :equal => @gaps.extend([at_least, at_most])
    :unequal => @unequals.push(Unequal { left, right, offset })
    :at_least => @gaps.push(at_least)
    :at_most => @gaps.push(at_most)
    :above => @gaps.push(Gap { ..at_least, least: offset + 1 })
    :below => @gaps.push(Gap { ..at_most, least: 1 - offset })
  }
}
