// What the tester asked for, after its names have been looked up and its types checked.
import ./layouts { Layouts, TypeId }

pub data Description {
  layouts: Layouts,
  objects: Map<Text, TypeId> = Map(),  // the objects that were named by `let`
  facts: List<Fact> = [],
}

pub fn Description.all_facts(self) -> List<Size> { List.filled_by(@facts.size, i => Size(i)) }

// One line of the input, with values for any variables that it has. Those are shown at the end of
// `text`. It has several comparisons if they're chained, as in `1 <= x <= 9`.
pub data Fact { file: Text, line: Int, text: Text, comparisons: List<Comparison> }

pub type Comparison =
  | numbers(Number, Relation, Number)
  | same(Pointer, Pointer)
  | different(Pointer, Pointer)

// Returns how many steps its paths have.
pub fn Comparison.step_count(self) -> Int {
  match self {
    :numbers(left, _, right) => (left.field?.steps.size else 0) + (right.field?.steps.size else 0)
    :same(left, right) | :different(left, right) => left.step_count() + right.step_count()
  }
}

// A field's value plus a constant, or just the constant. The sum is exact, and never wraps.
pub data Number { field: FieldPath?, constant: i128 }

pub type Pointer = null | stored_in(FieldPath) | address_of(FieldPath)

fn Pointer.step_count(self) -> Int {
  if self is :stored_in(path) | :address_of(path) { path.steps.size } else { 0 }
}

// `object` is a position in Description.objects.
pub data FieldPath { object: Size, steps: List<Step> }

// A path either follows a pointer, or enters a field or an element, by its position.
pub type Step = follow | enter(Size)

// A symbol comes before any that it starts with, since they're tried in this order.
pub table Relation | symbol: Str {
  equal            | "=="
  unequal          | "!="
  at_most          | "<="
  at_least         | ">="
  below            | "<"
  above            | ">"
}

pub fn Relation.holds(self, left: i128, right: i128) -> Bool {
  match self {
    :equal => left == right
    :unequal => left != right
    :at_most => left <= right
    :at_least => left >= right
    :below => left < right
    :above => left > right
  }
}
