// Notices when a search drags a table along. A decision in one row can move all the others, so a
// decision for each row takes time and memory by the square of the table's length.
//
// Each group of a problem has an allowance in step with its size, and they share some to spare. A
// group that has used up both is dragged, and the next stage may choose other numbers for it. So
// every number here is a rough one that has to stay as it is, for the answers to stay as they are.
import ./problem { Problem }

pub type Drag {
  group_of: List<Size>,  // for each variable, a position in `accounts`
  accounts: List<Account>,
  pub readonly spare: Spare,
}

// What's left for groups that have used up their own allowances. An amount can fall below zero.
pub type Spare = amount(Int) | endless

pub const no_spare = Spare.amount(0)

// Dragging a table means following the problem's own gaps from row to row, so that costs most. The
// unit is large so that the cost of reading a rule can be a fraction of it.
const own_gap_cost = 1024

// Even a search that drags nothing reads each rule a few times, which mustn't use up its allowance.
const least_reads_per_rule = 8

// A small group's allowance is padded by this many rules. Work by the square of its size costs
// little, so it's left to the search even when there's no spare.
const extra_rules = 200

type Account { variable_count: Int = 0, gap_count: Int = 0, unequal_count: Int = 0, used: Int = 0 }

// It's lower where variables have many rivals, since ids that all differ take a pass or two for
// each id. A run of values has many Unequals but few rivals, so those are capped by the variables.
fn Account.read_cost(self) -> Int {
  rival_count = min(@unequal_count / @variable_count, @variable_count)
  own_gap_cost / (least_reads_per_rule + rival_count)
}

fn Account.overdraft(self) -> Int {
  max(@used - own_gap_cost * (extra_rules + @variable_count + @gap_count + @unequal_count), 0)
}

// The fixed part is enough for a table of some hundreds of rows, which thus gets the first stage's
// numbers. The part for each rule is enough for any larger input that isn't dragged.
pub fn usual_spare(problem: Problem) -> Spare {
  :amount(own_gap_cost * (1_000_000 + 8 * problem.size()))
}

pub fn Drag.new(problem: Problem, spare: Spare) -> Drag {
  group_of = problem.group_numbers()
  var accounts = List.filled(group_of.size, Account {})
  for group in group_of { accounts[group].variable_count += 1 }
  for gap in problem.gaps { accounts[group_of[gap.lower]].gap_count += 1 }
  for unequal in problem.unequals {
    accounts[group_of[problem.owner(unequal)]].unequal_count += 1
  }

  Drag { group_of, accounts, spare }
}

pub fn Drag.used(self, variable: Size) -> Int { @accounts[@group_of[variable]].used }

pub fn Drag.set_used(edit self, variable: Size, used: Int) {
  edit account = @accounts[@group_of[variable]]
  before = account.overdraft()
  account.used = used
  if edit @spare is :amount(left) { left -= account.overdraft() - before }
}

// Charges for reading some rules, and more for those among them that are the problem's own gaps.
pub fn Drag.charge(edit self, variable: Size, rule_count: Int, own_gap_count: Int) {
  account = @accounts[@group_of[variable]]
  cost = rule_count * account.read_cost() + own_gap_count * own_gap_cost
  @set_used(variable, account.used + cost)
}

pub fn Drag.is_too_great(self, variable: Size) -> Bool {
  @spare is :amount(left) and left < 0 and @accounts[@group_of[variable]].overdraft() > 0
}
