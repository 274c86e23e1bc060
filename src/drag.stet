// Notices when a search drags a table along. A decision in one row can move all the others, so a
// decision for each row takes time and memory by the square of the table's length.
//
// Each group of a problem has an allowance in step with its size, and they share some to spare.
import ./problem { Problem }

pub type Drag {
  group_of: List<Size>,  // for each variable, a position in `accounts`
  accounts: List<Account>,
  pub readonly spare: Spare,
}

// What's left for groups that have used up their own allowances. An amount can fall below zero.
pub type Spare = amount(Int) | endless

pub const no_spare = Spare.amount(0)

// Following a gap that the facts state has this cost. Other work is cheaper, and more so where
// variables have many rivals, since ids that all differ take a pass or two for each id.
const gap_cost = 1024

type Account { variable_count: Int = 0, gap_count: Int = 0, unequal_count: Int = 0, used: Int = 0 }

fn Account.other_cost(self) -> Int {
  gap_cost / (8 + min(@unequal_count / @variable_count, @variable_count))
}

fn Account.overdraft(self) -> Int {
  max(@used - gap_cost * (200 + @variable_count + @gap_count + @unequal_count), 0)
}

// Enough for a table of some hundreds of rows, and for any larger input that isn't dragged.
pub fn usual_spare(problem: Problem) -> Spare {
  :amount(gap_cost * (1_000_000 + 8 * problem.size()))
}

pub fn Drag.new(problem: Problem, spare: Spare) -> Drag {
  group_of = problem.group_numbers()
  var accounts = List.filled(group_of.size, Account {})
  for group in group_of { accounts[group].variable_count += 1 }
  for gap in problem.gaps { accounts[group_of[gap.lower]].gap_count += 1 }
  for unequal in problem.unequals {
    accounts[group_of[problem.owner(unequal)]].unequal_count += 1
  }

  Drag { group_of, accounts, spare }
}

pub fn Drag.used(self, variable: Size) -> Int { @accounts[@group_of[variable]].used }

pub fn Drag.set_used(edit self, variable: Size, used: Int) {
  edit account = @accounts[@group_of[variable]]
  before = account.overdraft()
  account.used = used
  if edit @spare is :amount(left) { left -= account.overdraft() - before }
}

pub fn Drag.charge(edit self, variable: Size, gap_count: Int, other_count: Int) {
  account = @accounts[@group_of[variable]]
  @set_used(variable, account.used + gap_count * gap_cost + other_count * account.other_cost())
}

pub fn Drag.is_too_great(self, variable: Size) -> Bool {
  @spare is :amount(left) and left < 0 and @accounts[@group_of[variable]].overdraft() > 0
}
