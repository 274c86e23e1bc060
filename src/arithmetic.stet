// The exact arithmetic of expressions.

const max_magnitude: i128 = 0xffff_ffff_ffff_ffff

// A number of at most 64 bits, apart from its sign.
pub type Value = i128 where -max_magnitude <= it <= max_magnitude

pub table Operator | symbol: Str | precedence: Int {
  add              | "+"         | 1
  subtract         | "-"         | 1
  multiply         | "*"         | 2
  divide           | "/"         | 2
  remainder        | "%"         | 2
}

pub table Refusal | message: Str {
  bad_divisor     | "a divisor has to be above zero"
  too_large       | "the result needs more than 64 bits"
}

pub fn Operator.apply(self, left: Value, right: Value) -> Value fails Refusal {
  claim never panics
  claim if succeeds { is_result(self, left, right, result) }

  // Nothing is refused that has an answer.
  claim succeeds == match self {
    :add => fits(left + right)
    :subtract => fits(left - right)
    :multiply => fits(left * right)
    :divide | :remainder => right > 0
  }

  if self is :divide | :remainder and right <= 0 { fail Refusal.bad_divisor }
  exact: i128 = match self {
    :add => left + right
    :subtract => left - right
    :multiply => left.checked_mul(right) else fail Refusal.too_large
    :divide => left.floor_div(right)
    :remainder => left.floor_mod(right)
  }

  Value.of(exact) else fail Refusal.too_large
}

spec fn fits(number: Int) -> Bool { number.abs() < 0x1_0000_0000 * 0x1_0000_0000 }

spec fn is_result(operator: Operator, left: Int, right: Int, answer: Int) -> Bool {
  match operator {
    :add => answer == left + right
    :subtract => answer == left - right
    :multiply => answer == left * right
    :divide => answer * right <= left < (answer + 1) * right
    :remainder => 0 <= answer < right and (left - answer) % right == 0
  }
}
