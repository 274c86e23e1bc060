// Limits how much a run's ranges and repeats can stand for, so that a slip doesn't hang it.
import ./tokens { Mistake }

pub table Counted | limit: Int | rule: Str {
  values          | 2_000_000  | "variables may take"
  steps           | 10_000_000 | "repeats may stand for"
}

pub data Quota { counted: Counted, is_lifted: Bool, used: i128 = 0 }

pub fn Quota.is_exceeded(self) -> Bool { @used > @counted.limit }

// `at` is the place to blame if it's too many.
pub fn Quota.spend(edit self, count: i128, at: Size) {
  spec limit = if (old @counted) is :values { 2_000_000 } else { 10_000_000 }
  claim fails == (not @is_lifted and old @used + count > limit)
  claim if not @is_lifted { @used == old @used + count }

  if @is_lifted { return }
  @used += count
  if @is_exceeded() {
    rule = "{@counted.rule} {@counted.limit.with_commas()} in all"
    fail Mistake { at, message: "too many {@counted.name}: {rule}, unless you give --no-limit" }
  }
}
