// Limits how much a run's ranges and repeats can stand for, so that a slip doesn't hang it.

pub table Counted | limit: Int | rule: Str {
  values          | 2_000_000  | "variables may take"
  steps           | 10_000_000 | "repeats may stand for"
}

pub data Quota { counted: Counted, used: i128 = 0 }
pub data Exceeded { counted: Counted }

pub fn Quota.spend(edit self, count: i128) {
  spec limit = if (old @counted) is :values { 2_000_000 } else { 10_000_000 }
  claim fails == (old @used + count > limit)
  claim @used == old @used + count

  @used += count
  if @used > @counted.limit { fail Exceeded { counted: @counted } }
}

pub fn Exceeded.message(self) -> Text {
  rule = "{@counted.rule} {@counted.limit.with_commas()} in all"
  "too many {@counted.name}: {rule}, unless you give --no-limit"
}
