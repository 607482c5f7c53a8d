// Decides whether a problem may be started, from what it would cost.

pub type Method = by_table | by_halves

// What one call may use. A step is roughly a nanosecond of work. `only` rules out the other method.
pub data Limits { max_bytes: Int = 1 << 30, max_steps: Int = 10_000_000_000, only: Method? = none }

// What a method would use at worst, worked out from the sizes and the stock alone. The estimates
// saturate, so `Int.max_value()` stands for an amount that no limit allows.
pub data Cost { bytes: Int, steps: Int }

pub const impossible = Cost { bytes: Int.max_value(), steps: Int.max_value() }

// What a call may take beyond `max_bytes`, even if it's refused. A cost covers anything more.
pub const allowance_per_entry = 100
pub const fixed_allowance = 64 << 10

pub fn Cost.plus(self, other: Cost) -> Cost {
  Cost { bytes: @bytes.saturating_add(other.bytes), steps: @steps.saturating_add(other.steps) }
}

pub fn Cost.times(self, factor: Int) -> Cost {
  Cost { bytes: @bytes.saturating_mul(factor), steps: @steps.saturating_mul(factor) }
}

fn Cost.is_impossible(self) -> Bool { max(@bytes, @steps) == Int.max_value() }

pub Cost is Shown {
  fn text(self) -> Text {
    if @is_impossible() { return "more than any limit allows" }
    "{@bytes.with_commas()} bytes and {@steps.with_commas()} steps"
  }
}

// A refusal, with what each method would have cost.
pub data TooLarge { by_table: Cost, by_halves: Cost, limits: Limits }

pub TooLarge is Shown {
  fn text(self) -> Text {
    "the problem is too large: a table needs {@by_table}, and halves need {@by_halves}, but "
      + "max_bytes is {@limits.max_bytes.with_commas()} and "
      + "max_steps is {@limits.max_steps.with_commas()}"
      + if @limits.only is some(method) { ", with only {method.name} allowed" } else { "" }
  }
}

// Returns the method that takes fewer steps, of those that the limits allow.
pub fn Limits.cheaper(self, by_table: Cost, by_halves: Cost) -> Method fails TooLarge {
  claim fails == not (@covers(:by_table, by_table) or @covers(:by_halves, by_halves))
  claim if succeeds {
    @covers(result, if result == :by_table { by_table } else { by_halves })
  }

  claim if fails TooLarge(refusal) { refusal.is_owed(self) }

  match (@allows(:by_table, by_table), @allows(:by_halves, by_halves)) {
    (true, true) => if by_table.steps <= by_halves.steps { :by_table } else { :by_halves }
    (true, false) => :by_table
    (false, true) => :by_halves
    (false, false) => fail TooLarge { by_table, by_halves, limits: self }
  }
}

fn Limits.allows(self, method: Method, cost: Cost) -> Bool {
  if cost.is_impossible() or (@only is some(only) and only != method) { return false }
  cost.bytes <= @max_bytes and cost.steps <= @max_steps
}

// The method isn't ruled out, and its cost is a real amount that's within both limits.
pub spec fn Limits.covers(self, method: Method, cost: Cost) -> Bool {
  (@only is none or @only == method)
    and cost.bytes <= min(@max_bytes, Int.max_value() - 1)
    and cost.steps <= min(@max_steps, Int.max_value() - 1)
}

// The refusal names the caller's limits, and those cover neither of the costs that it states.
pub spec fn TooLarge.is_owed(self, limits: Limits) -> Bool {
  @limits == limits
    and not limits.covers(:by_table, @by_table)
    and not limits.covers(:by_halves, @by_halves)
}
