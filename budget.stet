// Decides whether a problem may be started, from what it would cost.

// How much one call may use. A step is roughly a nanosecond of work.
pub data Limits { max_bytes: Int = 1 << 30, max_steps: Int = 10_000_000_000 }

// What a method would use at worst, worked out from the sizes and the stock alone. The estimates
// saturate, so `Int.max_value()` stands for an amount that no limit allows.
pub data Cost { bytes: Int, steps: Int }

pub const impossible = Cost { bytes: Int.max_value(), steps: Int.max_value() }

pub fn Cost.fits(self, limits: Limits) -> Bool {
  @bytes <= limits.max_bytes and @steps <= limits.max_steps and not @is_impossible()
}

fn Cost.is_impossible(self) -> Bool { max(@bytes, @steps) == Int.max_value() }

pub Cost is Shown {
  fn text(self) -> Text {
    if @is_impossible() { return "more than any limit allows" }
    "{@bytes.with_commas()} bytes and {@steps.with_commas()} steps"
  }
}

// A refusal, with what the work would have cost.
pub data TooLarge { by_table: Cost, limits: Limits }

pub TooLarge is Shown {
  fn text(self) -> Text {
    "the problem is too large: a table needs {@by_table}, but max_bytes is "
      + "{@limits.max_bytes.with_commas()} and max_steps is {@limits.max_steps.with_commas()}"
  }
}
