// Decides whether a problem may be started, from what it would cost.
//
// The numbers in the estimates, here and beside each method, are of four kinds:
// - A derived one follows from how values are laid out, or from what a loop does.
// - A measured one was read off real runs, so another runtime or machine could change it.
// - A weight is a rough count of the steps in some work. Nothing fixes its exact value, but
//   test/costs.sh checks that the estimates stay within a factor of the work that's really done.
// - One for a proof only appears in claims and invariants, and changes no estimate.

pub type Method = by_table | by_halves

// What one call may use. A step takes from under one to several nanoseconds. `only` rules out the
// other method.
pub data Limits { max_bytes: Int = 1 << 30, max_steps: Int = 10_000_000_000, only: Method? = none }

// What a method would use at worst, worked out from the sizes and the stock alone. The estimates
// saturate, so `Int.max_value()` stands for an amount that no limit allows.
pub data Cost { bytes: Int, steps: Int }

pub const impossible = Cost { bytes: Int.max_value(), steps: Int.max_value() }

// What a call may take beyond `max_bytes`, even if it's refused. A cost covers anything more.
pub const allowance_per_entry = 100
pub const fixed_allowance = 64 << 10

// A cost's bytes are resident memory, which is more than a call asks for in two ways. Both were
// measured on Stet's native runtime, and test/resident.sh checks what relies on them.
//
// First, a freed list that's smaller than this may stay resident, and only a list that fits in its
// place will use it again. So lists that replace each other are reused, or all get the same room.
pub const least_bytes_given_back = 32 << 20

// Second, a list's room is rounded up. This is the most that one takes, for this many bytes.
pub fn resident_bytes(bytes: Int) -> Int {
  proved require 0 <= bytes <= 1 << 62

  rounded = match bytes {
    0..=128 => bytes.round_up(16)
    129..=1024 => bytes * 5 / 4
    1025..=2048 => bytes * 3 / 2
    else => bytes + 160
  }

  // The runtime keeps a little beside each list, and gives a long one whole pages.
  rounded + min(rounded.ceil_div(30), 8192)
}

// Measured: rounding adds at most half of a list's bytes, and never more than this. The worst is a
// list of 171 Ints, which takes about 2,048 bytes.
const most_rounding_bytes = 720

// Measured: a list of one Int is the exception, as it's rounded from 8 bytes to 16. This covers
// those 8, and one more for what's kept beside so short a list.
const extra_bytes_per_list = 9

// Measured: what the runtime keeps beside the lists is about a byte for each 32 that they hold.
const words_per_byte_beside = 4

const word_bytes = 8

// The same as `resident_bytes` for this many lists of unknown lengths, which hold `words` Ints
// between them.
pub fn resident_bytes_of_many(lists: Int, words: Int) -> Int {
  proved require lists >= 0 and words >= 0

  rounding = min(words.saturating_mul(word_bytes / 2), lists.saturating_mul(most_rounding_bytes))
  extra = lists.saturating_mul(extra_bytes_per_list).saturating_add(words / words_per_byte_beside)
  words.saturating_mul(word_bytes).saturating_add(rounding).saturating_add(extra)
}

pub fn Cost.plus(self, other: Cost) -> Cost {
  Cost { bytes: @bytes.saturating_add(other.bytes), steps: @steps.saturating_add(other.steps) }
}

pub fn Cost.times(self, factor: Int) -> Cost {
  Cost { bytes: @bytes.saturating_mul(factor), steps: @steps.saturating_mul(factor) }
}

fn Cost.is_impossible(self) -> Bool { max(@bytes, @steps) == Int.max_value() }

pub Cost is Shown {
  fn text(self) -> Text {
    if @is_impossible() { return "more than any limit allows" }
    "{@bytes.with_commas()} bytes and {@steps.with_commas()} steps"
  }
}

// A refusal, with what each method would have cost.
pub data TooLarge { by_table: Cost, by_halves: Cost, limits: Limits }

pub TooLarge is Shown {
  fn text(self) -> Text {
    "the problem is too large: a table needs {@by_table}, and halves need {@by_halves}, but "
      + "max_bytes is {@limits.max_bytes.with_commas()} and "
      + "max_steps is {@limits.max_steps.with_commas()}"
      + if @limits.only is some(method) { ", with only {method.name} allowed" } else { "" }
  }
}

// Returns a method that the limits allow. If they allow both, that's the one that's
// `likely_quicker`, or else the one that takes fewer steps.
internal fn Limits.choose_method(
  self,
  by_table: Cost,
  by_halves: Cost,
  likely_quicker: Method? = none,
) -> Method fails TooLarge {
  claim fails == not (@covers(:by_table, by_table) or @covers(:by_halves, by_halves))
  claim if succeeds {
    @covers(result, if result == :by_table { by_table } else { by_halves })
  }

  claim if fails TooLarge(refusal) { refusal.is_owed(self) }

  match (@allows(:by_table, by_table), @allows(:by_halves, by_halves)) {
    (true, true) => likely_quicker else fewer_steps(by_table.steps, by_halves.steps)
    (true, false) => :by_table
    (false, true) => :by_halves
    (false, false) => fail TooLarge { by_table, by_halves, limits: self }
  }
}

// The earlier name of `choose_method`. It's only here because a caller can reach it through
// `totals.Limits`.
pub fn Limits.cheaper(
  self,
  by_table: Cost,
  by_halves: Cost,
  likely_quicker: Method? = none,
) -> Method fails TooLarge {
  @choose_method(by_table, by_halves, likely_quicker)
}

pub fn fewer_steps(by_table: Int, by_halves: Int) -> Method {
  if by_table <= by_halves { :by_table } else { :by_halves }
}

fn Limits.allows(self, method: Method, cost: Cost) -> Bool {
  if cost.is_impossible() or (@only is some(only) and only != method) { return false }
  cost.bytes <= @max_bytes and cost.steps <= @max_steps
}

// The method isn't ruled out, and its cost is a real amount that's within both limits.
pub spec fn Limits.covers(self, method: Method, cost: Cost) -> Bool {
  (@only is none or @only == method)
    and cost.bytes <= min(@max_bytes, Int.max_value() - 1)
    and cost.steps <= min(@max_steps, Int.max_value() - 1)
}

// The refusal names the caller's limits, and those cover neither of the costs that it states.
pub spec fn TooLarge.is_owed(self, limits: Limits) -> Bool {
  @limits == limits
    and not limits.covers(:by_table, @by_table)
    and not limits.covers(:by_halves, @by_halves)
}
