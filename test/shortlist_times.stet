// Checks that a shortlist that's left to choose its method isn't much slower than it need be.

import totals { Limits, Method, Order, Shortlist }
import unix
import ../test_support/supplies { endless }

const roomy = Limits { max_bytes: 1 << 32, max_steps: 60_000_000_000 }

data Ask {
  sizes: List<Int>,
  target: Int,
  wanted: Int,
  slack: Int = 10_000,
  order: Order = :closest_first,
}

// This is the processor's time, which the other scripts disturb less than they do the clock's.
fn time_used() -> Duration {
  :ok(user, system, _) = Process.resource_usage() else panic("the time used couldn't be read")
  Duration.from_ms((user + system) / 1000)
}

fn Ask.timed(self, limits: Limits) -> (Shortlist, Duration) {
  pieces = endless(@sizes)
  start = time_used()
  found = totals.shortlist(
    pieces,
    @target,
    @wanted,
    @target - @slack,
    @target + @slack,
    @order,
    limits: limits,
  )
  (found, time_used() - start)
}

// Returns the list, which has to be the same and take at most about three times as long as by
// `quicker` alone. A busy machine can slow any one run, so it gets three tries.
fn Ask.check(self, quicker: Method, limits: Limits = Limits {}) -> Shortlist {
  for _ in 0..3 {
    (expected, least) = @timed(Limits { ..limits, only: quicker })
    (found, taken) = @timed(limits)
    Console.print("{self}: {taken}, and {least} {quicker}")
    if found != expected { panic("the methods disagree") }
    if taken <= least * 3 + 50ms { return found }
  }

  panic("it chose a much slower method")
}

fn check_ends(found: Shortlist, size: Int, first: [Int], last: [Int]) {
  counts = found.selections.map(selection => selection.counts)
  if not (counts.size == size
      and counts[0] == first
      and counts[size - 1] == last
      and found.has_more) {
    panic("the list is wrong")
  }
}

// With a target of this many of the large size, the two methods state about the same steps.
fn check_two_sizes(small: Int, large: Int) {
  target = 500 * large + 17
  for sizes in [[small, large], [large, small]] {
    for order in Order.all {
      _ = Ask { sizes, target, wanted: 1000, order }.check(:by_halves, roomy)
    }
  }
}

fn main() {
  for small in [5, 16, 50, 160] {
    for times in [20, 100, 300] { check_two_sizes(small, small * times - 1) }
  }

  // Always taking halves isn't the answer. A table is far quicker where few selections match, or
  // the totals are small.
  _ = Ask { sizes: [37, 2999], target: 6_000_000, wanted: 2000, slack: 0 }.check(:by_table)
  _ = Ask { sizes: [7, 11, 13, 17], target: 4000, wanted: 2000, slack: 10 }.check(:by_table)

  long = Ask { sizes: [48, 49_999], target: 40_000_000, wanted: 2000 }
  check_ends(long.check(:by_halves), 2000, [16_683, 784], [354_175, 460])

  longer = Ask { sizes: [128, 99_999], target: 200_000_000, wanted: 5000 }
  check_ends(longer.check(:by_halves, roomy), 5000, [62_515, 1920], [637_508, 1184])
}
