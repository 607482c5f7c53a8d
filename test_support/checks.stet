// The checks of the scripts that run the largest problems.

import totals { BadPiece, BadRequest, Limits, TooLarge, TotalOverflow }
import ./peak { margin, peak_bytes }

// Prints how long the answer took.
pub fn check(
  what: Str,
  is_right: fn() -> Bool fails BadPiece | BadRequest | TooLarge | TotalOverflow,
) {
  start = Clock.monotonic()
  if not is_right() { panic("wrong answer: {what}") }
  Console.print("{what}: {Clock.monotonic() - start}")
}

// The margin is what one call gets, and here it has to do for all that the script has made.
pub fn check_peak_memory() {
  peak = peak_bytes()
  Console.print("peak memory: {peak.with_commas()} bytes")
  if peak > Limits {}.max_bytes + margin { panic("a call went over the default limit on memory") }
}
