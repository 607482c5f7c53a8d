const quick = Cost { bytes: 900, steps: 10 }
const small = Cost { bytes: 10, steps: 900 }

test "the quicker method is used, unless it's over a limit" {
  expect Limits {}.choose_method(quick, small) == :by_table
  expect Limits {}.choose_method(small, quick) == :by_halves
  expect Limits { max_bytes: 899 }.choose_method(quick, small) == :by_halves
  expect Limits { only: :by_table }.choose_method(small, quick) == :by_table
  expect Limits { max_bytes: 899, max_steps: 899 }.choose_method(quick, small) fails TooLarge { .. }
}

test "a method that's likely to be quicker is used, unless it's over a limit" {
  expect Limits {}.choose_method(quick, small, :by_halves) == :by_halves
  expect Limits { max_steps: 899 }.choose_method(quick, small, :by_halves) == :by_table
  expect Limits { only: :by_table }.choose_method(quick, small, :by_halves) == :by_table
}

test "the choice still has its earlier name" {
  expect Limits {}.cheaper(quick, small, :by_halves) == :by_halves
}

test "a refusal says what's needed and names the limits" {
  limits = Limits { max_bytes: 5, max_steps: 1000, only: :by_halves }
  expect "{TooLarge { by_table: impossible, by_halves: small, limits }}"
    == "the problem is too large: a table needs more than any limit allows, and halves need 10 bytes "
      + "and 900 steps, but max_bytes is 5 and max_steps is 1,000, with only by_halves allowed"
}
