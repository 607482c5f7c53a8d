import system { FakeLog, FakeStdout }

test "the demo gives change, fills a gap, matches a payment and lists unfillable orders" {
  var stdout = FakeStdout.new()
  code = with Console = edit stdout, Log = FakeLog.new() { main() }
  expect code == 0
  expect stdout.out.utf8_lossy() == """
    Give 60 = 3 x 20. Ways to give it: 2.
    The till can't give 35.
    For a gap of 1000000000:
      at most   998538073 = 28 x 25400013 + 30 x 9525007 + 1 x 1587499
      at least  1000125498 = 38 x 25400013 + 2 x 9525007 + 10 x 1587499
    A payment of 89990 may be for:
      90000 = 1 x 33000 + 1 x 57000
      90025 = 1 x 7525 + 1 x 57000 + 1 x 25500
      90050 = 1 x 12000 + 1 x 45050 + 1 x 33000
      or other invoices
    Orders of up to 1000 that packs of 6, 9 and 20 can't fill:
      1-5 7-8 10-11 13-14 16-17 19-19 22-23 25-25 28-28 31-31 34-34 37-37 43-43

    """
}
