import system { FakeLog, FakeStdout }

test "the demo shows the curve, a choice, a split and the fairest settlement" {
  var stdout = FakeStdout.new()
  code = with Console = edit stdout, Log = FakeLog.new() { main() }
  expect code == 0
  expect stdout.out.utf8_lossy().trim_end() == """
    Efficient trade-offs:
      Ada 0, Ben 100, if Ada takes nothing
      Ada 35, Ben 90, if Ada takes brand
      Ada 65, Ben 60, if Ada takes brand, kiln
      Ada 85, Ben 35, if Ada takes brand, kiln, stock
      Ada 100, Ben 0, if Ada takes brand, kiln, stock, van

    With entitlements of 1 to 1:
    The kiln can't be divided. Either
      Ada gets 65.0 points: brand, kiln
      Ben gets 60.0 points: stock, van
    or
      Ada gets 35.0 points: brand
      Ben gets 90.0 points: kiln, stock, van

    With entitlements of 3 to 2:
      Ada gets 73.7 points: brand, kiln, 43% of the stock
      Ben gets 49.1 points: van, 57% of the stock

    The fairest that can be signed, at 1 to 1:
      Ada gets 65.0 points: brand, kiln
      Ben gets 60.0 points: stock, van
      Ben is behind.
      Points below the ideal: Ada 0, Ben 5/2
      Both get their share.
    """
}
