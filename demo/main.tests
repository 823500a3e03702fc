import system { FakeLog, FakeStdout }

test "the demo pages through the orders that are left" {
  var stdout = FakeStdout.new()
  code = with Console = edit stdout, Log = FakeLog.new() { main() }
  expect code == 0
  expect stdout.out.utf8_lossy().lines() == [
    "30000 orders",
    "order 42 is in row 420",
    "10 orders are left, in 1 leaf",
    "order/00000 order/03000 order/06000 order/09000",
    "order/12000 order/15000 order/18000 order/21000",
    "order/24000 order/27000",
  ]
}
