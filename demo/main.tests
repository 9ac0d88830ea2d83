import system { FakeLog, FakeStdout }

test "the demo explains the shipment" {
  var stdout = FakeStdout.new()
  code = with Console = edit stdout, Log = FakeLog.new() { main() }
  expect code == 0
  expect stdout.out.utf8_lossy().lines() == [
    "ships = orders * (east_stock + west_stock * carriers)",
    "derivations: 2",
    "confidence: 0.90",
    "age in days: 1",
    "cheapest: carriers, orders, west_stock, for 6",
    "indispensable: orders",
    "enough: east_stock, orders",
    "enough: carriers, orders, west_stock",
    "without east_stock: it survives",
    "without carriers, east_stock: it is lost",
  ]
}
