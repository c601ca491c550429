import system { FakeLog, FakeStdout }

test "the demo ends with the guest charging beside a faulty port" {
  var stdout = FakeStdout.new()
  code = with Console = edit stdout, Log = FakeLog.new() { main() }
  expect code == 0
  expect stdout.out.utf8_lossy().lines().last_items(5) == [
    "97 W of 100 W promised",
    "port 0: 20 W (20 V at 1000 mA)",
    "port 1: empty: the port couldn't be discharged",
    "port 2: 50 W (20 V at 2500 mA), but it can use 100 W: "
      + "the port supplies at most 20 V and 3000 mA; the cable carries at most 20 V and 2500 mA; "
      + "other ports leave only 53 W; power is held for a faulty port",
    "",
  ]
}
