import system { FakeLog, FakeStdout }

test "the nearest free courier takes the order, and everyone ends up at lunch" {
  var stdout = FakeStdout.new()
  code = with Console = edit stdout, Log = FakeLog.new() { main() }
  printed = stdout.out.utf8_lossy()
  expect code == 0 and printed.contains("Courier 6 takes an order.")
  expect printed.contains("resting [1, 2, 3, 4, 5, 6, 7, 8, 9, 10, 11, 12]")
}

test "two couriers sign on in place of two who sign off" {
  var stdout = FakeStdout.new()
  code = with Console = edit stdout, Log = FakeLog.new() { main() }
  printed = stdout.out.utf8_lossy()
  expect code == 0 and printed.contains("Courier 14 signs on.\nCourier 1 signs off.")
  expect printed.contains("free [13]") and printed.contains("free [2]")
  expect printed.contains("resting [4, 5, 6, 7, 8, 9, 10, 11, 12]")
}

test "everyone goes home at the end of the day" {
  var stdout = FakeStdout.new()
  code = with Console = edit stdout, Log = FakeLog.new() { main() }
  printed = stdout.out.utf8_lossy()
  (_, evening) = printed.cut_text("The day ends, and 12 couriers go home.")
  expect code == 0 and evening is some(groups) and groups.count("[]") == 9
}
