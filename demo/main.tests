import system { FakeLog, FakeStdout }

test "one order is held, one is kept secret, a sunk ship is deselected and another is dragged" {
  var stdout = FakeStdout.new()
  code = with Console = edit stdout, Log = FakeLog.new() { main() }
  expect code == 0
  expect stdout.out.utf8_lossy().lines() == [
    "HMS Hawk is selected",
    "Blue Fleet holds HMS Gull off Brest",
    "Log: HMS Gull ordered to Cadiz",
    "HMS Hawk sails for Cadiz",
    "Log: Red Fleet has lost HMS Hawk",
    "HMS Hawk is no longer selected",
    "HMS Gull is selected",
    "HMS Gull is no longer selected",
    "HMS Gull is picked up",
    "HMS Gull feels the hand move",
    "HMS Gull is put down",
    "Admiralty is clicked",
  ]
}
