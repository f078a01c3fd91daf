import system { FakeLog, FakeStdout }

test "the mistake in the map spoils only the lake and the mill" {
  var stdout = FakeStdout.new()
  code = with Console = edit stdout, Log = FakeLog.new() { main() }
  expect code == 0
  expect stdout.out.utf8_lossy().lines() == [
    "The true map",
    "  Depot: 0 kWh, by Depot",
    "  Pass: 9 kWh, by Depot > Pass",
    "  Village: 4 kWh, by Depot > Pass > Village",
    "  Lake: 6 kWh, by Depot > Pass > Village > Lake",
    "  Mill: 3 kWh, by Depot > Pass > Village > Lake > Mill",
    "  Island: unreachable",
    "  Offsets turn the costs [6, 9, -5, 2, -3, 4] into [11, 9, 0, 0, 0, 1]",
    "With a mistake in the climb from the mill",
    "  Depot: 0 kWh, by Depot",
    "  Pass: 9 kWh, by Depot > Pass",
    "  Village: 4 kWh, by Depot > Pass > Village",
    "  Lake: unbounded, as Lake > Mill > Lake costs -2 kWh",
    "  Mill: unbounded, as Lake > Mill > Lake costs -2 kWh",
    "  Island: unreachable",
    "  No offsets, because of Lake > Mill > Lake",
  ]
}
