import system { FakeLog, FakeStdout }

test "the demo prints its sightings, its route and its two refusals" {
  var stdout = FakeStdout.new()
  code = with Console = edit stdout, Log = FakeLog.new() { main() }
  expect code == 0
  expect stdout.out.utf8_lossy().lines() == [
    "Without a shift: no chain of registered shifts connects WGS 84 to OSGB36",
    "Aircraft: range 7401.4 m, elevation 10.93, azimuth 289.90",
    "Its offset: east -6833.3 m, north 2473.6 m, up 1402.8 m",
    "To Sydney: 16981.293 km on bearing 60.57, in OSGB36",
    "To the far side: the geodesic didn't settle within 1,000 steps",
    "After 0 km: 51.48, 0.00 on bearing 165.65",
    "After 6666 km: -7.71, 12.49 on bearing 171.02",
    "After 13333 km: -66.23, 32.00 on bearing 157.49",
    "After 19999 km: -51.50, 179.90 on bearing 14.36",
    "Equator to pole: 90091.590 km on bearing 0.00, in Saturn",
  ]
}
