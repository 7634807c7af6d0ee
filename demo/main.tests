import system { FakeLog, FakeStdout }

test "the demo prints the café's hours" {
  var stdout = FakeStdout.new()
  code = with Console = edit stdout, Log = FakeLog.new() { main() }
  expect code == 0
  expect stdout.out.utf8_lossy() == """
    2027-12-24 01:00  bar (late nights), then closed from 2027-12-24 02:00
    2027-12-24 12:00  closed (Christmas), then cafe from 2027-12-26 10:00
    2027-12-27 12:00  closed (no rule), then cafe from 2027-12-28 08:00
    2027-12-31 21:00  concert (live music), then bar from 2027-12-31 23:00

    New Year's Eve:
    2027-12-31 06:00 to 2027-12-31 08:00  closed
    2027-12-31 08:00 to 2027-12-31 18:00  cafe
    2027-12-31 18:00 to 2027-12-31 20:00  bar
    2027-12-31 20:00 to 2027-12-31 23:00  concert
    2027-12-31 23:00 to 2028-01-01 02:00  bar
    2028-01-01 02:00 to 2028-01-01 06:00  closed

    The sign for Christmas:
    2027-12-23 08:00 to 2027-12-23 18:00  cafe
    2027-12-23 18:00 to 2027-12-24 02:00  bar
    2027-12-26 10:00 to 2027-12-26 15:00  cafe

    December:
    closed: 25200 minutes
    cafe: 13800 minutes
    bar: 5460 minutes
    concert: 180 minutes

    """
}
