import system { FakeLog, FakeStdout }

test "the demo prints a month of observing" {
  var stdout = FakeStdout.new()
  code = with Console = edit stdout, Log = FakeLog.new() { main() }
  expect code == 0
  expect stdout.out.utf8_lossy() == """
    Night 1: 4000 stars on 49 pages, with 15 cuts in color and 14 in brightness
    Night 30: 120000 stars on 1101 pages, with 130 cuts in color and 130 in brightness
      Like the Sun: 450 stars, from 11 pages
      Red giants: 7,295 stars, from 69 pages
      White dwarfs: 243 stars, from 3 pages
      One exact point: 1 star, from 1 page
    Without night 13: 116000 stars on 1094 pages, with 130 cuts in color and 130 in brightness
      The same point: 0 stars, from 1 page

    """
}
