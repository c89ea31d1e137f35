import system { FakeLog, FakeStdout }

test "the demo shows each kind of answer" {
  var stdout = FakeStdout.new()
  code = with Console = edit stdout, Log = FakeLog.new() { main() }
  expect code == 0
  expect stdout.out.utf8_lossy() == """
    Point in values: app:4
    Point in types: geometry:1, out to app, through geometry.*
    Length in types: units:1, out to app, through legacy.*, through units.Meters
    scale in values: ambiguous
      legacy:1, out to app, through legacy.*
      units:2, out to app, through geometry.*, through units.*
    epsilon in values: unbound
      units has epsilon, but doesn't export it

    """
}
