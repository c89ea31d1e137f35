import system { FakeLog, FakeStdout }

test "the demo shows each kind of answer" {
  var stdout = FakeStdout.new()
  code = with Console = edit stdout, Log = FakeLog.new() { main() }
  expect code == 0
  expect stdout.out.utf8_lossy() == """
    Point in values: app:4
    Point in types: geometry:1, out to app, through geometry.*
    Length in types: units:1, out to app, through legacy.*, through units.Meters
    scale in values: ambiguous
      legacy:1, out to app, through legacy.*
      units:2, out to app, through geometry.*, through units.*
    epsilon in values: unbound
      units has epsilon, but doesn't export it
    Point in draw:
      geometry:1, through geometry.*
    lib.shapes.Meters in draw:
      root:1, out to root
      lib:1
      units:1, through units.*
    s.Point.x in draw:
      lib:1, through lib.shapes
      geometry:1
      part 2 is geometry:1, which owns no scope
    Point in plot:
      geometry:1, through geometry.*
    faulty: draw imports lib.shpes.*, but part 2 is unbound
    faulty: draw imports tiny from s.epsilon, but geometry exports no epsilon (units has epsilon, but doesn't export it)

    """
}
