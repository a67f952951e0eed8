import system { FakeEnv, FakeLog, FakeStdout }

fn output(arguments: [Text]) -> Text {
  var stdout = FakeStdout.new()
  code = with Console = edit stdout, Log = FakeLog.new(), Env = FakeEnv { arguments } { main() }
  expect code == 0
  stdout.out.utf8_lossy()
}

test "the demo reports the sizes and the chain" {
  text = output([])
  expect text.starts_with("It was 830 by 480, and is now 424 by 247. The width is:\n")
  expect text.contains("\n  24 from the right of box 0 to the left of box 1, for clearance\n")
  expect text.ends_with("With room for one more box, it's 454 by 320.\n")
}

test "the picture has every box and wire of the three stages" {
  svg = output(["--svg"])
  expect svg.count("<rect") == 7 + 7 + 8 and svg.count("<polyline") == 3 * 7
}
