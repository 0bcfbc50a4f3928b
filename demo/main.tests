import system { FakeLog, FakeStdout }

test "the picture is complete, and the picked house is in it" {
  var stdout = FakeStdout.new()
  code = with Console = edit stdout, Log = FakeLog.new() { main() }
  svg = stdout.out.utf8_lossy()
  expect code == 0 and svg.starts_with("<svg") and svg.ends_with("</svg>\n")

  // Only the view from above sees its roof.
  expect svg.count("rgb(240,100,80)") == 1
}
