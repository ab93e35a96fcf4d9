import system { FakeStdout }

test "the demo finds both signatures, including the one across the gap" {
  var stdout = FakeStdout.new()
  with Console = edit stdout { _ = main() }
  lines = stdout.out.utf8_lossy().lines().map(line => Text(line))
  expect lines[..4] == [
    "next signature:     0x07d0",
    "previous signature: 0x01fe",
    "signature at 0x01fe",
    "signature at 0x07d0",
  ]

  // The runs of zeros have 510, 1,488 and 2,096 bytes.
  expect lines[4].starts_with("512 zeros start at {(1488 - 511) + (2096 - 511)} places")
}
