import system { FakeLog, FakeStdout }

test "the garden has no row in its gap, and the zoom keeps the brush's records" {
  var stdout = FakeStdout.new()
  code = with Console = edit stdout, Log = FakeLog.new() { main() }
  expect code == 0

  printed = stdout.out.utf8_lossy()
  expect printed.contains("  row at y = 111: greenhouse, 18° at 9:00\nDrag across")
  expect printed.contains(
    "to 440\n  greenhouse: records [2, 3, 4, 5]\n  garden: records [2, 4, 5]\nZoom out"
  )
}

test "a key drag is announced as it goes, and reported when it's let go" {
  var stdout = FakeStdout.new()
  _ = with Console = edit stdout, Log = FakeLog.new() { main() }

  printed = stdout.out.utf8_lossy()
  expect printed.contains("  drawing a brush: 18:00 to 24:00\n  the brush has changed\n")
  expect printed.contains("  moving the brush's end: 18:00 to 21:00\n  the brush has changed\n")
  expect printed.ends_with("to 420\n  greenhouse: records [6, 7]\n  garden: records [6, 7]\n")
}
