import system { FakeLog, FakeStdout }

test "the garden has no row in its gap, and the zoom keeps the brush's records" {
  var stdout = FakeStdout.new()
  code = with Console = edit stdout, Log = FakeLog.new() { main() }
  expect code == 0

  printed = stdout.out.utf8_lossy()
  expect printed.contains("  row at y = 111: greenhouse, 18° at 9:00\nDrag across")
  expect printed.ends_with(
    "to 440\n  greenhouse: records [2, 3, 4, 5]\n  garden: records [2, 4, 5]\n"
  )
}
