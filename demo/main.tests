import system { FakeStdout }

test "the demo shows a table, a tie and a refusal" {
  var stdout = FakeStdout.new()
  with Console = edit stdout { main() }
  printed = stdout.out.utf8_lossy()
  expect printed.contains("North       4      2     1     1400\n")
  expect printed.contains("Clinic        2+        3-        4\n")
  expect printed.contains("Clinic must get 6, but can only draw on Nurses, with 5.")
}
