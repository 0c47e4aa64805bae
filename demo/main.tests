import system { FakeLog, FakeStdout }

test "the demo prints a page with four fields, and then a refusal" {
  var stdout = FakeStdout.new()
  code = with Console = edit stdout, Log = FakeLog.new() { main() }
  printed = stdout.out.utf8_lossy()
  expect code == 0 and not printed.contains("<script")
  for n in 1..=4 {
    expect printed.count("for=\"field-{n}-input\"") == 1
    expect printed.count("id=\"field-{n}-input\"") == 1
  }

  expect printed.ends_with(
    "Refused: html > body > p > panel() > section: this isn't allowed in p\n"
  )
}
