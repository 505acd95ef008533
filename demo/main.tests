import system { FakeLog, FakeStdout }

test "the second check drops the key that only the prefix matches" {
  var stdout = FakeStdout.new()
  expect (with Console = edit stdout, Log = FakeLog.new() { main() }) == 0
  expect stdout.out.utf8_lossy() == """
    LIKE, exact: logs/eu/%.gz or logs/us/%.gz
    One GLOB, wider: logs/[eu][su]/*.gz
      because alternatives were merged to fit the limits
    Prefixes, wider: logs/eu/ or logs/us/
      because the target's wildcards can't go just where the pattern's are
    Found logs/eu/app.gz, logs/us/2026/db.gz

    """
}
