import system { FakeLog, FakeStdout }

test "the demo shows that hotfixes now skip review" {
  var stdout = FakeStdout.new()
  code = with Console = edit stdout, Log = FakeLog.new() { main() }
  expect code == 0
  expect stdout.out.utf8_lossy() == """
    area 1
      split test into browser and unit
      bypass lint with commit -> build
      redirect hotfix -> review to sign
      rename sign to "Sign and stamp"
    area 2
      splice "Smoke test"#3 into deploy -> "Notify"#1
    lost every path from hotfix to review

    20 raw differences, told as 5 changes
    the patch gives this week's graph: true

    """
}
