import system { FakeLog, FakeStdout }

test "the demo tells flips from stale handles" {
  var stdout = FakeStdout.new()
  code = with Console = edit stdout, Log = FakeLog.new() { main() }
  expect code == 0
  expect stdout.out.utf8_lossy() == """
    A plain read:      1234
    After one flip:    1234, after repairing bit 17
    A free:            done
    A second free:     refused
    After the free:    stale handle (it has tag 0, and the word has tag 1)
    After its reuse:   stale handle (it has tag 0, and the word has tag 1)
    For its new owner: 5678
    After two flips:   damaged beyond repair
    An 8-bit tag:      the tag is too wide: at most 7 bits will fit

    {costs.report(64, 8)}

    """
}
