import system { FakeLog, FakeStdout }

test "the demo tells flips from stale handles" {
  var stdout = FakeStdout.new()
  code = with Console = edit stdout, Log = FakeLog.new() { main() }
  expect code == 0
  expect stdout.out.utf8_lossy() == """
    A plain read:      1234
    A free:            done
    A second free:     stale
    After the free:    stale
    After its reuse:   stale
    For its new owner: 5678
    After one flip:    stale
    For its new owner: 5678, after repairing bit 7
    The next read:     5678
    After two flips:   damaged
    A scrub:           repaired 1 word, damaged blocks [0]
    A free after that: done
    An 8-bit tag:      the tag is too wide: at most 7 bits will fit

    {costs.report(64, 8)}

    """
}
