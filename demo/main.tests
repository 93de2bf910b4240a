import system { FakeLog, FakeStdout }

test "the demo finds both assumptions, and then no more" {
  var stdout = FakeStdout.new()
  code = with Console = edit stdout, Log = FakeLog.new() { main() }
  expect code == 0
  expect stdout.out.utf8_lossy() == """
    Original layout: magic@0 state@4 address@8 port@12 sent@16 received@24 user@32 (48 bytes)

    The first version:
    Arrangement 0 of seed 1 fails. After 13 runs, it comes down to:
    - a gap of 8 bytes before received, so the code may assume that received directly follows sent
    Failing layout: magic@0 state@4 address@8 port@12 sent@16 received@32 user@40 (56 bytes)

    The second version:
    Arrangement 1 of seed 1 fails. After 15 runs, it comes down to:
    - user moves before state, so the code may assume that state comes before user
    Failing layout: magic@0 user@4 state@16 address@20 port@24 sent@32 received@40 (48 bytes)

    The mended version:
    Every arrangement passes.

    """
}
