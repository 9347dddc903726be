import system { FakeLog, FakeStdout }

test "the demo factors its first polynomial, and shares x³ with the second" {
  var stdout = FakeStdout.new()
  code = with Console = edit stdout, Log = FakeLog.new() { main() }
  expect code == 0
  expect stdout.out.utf8_lossy() == """
    t0 = x * x
    t1 = x * t0
    t2 = y * y
    t3 = t2 * 3
    t4 = t1 * 2
    t5 = t3 + t4
    t6 = z * 7
    t7 = y * 5
    t8 = t6 + t7
    t9 = t2 - t1
    t10 = t0 * t9
    t11 = 0.5 - t10
    t12 = t5 * t8
    out0 = t12
    out1 = t11
    before: 20 multiplications and 5 additions
    after: 9 multiplications and 4 additions
    at (1, 2, 3): [434, -2.5]

    """
}
