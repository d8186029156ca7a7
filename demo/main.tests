import system { FakeLog, FakeStdout }

test "every row is imported, once its questions are settled" {
  var stdout = FakeStdout.new()
  code = with Console = edit stdout, Log = FakeLog.new() { main() }
  expect code == 0
  expect stdout.out.utf8_lossy() == """
    rows [2, 3]: Which Person "Sam Roy" is meant, with Team "Accounts" and Department "Finance"?
      of P2 and P3, we pick P3
    rows [4]: No department is called "Fniance". Which is meant?
      we take the suggestion "Finance"
    rows [5]: Person "Ann Lee" and Team "Payroll" don't go together. Which is wrong?
      we take the suggestion "Accounts"
    row 4: Department "Fniance" is read as "Finance"
    row 5: Team "Payroll" is read as "Accounts"
    row 0: P4 T2 D2
    row 1: P1 T1 (blank)
    row 2: P3 T1 D1
    row 3: P3 T1 D1
    row 4: P1 T1 D1
    row 5: P1 T1 D1

    """
}
