import system { FakeLog, FakeStdout }

test "each stage needs less, and the customer's name stays text" {
  var stdout = FakeStdout.new()
  code = with Console = edit stdout, Log = FakeLog.new() { main() }
  expect code == 0

  printed = stdout.out.utf8_lossy()
  expect printed.contains("shop filled in, it needs: customer, ready\n")
  expect printed.contains("customer filled in, it needs: ready\n")
  expect printed.cut_text("== The message\n").1 == """
    Hello \{\{ ready }},

    You're nearly in the Fern club.
    READY
    * Basil
    SAVED
    * Aloe
    * Ivy
    Keep growing!


    """
}
