import system { FakeLog, FakeStdout }

test "the songs keep their labels, and the slammed door is reported" {
  var stdout = FakeStdout.new()
  code = with Console = edit stdout, Log = FakeLog.new() { main() }
  printed = stdout.out.utf8_lossy()
  expect code == 0
  expect printed.contains("Lost the label \"door slams\", at 10\n")
  expect printed.ends_with(
    "  rest   [MAY1..teacher-teacher-teacher..chiff-c  ] great tit at 6, chiffchaff at 31\n"
      + "  rest   [haff-chiff..cuckoo-cuckoo               ] cuckoo at 50\n\n"
  )
}
