import system { FakeDisk, FakeStdout }
import unix

with Fs, Disk, FileInfo, FileControl = FakeDisk.new(), Process = unix.FakeProcess.new()

test "the sun hat is never served the boots' weight, before or after training resumes" {
  var stdout = FakeStdout.new()
  with Console = edit stdout { expect main() == 0 }
  expect stdout.out.utf8_lossy().lines() == [
    "Serving step 1",
    "  item 3100000007: 5 in private row 0",
    "  item 3900000041: 0 in shared row 2",
    "Resuming resets row 1 for item 3900000041",
    "Serving step 2",
    "  item 3100000007: 5 in private row 0",
    "  item 3900000041: 4 in private row 1",
  ]
}
