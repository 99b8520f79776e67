import system { Disk, FakeDisk, Fs }
import unix { FileControl, FileInfo }
import ./fixture { make }
import ./habits { Habits }
import ./report { section }

with Fs, Disk, FileInfo, FileControl = FakeDisk.new()

test "the advice warns of data that the changes would put at risk" {
  make(["a/ro/f 5", "a/ro mode 555", "a/usb/"])
  Fs.mount("a/usb")
  expect section("Mode changes", "a", Habits { on_error: :stop }).starts_with("""
      chmod u+w a/ro
      With these: 0 removed, 2 remaining, 2 uncertain.
      Data losing its last name then: none
      Data that may lose its last name then: 1 file, 5 B
    """)
}

test "it also warns if they let the tool get as far as something unseen" {
  make(["ro/f", "ro mode 555", "last/g"])
  Fs.list.answer_next(:failed(:too_many))
  expect section("Mode changes", "ro/f last", Habits { on_error: :stop })
    .ends_with("  More data may be lost then, where the survey couldn't see.")
}
