import file_details
import system { Disk, FakeDisk, Fs }
import unix { FileControl, FileInfo }
import ./fixture { make }
import ./report { section }

with Fs, Disk, FileInfo, FileControl = FakeDisk.new()

test "only the mode changes that help are suggested" {
  make(["a/ro/deeper/f 5", "a/ro/deeper/f mode 400", "a/empty/", "a/empty mode 555", "other/g"])
  make(["a/ro/deeper mode 555", "a/ro mode 555", "other mode 555"])
  expect section("Mode changes", "a other/.").starts_with("""
      chmod -R u+w a/ro
      With these: 5 removed, 1 remaining, 0 uncertain.
      Data losing its last name then: 1 file, 5 B
    """)

  expect section("Mode changes", "a other/.")
    .ends_with("  Then refused: other: a path that ends in . or .. is never removed")
}

test "a target's own parent may need a change, and a hidden folder another survey" {
  make(["a/dark/f", "a/dark mode 000", "a mode 555"])
  expect section("Mode changes", "a/dark") == """
      chmod u+w a
      chmod u+rwx a/dark
      With these: 0 removed, 0 remaining, 1 uncertain.
      Data losing its last name then: none
      They open folders that couldn't be seen into, so survey again before you remove.
    """
}

test "the parent of a hidden folder needs no change if the tool would only empty that folder" {
  make(["a/dark/f", "a/dark mode 000", "a mode 555", "l -> a/dark"])
  expect section("Mode changes", "l/").starts_with("  chmod u+rwx a/dark\n  With these")
}

test "a closed folder that would only make the tool stop is opened too" {
  make(["f", "shut/", "shut mode 600", "last"])
  expect section("Mode changes", "f shut/../f last", Habits {
    ignores_missing: true,
    on_error: :stop,
  }).starts_with("  chmod u+x shut\n  With these: 2 removed")
}

test "so is the read-only folder of a link that's typed with a slash" {
  make(["real/", "ro/l -> ../real", "ro mode 555", "last"])
  expect section("Mode changes", "ro/l/ last", Habits { ignores_missing: true, on_error: :stop })
    .starts_with("  chmod u+w ro\n  With these: 1 removed")
}

test "that gets the tool past the link, even if it then stops at the next target" {
  make(["real/", "ro/l -> ../real", "ro mode 555"])
  expect section("Mode changes", "ro/l/ .", Habits { ignores_missing: true, on_error: :stop })
    .starts_with("  chmod u+w ro\n  With these: 0 removed")
}

test "no folder is opened for a target that would fail anyway" {
  make(["f", "shut/", "shut mode 600"])
  (typed, ignores_missing) = each(("shut/.", false), ("shut/..", true), ("f shut/../f", false))
  expect section("Mode changes", typed, Habits { ignores_missing }) == ""
}

test "nor is a link's folder, if the tool would complain of the link anyway" {
  make(["dark/", "dark mode 300", "real/", "ro/l -> ../real", "ro mode 555"])
  file_details.chown("dark", 4242, 4242)
  expect section("Mode changes", "dark ro/l/", Habits { on_error: :stop }) == ""
}

test "a closed folder is opened if it hides where a link leads" {
  make(["shut/f", "shut mode 600", "l -> shut/."])
  expect section("Mode changes", "l/").starts_with("  chmod u+x shut\n")
}
