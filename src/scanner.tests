import file_details
import system { Disk, FakeDisk, Fs }
import unix { FileControl, FileInfo }
import ./chance { Chance }
import ./fixture { fake_machine, make }

with Fs, Disk, FileInfo, FileControl = FakeDisk.new()

fn Scanner.find(edit self, path: Str) -> Id {
  var at = @working_folder
  for name in path.split('/') {
    :found(id) = @look_up(at, name) else panic("the test made it")
    at = id
  }

  at
}

fn Scanner.seen(self) -> List<Text> {
  var lines = List<Text>()
  for id, entry in @tree.entries {
    if entry.is_seen { lines.push("{@tree.absolute_path(id)} {entry.kind.name}") }
  }

  lines.sorted()
}

test "a folder is read to the bottom, and no link is followed" {
  make(["a/b/f", "a/l -> ../other", "other/g"])
  var scanner = Scanner.new(fake_machine(), false)
  scanner.explore(scanner.find("a"))
  expect scanner.seen()
    == ["/here/a folder", "/here/a/b folder", "/here/a/b/f file", "/here/a/l link"]
}

test "an entry that is looked up and listed is in the tree once" {
  make(["a/b/f"])
  var scanner = Scanner.new(fake_machine(), false)
  ids = [scanner.find("a/b"), scanner.find("a"), scanner.find("a/b/f"), scanner.find("a")]
  for id in ids { scanner.explore(id) }
  expect scanner.seen() == ["/here/a folder", "/here/a/b folder", "/here/a/b/f file"]
}

test "two spellings are one entry on a disk that ignores case" {
  Fs.ignores_case = true
  make(["a/f"])
  var scanner = Scanner.new(fake_machine(), false)
  expect scanner.find("A/F") == scanner.find("a/F")
  scanner.explore(scanner.find("a"))
  expect scanner.seen().size == 2
}

test "hard links that differ only in case are two entries" {
  make(["f", "F = f"])
  var scanner = Scanner.new(fake_machine(), false)
  expect scanner.find("f") != scanner.find("F")
}

test "a folder's permissions are asked for, and one that can't be read says so" {
  make(["a/f", "a mode 300"])
  var scanner = Scanner.new(fake_machine(), false)
  id = scanner.find("a")
  scanner.explore(id)
  expect scanner.tree.entries[id].access
    == tree.Access { list: :no, write: :yes, search: :yes, is_split: :no }
  expect scanner.tree.entries[id].contents == :unreadable
}

test "a folder that can be read but not entered shows only names" {
  make(["a/f", "a mode 600"])
  var scanner = Scanner.new(fake_machine(), false)
  scanner.explore(scanner.find("a"))
  expect scanner.seen() == ["/here/a folder", "/here/a/f unknown"]
}

test "a folder that is replaced after it was examined isn't read" {
  make(["a/f"])
  var scanner = Scanner.new(fake_machine(), false)
  id = scanner.find("a")
  io.rename("a", "b")
  make(["a/g"])
  scanner.explore(id)
  expect scanner.seen() == ["/here/a folder"]
}

test "only a name that the system calls missing is missing" {
  make(["f"])
  var scanner = Scanner.new(fake_machine(), false)
  expect scanner.look_up(scanner.working_folder, "g") == :missing
  expect scanner.look_up(scanner.working_folder, "g".repeat(256)) == :too_long
  FileInfo.stat.answer_next(:failed(:other))
  expect scanner.look_up(scanner.working_folder, "f") == :unknown
}

test "a folder that shows in two places is read once" {
  make(["a/f", "b/f"])
  var scanner = Scanner.new(fake_machine(), false)
  (a, b) = (scanner.find("a"), scanner.find("b"))
  scanner.explore(a)

  // The fake disk has no bind mounts, so b's identity is put down as a's.
  stat = scanner.tree.entries[b].stat else panic("b was examined")
  scanner.explored[stat.file_id()] = a
  scanner.explore(b)
  expect scanner.tree.entries[b].contents == :same_as(a)
  expect scanner.seen() == ["/here/a folder", "/here/a/f file", "/here/b folder"]
}

test "a scanner that resumes finds the same entries, whether they were looked up or listed" {
  Fs.ignores_case = each(false, true)
  make(["a/b/f", "way/g", "way/h"])
  var first = Scanner.new(fake_machine(), false)
  (a, g) = (first.find("a"), first.find("way/g"))
  first.explore(a)

  var scanner = Scanner.resume(fake_machine(), first.tree)
  f = scanner.find(if Fs.ignores_case { "A/B/F" } else { "a/b/f" })
  expect scanner.path_of(f) == "./a/b/f" and scanner.find("way/g") == g
  expect scanner.tree.entries == first.tree.entries

  scanner.explore(scanner.find("way"))
  expect scanner.tree.absolute_path(scanner.find("way/h")) == "/here/way/h"
  expect scanner.tree.entries.size == first.tree.entries.size + 1
}

test "someone else's folder is in doubt if its ACL can't be read, and not if it has none" {
  make(["a/"])
  file_details.chown("a", 4242, 4242)
  (failure, is_split) =
    each((system.FsError.missing, Chance.no), (:unsupported, :no), (:other, :maybe))

  FileInfo.get_attribute.answer_next(:failed(failure))
  var scanner = Scanner.new(fake_machine(), false)
  id = scanner.find("a")
  expect scanner.tree.entries[id].access.is_split == is_split
}

test "an entry is a mount point just if its whole path is a mount's" {
  make(["a/a/a/a/", "b/a/a/", "here/a/a/"])
  io.save("/mountinfo", "1 0 8:1 / / rw - ext4 x rw\n2 1 8:2 / /here/a/a rw - ext4 x rw\n")
  var scanner = Scanner.new(fake_machine(), false)
  scanner.explore(scanner.working_folder)
  for id, entry in scanner.tree.entries {
    expect entry.is_mount_point == (scanner.tree.absolute_path(id) is "/" | "/here/a/a")
  }
}
