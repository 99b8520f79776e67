import system { Disk, FakeDisk, Fs }
import unix { FileControl, FileInfo }
import ./fixture { fake_machine, make, survey_of }

with Fs, Disk, FileInfo, FileControl = FakeDisk.new()

fn aim_of(typed: Str, habits: Habits = Habits {}) -> Text {
  survey = survey_of(typed, habits)
  match survey.targets[0].aim {
    :remove(id) => "remove {survey.tree.absolute_path(id)}"
    :empty(id) | :empty_behind(_, _, :folder(id)) => "empty {survey.tree.absolute_path(id)}"
    :empty_behind(_, _, :stuck(dead_end)) => "behind the link: {dead_end.name}"
    :refuse(_, objection) => "refuse: {objection.name}"
    :stuck(dead_end) => dead_end.name
  }
}

test "a link at the end is followed only before a slash" {
  make(["a/b/f", "l -> a/b", "to_file -> a/b/f", "dangling -> nowhere"])
  expect aim_of("l") == "remove /here/l"
  expect aim_of("l/") == "empty /here/a/b"
  expect aim_of("l//") == "empty /here/a/b"
  expect aim_of("l/f") == "remove /here/a/b/f"
  expect aim_of("to_file/") == "behind the link: not_folder"
  expect aim_of("dangling/") == "behind the link: missing"
}

test "two dots after a link climb from where it leads" {
  make(["a/b/", "a/x", "x", "l -> a/b"])
  expect aim_of("l/../x") == "remove /here/a/x"
  expect aim_of("/../here/./x") == "remove /here/x"
}

test "dots, the root and a file with a slash are refused" {
  make(["a/f", "top -> /"])
  expect aim_of(each(".", "..", "a/.", "a/../", "/.")) == "refuse: dots"
  expect aim_of("/") == "refuse: root" and aim_of("top/") == "refuse: root"
  expect aim_of("a/f/") == "refuse: slash_after_file"
}

test "dead ends" {
  make(["f", "loop -> loop"])
  expect aim_of("''") == "missing" and aim_of("x/../f") == "missing"
  expect aim_of("f/x") == "not_folder" and aim_of("f/.") == "not_folder"
  expect aim_of("loop/x") == "link_loop"
  expect aim_of("./".repeat(2047) + "f") == "remove /here/f"
  expect aim_of("./".repeat(2047) + "/f") == "too_long"
}

test "the slashes that the tool drops from the end don't make a path too long" {
  make(["a/f"])
  expect aim_of("a" + "/".repeat(5000)) == "remove /here/a"
  expect aim_of("./".repeat(2047) + "a/") == "too_long"
  expect aim_of("./".repeat(2047) + "a/", Habits { trailing_slash: :strip }) == "remove /here/a"
}

test "forty links are followed, and no more" {
  make(["f", "l -> ."])
  expect aim_of("l/".repeat(40) + "f") == "remove /here/f"
  expect aim_of("l/".repeat(41) + "f") == "link_loop"
}

test "the kernel has the last word on a link" {
  make(["a/f", "b/", "l -> a"])
  var scanner = Scanner.new(fake_machine(), false)

  // This leaves only the links' destinations to be asked for.
  _ = resolve(edit scanner, Habits {}, "l/")

  FileInfo.stat.answer_next(:failed(:denied))
  FileInfo.stat.answer_next(:failed(:denied))
  expect resolve(edit scanner, Habits {}, "l/").aim is :empty_behind(_, _, :stuck(:link_forbidden))

  FileInfo.stat.answer_next(FileInfo.stat(:path("b"), true))
  expect resolve(edit scanner, Habits {}, "l/f").aim == :stuck(:unknown)
}

test "other habits change the aim" {
  make(["a/f", "l -> a", "top -> /"])
  expect aim_of("l/", Habits { trailing_slash: :refuse }) == "refuse: slash_after_link"
  expect aim_of("l/", Habits { trailing_slash: :strip }) == "remove /here/l"
  expect aim_of("a/f/", Habits { trailing_slash: :strip }) == "remove /here/a/f"
  expect aim_of("l/.", Habits { dots: :empty }) == "empty /here/a"
  expect aim_of("..", Habits { dots: :empty }) == "refuse: root"
  expect aim_of("top/", Habits { protects_root: false }) == "empty /"
}
