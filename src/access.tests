const me = User { id: 1000, groups: [100, 200] }

test "a mode settles access only for its owner and for root" {
  stat = Stat { mode: 0o577, owner: 1000, group: 100, device: 1, inode: 1 }
  expect access_by_mode(me, stat) == Access { list: :yes, write: :no, search: :yes, is_split: :no }
  expect access_by_mode(User { id: 2000 }, stat).write == :maybe
  expect access_by_mode(User { id: 0, ignores_modes: true }, stat).write == :yes
}

test "a capability to enter any folder gives no right to change it" {
  stat = Stat { mode: 0o200, owner: 1000, group: 100, device: 1, inode: 1 }
  expect access_by_mode(User { id: 1000, enters_any_folder: true }, stat)
    == Access { list: :yes, write: :yes, search: :yes, is_split: :yes }
  expect access_by_mode(User { id: 2000, enters_any_folder: true }, stat)
    == Access { list: :yes, write: :maybe, search: :yes, is_split: :maybe }
}

fn theirs(group: Int = 100) -> Stat {
  Stat { mode: 0o767, owner: 2000, group, device: 1, inode: 1 }
}

test "without an ACL, it's the group's bits or else everyone's" {
  user = User { ..me, enters_any_folder: true }
  expect is_split(user, theirs(group: 200), :yes, :yes, () => :absent) == :yes
  expect is_split(user, theirs(group: 300), :yes, :yes, () => :absent) == :no
}

test "an ACL that can't be read leaves it open, unless the kernel has answered" {
  expect is_split(me, theirs(), :yes, :yes, () => :failed) == :maybe
  expect is_split(me, theirs(), :yes, :yes, () => :unreadable(grants_both: true)) == :no
  expect is_split(me, theirs(), :yes, :yes, () => :unreadable(grants_both: false)) == :yes
}
