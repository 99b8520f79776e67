const me = User { id: 1000 }

fn entry_of(owner: Int, mode: u16, write: Chance = :yes, search: Chance = :yes) -> Entry {
  Entry {
    name: "x",
    kind: :folder,
    stat: Stat { mode, owner, group: 100, device: 1, inode: 1 },
    access: Access { list: :yes, write, search, is_split: :no },
  }
}

test "a read-only file goes from a writable folder, and a writable one stays in a read-only folder" {
  expect may_remove(me, entry_of(1000, 0o755), entry_of(0, 0o444, :no)) == :allowed
  expect may_remove(me, entry_of(1000, 0o555, :no), entry_of(1000, 0o666))
    == :denied(:parent_read_only)
  expect may_remove(me, entry_of(1000, 0o666, search: :no), entry_of(1000, 0o666))
    == :denied(:parent_closed)
}

test "a sticky folder yields to the entry's owner, its own owner and root" {
  theirs = entry_of(2000, 0o666)
  expect may_remove(me, entry_of(0, 0o1777), theirs) == :denied(:sticky)
  expect may_remove(me, entry_of(0, 0o1777), entry_of(1000, 0o400)) == :allowed
  expect may_remove(me, entry_of(1000, 0o1777), theirs) == :allowed
  expect may_remove(User { id: 0, acts_as_any_owner: true }, entry_of(1, 0o1777), theirs)
    == :allowed
}

test "an immutable entry stays, and so does what's in an immutable folder" {
  plain = entry_of(1000, 0o755)
  frozen = Entry { ..plain, is_immutable: true }
  expect may_remove(me, plain, frozen) == :denied(:immutable)
  expect may_remove(me, frozen, plain) == :denied(:parent_immutable)
}

test "a missing fact leaves the ruling open, unless another settles it" {
  unexamined = Entry { name: "x", kind: :unknown }
  expect may_remove(me, entry_of(1000, 0o755), unexamined) == :unknown
  expect may_remove(me, entry_of(1000, 0o755, :maybe), entry_of(1000, 0o644)) == :unknown
  expect may_remove(me, entry_of(1000, 0o555, :no), unexamined) == :denied(:parent_read_only)
}

test "mounts matter whatever the modes say" {
  plain = entry_of(1000, 0o755)
  expect may_remove(me, plain, Entry { ..plain, is_mount_point: true }) == :denied(:mount_point)
  expect may_remove(me, Entry { ..plain, disk: :read_only }, plain) == :denied(:read_only_disk)
  expect may_remove(me, Entry { ..plain, disk: :virtual }, plain) == :unknown
}

test "write and search permission have to come together" {
  plain = entry_of(2000, 0o775)
  (is_split, ruling) = each((Chance.yes, Ruling.denied(:parent_split)), (:maybe, :unknown))
  parent = Entry { ..plain, access: Access { ..plain.access, is_split } }
  expect may_remove(me, parent, plain) == ruling
}
