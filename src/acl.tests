import ./access { is_split }
import ./chance { Chance }

const me = User { id: 1000, groups: [100, 200] }

fn folder_of(mode: u16, group: Int = 100) -> Stat {
  Stat { mode, owner: 2000, group, device: 1, inode: 1 }
}

fn split_by(acl: Acl, folder: Stat) -> Chance {
  is_split(me, folder, :yes, :yes, () => :found(acl))
}

// The folder's group, which is one of the user's, has r-x.
fn split_with(rules: [(Whom, u16)], mask: u16 = 0o7) -> Chance {
  usual: List<(Whom, u16)> = [(:owner, 0o7), (:owning_group, 0o5), (:mask, mask), (:others, 0o7)]
  acl = Acl { rules: (usual + rules).map(((whom, bits)) => Rule { whom, bits }) }
  split_by(acl, folder_of(0o707 | (mask << 3)))
}

test "one line for one of the user's groups has to give both rights, within the mask" {
  expect split_with([(:group(each(100, 200)), 0o6)]) == :yes
  expect split_with([(:group(100), 0o6), (:group(200), 0o3)]) == :no
  expect split_with([(:group(200), 0o6), (:group(300), 0o7), (:user(3000), 0o7)]) == :yes
  expect split_with([(:group(200), 0o7)], mask: 0o6) == :yes
}

test "a line for the user outranks those for groups, unless the mask is empty" {
  expect split_with([(:user(1000), 0o6), (:group(200), 0o7)]) == :yes
  expect split_with([(:user(1000), 0o7), (:group(200), 0o6)]) == :no

  masked = Acl { rules: [Rule { whom: :user(1000), bits: 0o7 }, Rule { whom: :mask, bits: 0 }] }
  expect split_by(masked, folder_of(0o707, group: 300)) == :no
}

test "a right to write that no line gives leaves it open" { expect split_with([]) == :maybe }

test "the attribute is read in Linux's format, and no other" {
  bytes: List<u8> = [2, 0, 0, 0, 8, 0, 6, 0, 0x10, 0x27, 0, 0]
  expect parse(bytes) == Acl { rules: [Rule { whom: :group(10_000), bits: 0o6 }] }
  expect parse(bytes[..each(0, 3, 5, 11)]) is none
  expect parse([1, 0, 0, 0]) is none
  expect parse([2, 0, 0, 0, 3, 0, 6, 0, 0, 0, 0, 0]) is none
}
