// Works out the parts of a user's Access that the kernel can't simply be asked for.
import ./acl { Acl }
import ./chance { Chance }
import ./permission { User }
import ./tree { Access, Stat }

// What came of trying to read a folder's ACL.
pub type AclReading =
  | found(Acl)
  | absent
  // That takes the right to list the folder. Without it, the kernel still shows whether it grants
  // write and search in one request.
  | unreadable(grants_both: Bool)
  | failed

// Decides `Access.is_split`: whether the user's write and search permission on a folder come from
// different sources, so that no name can be removed from it. The answer is :maybe only if there's
// no way to tell. `read_acl` is called only if nothing else settles it.
pub fn is_split(
  user: User,
  folder: Stat,
  write: Chance,
  search: Chance,
  read_acl: fn() -> AclReading,
) -> Chance {
  if user.ignores_modes { return :no }

  // An ACL can't overrule the owner's bits, so only a capability can be a second source.
  if folder.owner == user.id {
    return Chance.of(user.enters_any_folder and (folder.mode & 0o100) == 0)
  }

  // The rest explains two rights that the kernel has granted.
  if write is not :yes or search is not :yes { return :maybe }

  match read_acl() {
    :found(found) => is_split_among(found.grants(user, folder))
    :absent if user.enters_any_folder => is_split_among(acl.grants_by_mode(user, folder))
    :absent => :no  // The mode is the only source.
    :unreadable(grants_both) => Chance.of(not grants_both)
    :failed => :maybe
  }
}

const write_bit: u16 = 2
const write_and_search_bits: u16 = 3

// If none of the grants lets the user write, there are rules here that the survey doesn't know.
fn is_split_among(grants: [u16]) -> Chance {
  if grants.any(bits => (bits & write_and_search_bits) == write_and_search_bits) { return :no }
  if grants.any(bits => (bits & write_bit) != 0) { :yes } else { :maybe }
}

// For an entry whose path is too long to ask the kernel about. An ACL can't overrule the owner's
// bits, but for anyone else the mode isn't the whole story.
pub fn access_by_mode(user: User, stat: Stat) -> Access {
  list: Chance = if user.enters_any_folder { :yes } else { right_by_mode(user, stat, 0o400) }
  write = right_by_mode(user, stat, 0o200)
  search: Chance = if user.enters_any_folder { :yes } else { right_by_mode(user, stat, 0o100) }
  Access { list, write, search, is_split: is_split(user, stat, write, search, () => :failed) }
}

fn right_by_mode(user: User, stat: Stat, owner_bit: u16) -> Chance {
  if user.ignores_modes { return :yes }
  if stat.owner == user.id { Chance.of((stat.mode & owner_bit) != 0) } else { :maybe }
}
