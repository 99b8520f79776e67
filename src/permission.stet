// Whether the kernel lets a user take one name out of one folder.
import ./chance { Chance }
import ./tree { Access, Entry, Stat }

pub data User {
  id: Int,
  groups: List<Int> = [],
  enters_any_folder: Bool = false,  // CAP_DAC_READ_SEARCH, which also lists any
  ignores_modes: Bool = false,      // CAP_DAC_OVERRIDE, which root normally has
  acts_as_any_owner: Bool = false,  // CAP_FOWNER, likewise: for chmod, and in a sticky folder
}

pub type Denial =
  | parent_closed
  | read_only_disk
  | parent_immutable
  | parent_read_only
  | parent_split
  | sticky
  | immutable
  | mount_point

pub type Ruling = allowed | denied(Denial) | unknown

pub table chance_of(ruling: Ruling) -> Chance {
  :allowed   => :yes
  :denied(_) => :no
  :unknown   => :maybe
}

// Judges the name alone. Whether a folder is empty is for the ledger to say.
pub fn may_remove(user: User, parent: Entry, entry: Entry) -> Ruling {
  // Nothing is called removable in a folder that the user can't enter and write to at once.
  claim if result is :allowed {
    parent.access.search == :yes and parent.access.write == :yes and parent.access.is_split == :no
  }

  // In a sticky folder, someone else's entry is safe from all but the folder's owner and root.
  claim if parent.stat is some(folder) and entry.stat is some(file) and result is :allowed {
    (folder.mode & 0o1000) == 0
      or user.acts_as_any_owner
      or user.id == folder.owner
      or user.id == file.owner
  }

  // Whatever the modes say, a mount, a read-only disk or `chattr +i` keeps the name.
  claim if entry.is_mount_point or parent.disk == :read_only { result is :denied(_) }
  claim if entry.is_immutable or parent.is_immutable { result is :denied(_) }

  if parent.access.search is :no { return :denied(:parent_closed) }
  if parent.disk is :read_only { return :denied(:read_only_disk) }
  if entry.is_mount_point { return :denied(:mount_point) }
  if parent.is_immutable { return :denied(:parent_immutable) }
  if parent.access.write is :no { return :denied(:parent_read_only) }
  if parent.access.is_split is :yes { return :denied(:parent_split) }
  if entry.is_immutable { return :denied(:immutable) }

  folder = parent.stat else return :unknown
  file = entry.stat else return :unknown
  if is_kept_by_sticky_bit(user, folder, file) { return :denied(:sticky) }
  if parent.disk is :virtual or parent.access.is_split is :maybe { return :unknown }
  if parent.access.search is :yes and parent.access.write is :yes { :allowed } else { :unknown }
}

fn is_kept_by_sticky_bit(user: User, folder: Stat, file: Stat) -> Bool {
  folder.is_sticky()
    and not user.acts_as_any_owner
    and user.id != folder.owner
    and user.id != file.owner
}

// An entry's own mode and permissions make no difference, so a read-only file is judged as any is.
pub proof fn own_mode_is_ignored(
  user: User,
  parent: Entry,
  entry: Entry,
  mode: u16,
  access: Access,
) {
  claim if entry.stat is some(stat) {
    may_remove(user, parent, Entry { ..entry, stat: Stat { ..stat, mode }, access })
      == may_remove(user, parent, entry)
  }
}

// Anything in an ordinary writable folder may go, whoever owns it. A sticky bit keeps nothing from
// the entry's owner, the folder's owner or root.
pub proof fn writable_parent_is_enough(user: User, parent: Entry, entry: Entry) {
  require parent.access.search == :yes, parent.access.write == :yes, parent.access.is_split == :no
  require parent.stat is some(folder)
    and entry.stat is some(file)
    and ((folder.mode & 0o1000) == 0
      or user.acts_as_any_owner
      or [folder.owner, file.owner].has(user.id))
  require not parent.is_immutable, not entry.is_immutable
  require parent.disk == :writable, not entry.is_mount_point
  claim may_remove(user, parent, entry) == :allowed
}
