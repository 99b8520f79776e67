// The part of the file system that the survey has looked at, as it is before the removal. Each
// entry is one name in one folder, so a file with two hard links has two entries.
import ./chance { Chance }

pub type Id = Size
pub const root: Id = 0

pub type Kind = file | folder | link | special | unknown

// What the system says of the file that an entry names.
pub data Stat {
  mode: u16,
  owner: Int,
  group: Int,
  device: Int,
  inode: Int,
  links: Int = 1,
  bytes: Int = 0,
  blocks: Int = 0,  // of 512 bytes
}

// Which file or folder an entry names. Hard links share one, and so do two mounts of a folder.
// Whether two such entries are also one name is for same_name.stet and twins.stet to say.
pub data FileId { device: Int, inode: Int }

pub fn Stat.file_id(self) -> FileId { FileId { device: @device, inode: @inode } }

// The same for claims, which don't rely on the code's own answer.
pub spec fn file_of(stat: Stat) -> FileId { FileId { device: stat.device, inode: stat.inode } }

pub fn Stat.is_same_file(self, other: Stat) -> Bool { @file_id() == other.file_id() }

pub fn Stat.is_sticky(self) -> Bool { (@mode & 0o1000) != 0 }

// What this user may do with an entry.
pub data Access {
  list: Chance = :maybe,
  write: Chance = :maybe,
  search: Chance = :maybe,
  // To remove a name, Linux wants `write` and `search` from one source. This says whether the user
  // gets into the folder only by another, such as a second group's line in an ACL. It's decided
  // in access.stet.
  is_split: Chance = :maybe,
}

// Some of the permissions on a folder.
pub data Rights { list: Bool = false, write: Bool = false, search: Bool = false }

// How much is known of what a folder holds. Unless it's `listed`, there may be more than the tree
// shows. A bind mount can show one folder in two places, and the second is the `same_as` the first.
pub type Contents =
  | not_entered
  | listed
  | unreadable   // the user may not list it
  | list_failed  // for another reason, which may not hold for the tool
  | same_as(Id)

pub type DiskKind = writable | read_only | virtual

pub data Entry {
  name: Text,
  kind: Kind,
  stat: Stat? = none,  // none if the entry couldn't be examined
  access: Access = Access {},
  is_immutable: Bool = false,
  is_mount_point: Bool = false,
  disk: DiskKind = :writable,
  link_text: Text? = none,
  contents: Contents = :not_entered,
  is_seen: Bool = false,  // false for an entry that's only on the way to a target
}

pub fn Entry.is_folder_on_other_disk(self, parent: Entry) -> Bool {
  @kind is :folder
    and @stat is some(own)
    and parent.stat is some(above)
    and own.device != above.device
}

// Whether the survey has seen an entry, and gone on to look inside it if it's a folder.
pub spec fn Entry.is_explored(self) -> Bool {
  @is_seen and (@kind != :folder or @contents != :not_entered)
}

// The three lists are indexed by Id. The root is its own parent, as it is for `..`.
pub type Tree {
  pub readonly entries: List<Entry>,
  pub readonly parents: List<Id>,
  pub readonly children: List<List<Id>>,
}
  claim 0 < @entries.size == @parents.size and @parents.size == @children.size
  claim @parents[root] == root
  claim every id in 1..@parents.size { @parents[id] < id and @children[@parents[id]].has(id) }
  claim every id, inside in @children {
    every child in inside { id < child < @parents.size and @parents[child] == id }
  }

pub fn Tree.new(take top: Entry) -> Tree {
  Tree { entries: [top], parents: [root], children: [[]] }
}

pub fn Tree.add(edit self, parent: Id, take entry: Entry) -> Id {
  require parent < @entries.size

  id = @entries.size
  @entries.push(entry)
  @parents.push(parent)
  @children.push([])
  @children[parent].push(id)
  id
}

pub fn Tree.mark_seen(edit self, id: Id) { @entries[id].is_seen = true }

pub fn Tree.set_contents(edit self, id: Id, contents: Contents) { @entries[id].contents = contents }

pub fn Tree.set_access(edit self, id: Id, access: Access) { @entries[id].access = access }

pub fn Tree.grant(edit self, id: Id, rights: Rights) {
  edit access = @entries[id].access
  if rights.list { access.list = :yes }
  if rights.write { access.write = :yes }
  if rights.search { access = Access { ..access, search: :yes, is_split: :no } }
}

// Whether `rm --one-file-system` would keep out of this entry.
pub fn Tree.is_folder_on_other_disk(self, id: Id) -> Bool {
  @entries[id].is_folder_on_other_disk(@entries[@parents[id]])
}

// Whether the survey has gone into an entry's folder, and not yet dealt with the entry.
pub spec fn Tree.is_pending(self, id: Int, stays_on_disk: Bool) -> Bool {
  0 < id < @entries.size
    and @entries[@parents[id]].contents is :listed | :unreadable | :list_failed
    and not @entries[id].is_explored()
    and not (@entries[id].is_seen and stays_on_disk and @is_folder_on_other_disk(id))
}

pub spec fn Tree.is_within(self, top: Int, id: Int) -> Bool {
  decreases id

  id == top or (0 <= top < id < @parents.size and @is_within(top, @parents[id]))
}

pub fn Tree.is_below(self, top: Id, id: Id) -> Bool {
  claim result == (id != top and @is_within(top, id))

  var at = id
  while at > top { at = @parents[at] }

  at == top and id != top
}

// For each entry, returns a marked one that is that entry or is below it.
pub fn Tree.find_within(self, is_marked: [Bool]) -> List<Id?> {
  claim result.size == @entries.size
  claim every top, each in result { @is_found_within(is_marked, top, each) }

  var found = List<Id?>.filled(@entries.size, none)
  for id in reverse 0..@entries.size {
    invariant every top, each in found {
      if each is some(marked) { is_marked.get(marked) == true and @is_within(top, marked) }
    }

    invariant every done in id..@entries.size {
      (found[done] is not none or is_marked.get(done) != true)
        and (found[done] is none or found[@parents[done]] is not none)
    }

    if is_marked[id] { found[id] = id }
    marked = found[id] else continue
    proof within_parent(self, id, marked)
    found[@parents[id]] = marked
  }

  prove every top, each in found {
    every id in 0..@entries.size {
      if @is_within(top, id) and found[id] is not none { each is not none }
    }
  } by {
    passes_up(self, found, top, id)
  }

  found
}

pub spec fn Tree.is_found_within(self, is_marked: [Bool], top: Int, found: Id?) -> Bool {
  if found is some(id) { return is_marked.get(id) == true and @is_within(top, id) }
  every id in 0..@entries.size { not @is_within(top, id) or is_marked.get(id) != true }
}

proof fn within_parent(tree: Tree, top: Int, id: Int) {
  require 0 <= top < tree.entries.size and tree.is_within(top, id)
  decreases id
  claim tree.is_within(tree.parents[top], id)

  if id != top { within_parent(tree, top, tree.parents[id]) }
}

proof fn passes_up(tree: Tree, found: [Id?], top: Int, id: Int) {
  require found.size == tree.entries.size and 0 <= top < found.size and 0 <= id < found.size
  require every at, each in found { each is none or found[tree.parents[at]] is not none }
  decreases id
  claim if tree.is_within(top, id) and found[id] is not none { found[top] is not none }

  if top < id { passes_up(tree, found, top, tree.parents[id]) }
}

pub fn Tree.absolute_path(self, id: Id) -> Text { "/{@path_below(root, id) else ""}" }

// Returns the names that lead from `top` down to `id`, or none unless `id` is below `top`.
pub fn Tree.path_below(self, top: Id, id: Id) -> Text? {
  var names = List<Str>(), at = id
  while at > top {
    names.push(@entries[at].name)
    at = @parents[at]
  }

  if at != top or names.is_empty() { return none }
  names.reverse()
  names.join("/")
}

test "paths are spelled from the root, or from a folder above" {
  var tree = Tree.new(Entry { name: "", kind: :folder })
  home = tree.add(root, Entry { name: "home", kind: :folder })
  other = tree.add(root, Entry { name: "other", kind: :folder })
  file = tree.add(home, Entry { name: "a.png", kind: :file })

  expect tree.absolute_path(root) == "/"
  expect tree.absolute_path(file) == "/home/a.png"
  expect tree.path_below(home, file) == "a.png"
  expect tree.path_below(home, home) is none
  expect tree.path_below(other, file) is none
}
