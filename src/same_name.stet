// When two spellings are one name. On a disk that ignores case, such as exFAT, `a.jpg` and `A.JPG`
// are one entry. Elsewhere they can be two hard links to one file. The survey doesn't know which
// kind a disk is, so only the folder's listing can tell those apart.
import unicode
import ./probe
import ./tree { Entry, Id, Tree }

// Spellings that may be one name have the same key.
pub fn key_of(name: Str) -> Text { unicode.lower(name) }

// Whether two entries of one folder name one file, and differ at most in case.
pub fn are_alike(one: Entry, other: Entry) -> Bool {
  one.stat is some(stat)
    and other.stat?.is_same_file(stat) == true
    and key_of(one.name) == key_of(other.name)
}

// Whether an entry that's alike to another in its folder may yet be that same name. A NameIndex has
// settled every other case.
pub fn is_unsettled(tree: Tree, id: Id) -> Bool {
  tree.entries[id].stat is some(stat)
    and stat.links > 1
    and tree.entries[tree.parents[id]].access.list is not :yes
}

// Takes some entries of one folder, which may be known only as they were typed. Returns their names
// as the folder lists them, where that can be told.
pub fn as_listed(tree: Tree, folder_path: Str, ids: [Id]) -> List<(Id, Text)> {
  listed = probe.names_in(folder_path) else return []
  by_key = listed.group_by(name => key_of(name))

  var names = List<(Id, Text)>()
  for id in ids {
    if by_key.get(key_of(tree.entries[id].name)) is some([only]) { names.push((id, only)) }
  }

  names
}

// Finds a tree's entries by folder and name, so that no name is put in the tree twice.
pub type NameIndex {
  by_name: Map<(Id, Text), Id> = Map(),
  by_key: Map<(Id, Text), Id> = Map(),
  whole_folders: Set<Id> = Set(),        // those that `add_contents` has added
  listings: Map<Id, Set<Text>> = Map(),  // the names in each folder where two were alike
}

pub fn NameIndex.new() -> NameIndex { NameIndex {} }

pub fn NameIndex.add(edit self, tree: Tree, id: Id) {
  (folder, name) = (tree.parents[id], tree.entries[id].name)
  @by_name[(folder, name)] = id
  @by_key[(folder, key_of(name))] = id
}

// Adds all that's in a folder, unless that has been done.
pub fn NameIndex.add_contents(edit self, tree: Tree, folder: Id) {
  if not @whole_folders.add(folder) { return }
  for child in tree.children[folder] { @add(tree, child) }
}

// Returns the entry that has exactly this spelling.
pub fn NameIndex.get(self, folder: Id, name: Str) -> Id? { @by_name.get((folder, Text(name))) }

// Returns the entry that's the same name as a newly examined one, by any spelling. Two that are
// alike are taken for hard links if the folder can't be listed.
pub fn NameIndex.find_same(
  edit self,
  tree: Tree,
  folder: Id,
  folder_path: Str,
  entry: Entry,
) -> Id? {
  if @get(folder, entry.name) is some(id) { return id }

  id = try @by_key.get((folder, key_of(entry.name)))
  (stat, known) = (try entry.stat, tree.entries[id])
  if not stat.is_same_file(try known.stat) { return none }
  if entry.kind is :folder or stat.links == 1 { return id }

  if not @listings.has(folder) { @listings[folder] = Set.of(try probe.names_in(folder_path)) }

  if @listings[folder].has(entry.name) and @listings[folder].has(known.name) { none } else { id }
}
