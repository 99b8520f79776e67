// Copies as much of the file system into a Tree as the targets call for.
import io
import ./access { access_by_mode }
import ./machine { Machine }
import ./permission { User }
import ./probe { Listing, Place }
import ./same_name { NameIndex }
import ./tree { Access, DiskKind, Entry, FileId, Id, Tree, root }

pub type Scanner {
  pub readonly tree: Tree,
  pub readonly working_folder: Id = root,
  machine: Machine,
  pub readonly stays_on_disk: Bool,
  explored: Map<FileId, Id> = Map(),  // the first place of each folder that has been read
  // These two hold the entries that were looked up by name. What a listing found is added to
  // `names` only once a name is looked up in its folder, since most folders never need that.
  paths: Map<Id, Text> = Map(),       // a path with no link in it, by which this user can reach it
  names: NameIndex = NameIndex.new(),
}

// Whether it has only looked up names so far.
pub spec fn Scanner.is_fresh(self) -> Bool {
  every entry in @tree.entries { entry.contents == :not_entered }
}

// Whether all that was known before still is.
pub spec fn Scanner.extends(self, before: Scanner) -> Bool {
  @stays_on_disk == before.stays_on_disk
    and @tree.entries.size >= before.tree.entries.size
    and every id, was in before.tree.entries {
      entry = @tree.entries[id]
      @tree.parents[id] == before.tree.parents[id]
        and entry.kind == was.kind
        and entry.stat == was.stat
        and (entry.is_seen or not was.is_seen)
        and (entry.contents == was.contents or was.contents == :not_entered)
    }
}

// Whether it has left no more undone than before.
pub spec fn Scanner.keeps_up(self, before: Scanner) -> Bool { @keeps_up_outside(before, none) }

spec fn Scanner.keeps_up_outside(self, before: Scanner, folder: Id?) -> Bool {
  @extends(before) and every id in 0..@tree.entries.size {
    not @tree.is_pending(id, @stays_on_disk)
      or before.tree.is_pending(id, @stays_on_disk)
      or @tree.parents[id] == folder
  }
}

pub type Lookup = found(Id) | missing | too_long | unknown

// Starts with the folders from the root down to the working folder.
pub fn Scanner.new(machine: Machine, stays_on_disk: Bool) -> Scanner {
  claim result.is_fresh() and result.stays_on_disk == stays_on_disk

  names = machine.working_path.split('/').filter(name => not name.is_empty())
  var top = Entry { ..folder_above(machine.user, "", ["/"]).0, is_mount_point: true }
  if machine.mounts?.at("/") is some(disk) { top.disk = disk }

  var scanner = Scanner { tree: Tree.new(top), machine, stays_on_disk }
  scanner.paths[root] = "/"

  for index, name in names {
    absolute = "/{names[..index + 1].join("/")}"
    relative = ".{"/..".repeat(names.size - 1 - index)}"
    var paths = [absolute, relative].sorted_by(each => each.size)
    if relative == "." { paths.push(probe.working_folder_link) }
    (entry, path) = folder_above(machine.user, name, paths)
    scanner.working_folder = scanner.remember(scanner.working_folder, entry, path)
  }

  scanner
}

// Carries on from the tree of a finished survey, and goes into any disk.
pub fn Scanner.resume(machine: Machine, take tree: Tree) -> Scanner {
  var scanner = Scanner.new(machine, stays_on_disk: false)
  scanner.tree = tree
  for id in 1..scanner.tree.entries.size {
    if scanner.tree.entries[scanner.tree.parents[id]].contents is not :listed {
      scanner.names.add(scanner.tree, id)
    }
  }

  scanner
}

// A closed folder on the way may leave only one of the paths open, or none.
fn folder_above(user: User, name: Str, paths: [Text]) -> (Entry, Text) {
  claim result.0.contents == :not_entered

  for path in paths {
    if probe.examine(user, Place { name, path }, follows_link: true) is :found(entry) {
      return (entry, path)
    }
  }

  (Entry { name, kind: :folder }, paths[0])
}

// Finds one name, which isn't `.` or `..`, in a folder.
pub fn Scanner.look_up(edit self, folder: Id, name: Str) -> Lookup {
  claim if (old self).is_fresh() { @is_fresh() }

  if @tree.entries[folder].contents is :listed { @names.add_contents(@tree, folder) }
  if @names.get(folder, name) is some(id) { return :found(id) }

  folder_path = @path_of(folder)
  path = join(folder_path, name)
  match probe.examine(@machine.user, Place { name, path }) {
    :found(entry) => :found(
      @names.find_same(@tree, folder, folder_path, entry) else @remember(folder, entry, path)
    )
    :missing => :missing
    :too_long => :too_long
    :unknown => :unknown
  }
}

pub fn Scanner.path_of(self, id: Id) -> Text {
  var top = id
  while not @paths.has(top) { top = @tree.parents[top] }

  if @tree.path_below(top, id) is some(names) { join(@paths[top], names) } else { @paths[top] }
}

fn Scanner.remember(edit self, folder: Id, entry: Entry, path: Str) -> Id {
  id = @add(folder, entry)
  @paths[id] = path
  @names.add(@tree, id)
  id
}

// Adds an entry to the tree, with what follows from its place among the mounts.
fn Scanner.add(edit self, folder: Id, take entry: Entry) -> Id {
  mounted = @mounted_at(folder, entry)
  entry.is_mount_point = mounted is not none
  if entry.disk is :writable { entry.disk = mounted else @tree.entries[folder].disk }
  @tree.add(folder, entry)
}

fn Scanner.mounted_at(self, folder: Id, entry: Entry) -> DiskKind? {
  mounts = @machine.mounts else {
    return if entry.is_folder_on_other_disk(@tree.entries[folder]) { entry.disk } else { none }
  }

  // The path is spelled out only as far up as it matches a mount's, so depth costs nothing.
  var above = folder, ending = copy entry.name
  while mounts.has_ending(ending) {
    if above == root { return mounts.at("/{ending}") }
    ending = "{@tree.entries[above].name}/{ending}"
    above = @tree.parents[above]
  }

  none
}

// Counts an entry as seen, without looking inside it.
pub fn Scanner.note(edit self, id: Id) { @tree.mark_seen(id) }

// Reads all that's below an entry. What's looked up there later isn't counted as seen.
pub fn Scanner.explore(edit self, id: Id) {
  claim @keeps_up(old self) and id < @tree.entries.size and @tree.entries[id].is_explored()

  (name, path) = (copy @tree.entries[id].name, @path_of(id))
  @explore_at(id, Place { name, path })
}

// The same, but it also reads a second mount of a folder, whose links may lead elsewhere from
// there.
pub fn Scanner.explore_again(edit self, id: Id) {
  @explore(id)
  entry = @tree.entries[id]
  (:same_as(first), some(stat)) = (entry.contents, entry.stat) else return
  if @tree.is_below(first, id) { return }  // A faulty disk could go round and round.

  @explored[stat.file_id()] = id
  @tree.set_contents(id, :not_entered)
  @explore(id)
}

fn Scanner.explore_at(edit self, id: Id, place: Place) {
  claim @keeps_up(old self) and id < @tree.entries.size and @tree.entries[id].is_explored()

  @tree.mark_seen(id)
  entry = @tree.entries[id]
  if entry.kind is not :folder or entry.contents is not :not_entered { return }

  if entry.stat is some(stat) {
    first = copy @explored.get_or_insert(stat.file_id(), id)
    if first != id { return @tree.set_contents(id, :same_as(first)) }
  }

  listing = match entry.stat {
    some(stat) => probe.read_folder(place, stat)
    none => Listing { contents: :unreadable }
  }

  @tree.set_contents(id, listing.contents)
  @add_listed(id, place.path, listing.folder, listing.names)

  // The path may have been too long to ask the kernel about.
  if entry.access.search is :maybe and listing.is_closed() {
    @tree.set_access(id, Access { ..entry.access, list: :yes, search: :no })
  }

  spec listed = self
  for index, child in copy @tree.children[id] {
    invariant @keeps_up(listed)
    invariant every done in listed.tree.children[id][..index] {
      not @tree.is_pending(done, @stays_on_disk)
    }

    name = copy @tree.entries[child].name

    if @stays_on_disk and @tree.is_folder_on_other_disk(child) {
      @note(child)
    } else if entry.access.search is not :yes and @paths.has(child) {
      // The working folder can be open to its user although a folder above it is closed.
      @explore(child)
    } else {
      @explore_at(child, Place { name, path: join(place.path, name), parent: listing.folder })
    }
  }
}

fn Scanner.add_listed(edit self, id: Id, path: Str, folder: read io.Folder?, names: [Text]) {
  claim @keeps_up_outside(old self, id)

  // A listed name can be in the tree already only if some were looked up here, by this path.
  lookup_path = if @tree.children[id].is_empty() { none } else { @path_of(id) }
  for name in names.sorted() {
    place = Place { name, path: join(path, name), parent: folder }
    var entry = match take probe.examine(@machine.user, place) {
      :found(found) => found
      :missing => continue  // It went after the listing.
      :too_long | :unknown => Entry { name, kind: :unknown }
    }

    if not probe.fits_path_max(place.path) and entry.stat is some(stat) {
      entry.access = access_by_mode(@machine.user, stat)
    }

    is_known =
      lookup_path is some(known_path) and @names.find_same(@tree, id, known_path, entry) is not none
    if not is_known { _ = @add(id, entry) }
  }
}

fn join(folder: Str, name: Str) -> Text {
  if folder == "/" { "/{name}" } else { "{folder}/{name}" }
}
