// The questions that the survey asks the operating system. Each permission is asked of the kernel,
// so that groups, ACLs and capabilities count as they will for the removal. But it's asked for one
// right at a time, so access.stet has to work out whether two of them come together.
import file_details
import io
import system { Disk, Fs }
import unix { FileInfo, Metadata }
import ./access { AclReading, is_split }
import ./acl
import ./chance { Chance }
import ./permission { User }
import ./tree { Access, Contents, Entry, Kind, Stat }

// Linux takes no path of this many bytes or more.
pub const path_max = 4096

// The only path to a working folder that is closed, and is below another that's closed.
pub const working_folder_link = "/proc/self/cwd"

const not_permitted = 1   // EPERM
const name_too_long = 36  // ENAMETOOLONG

// Where an entry is. The open folder that holds it is used where it can be, since that works at any
// depth and follows no link.
pub data Place { name: Str, path: Str, parent: read io.Folder? = none }

fn Place.at(self) -> system.At {
  folder = @parent else return :path(to_path(@path))
  folder.handle.entry(system.raw_name_bytes(@name))
}

pub type Finding = found(Entry) | missing | too_long | unknown

// The kernel goes on giving the old path of a working folder that a mount has covered.
pub fn working_folder() -> Text? {
  :ok(path) = Disk.real_path(".") else return none
  leads_elsewhere = match FileInfo.stat(:path(to_path(path)), true) {
    :ok(there) => follow(".") is :leads_to(here) and not here.is_same_file(stat_of(there))
    :failed(e) => e is :missing | :not_folder
  }

  if leads_elsewhere { none } else { path }
}

pub fn examine(user: User, place: Place, follows_link: Bool = false) -> Finding {
  claim if result is :found(entry) { entry.contents == :not_entered }

  match FileInfo.stat(place.at(), follows_link) {
    :ok(metadata) => :found(describe(user, place, metadata))
    :failed(:missing) => :missing
    :failed(e) => {
      is_too_long = FileInfo.take_cause(e)?.number == name_too_long and fits_path_max(place.path)
      if is_too_long { :too_long } else { :unknown }
    }
  }
}

pub fn fits_path_max(path: Str) -> Bool { system.raw_name_bytes(path).size < path_max }

fn describe(user: User, place: Place, metadata: Metadata) -> Entry {
  stat = stat_of(metadata)
  var entry = Entry { name: place.name, kind: kind_of(metadata.kind), stat }
  if entry.kind is :link { entry.link_text = read_link(place) }
  if entry.kind is not :file | :folder { return entry }

  path = to_path(place.path)
  write = ask(path, :write)
  entry.access.write = write.chance
  entry.is_immutable = write is :immutable
  if write is :read_only_disk { entry.disk = :read_only }
  if entry.kind is :folder {
    (list, search) = (ask(path, :read).chance, ask(path, :execute).chance)
    entry.access = Access {
      list,
      write: write.chance,
      search,
      is_split: is_split(user, stat, write.chance, search, () => read_acl(path, stat, list)),
    }
  }

  entry
}

fn read_acl(path: Path, examined: Stat, may_list: Chance) -> AclReading {
  // Stet opens an unreadable folder just if the kernel grants write and search in one request, as
  // test/shared.sh checks.
  folder = io.Folder.open_to_read(path) catch e {
    is_refused = may_list is :no and e.reason is :denied
    return if is_refused { :unreadable(grants_both: false) } else { :failed }
  }

  opened = file_details.metadata_of(folder) catch _ { return :failed }
  if not stat_of(opened).is_same_file(examined) { return :failed }
  if may_list is :no { return :unreadable(grants_both: true) }

  match FileInfo.get_attribute(folder.handle, acl.attribute) {
    :ok(bytes) => if acl.parse(bytes) is some(found) { :found(found) } else { :failed }
    :failed(:missing | :unsupported) => :absent
    :failed(_) => :failed
  }
}

table kind_of(kind: system.FileKind) -> Kind {
  :file    => :file
  :folder  => :folder
  :link    => :link
  :pipe or :socket or :char_device or :block_device => :special
  :unknown => :unknown
}

fn stat_of(metadata: Metadata) -> Stat {
  Stat {
    mode: u16(metadata.mode),
    owner: metadata.user,
    group: metadata.group,
    device: metadata.device,
    inode: metadata.inode,
    links: metadata.links,
    bytes: metadata.size,
    blocks: metadata.blocks,
  }
}

table Answer     | chance: Chance {
  granted        | :yes
  denied         | :no
  immutable      | :no
  read_only_disk | :no
  unanswered     | :maybe
}

fn ask(path: Path, access: unix.Access) -> Answer {
  match FileInfo.check_access(path, access) {
    :done => :granted
    // Modes deny with EACCES. EPERM is the only sign of `chattr +i` that needs no ioctl.
    :failed(:denied) => if FileInfo.take_cause(:denied)?.number == not_permitted {
      :immutable
    } else {
      :denied
    }
    :failed(:read_only) => :read_only_disk
    :failed(_) | :unsupported => :unanswered
  }
}

fn read_link(place: Place) -> Text? {
  bytes = if place.parent is some(folder) {
    file_details.link_target_in(folder, place.name) catch _ { return none }
  } else {
    file_details.link_target(to_path(place.path)) catch _ { return none }
  }

  system.decode_file_name(bytes)
}

pub type Destination = leads_to(Stat) | forbidden | unknown

// Asks where the kernel itself takes a link.
pub fn follow(path: Str) -> Destination {
  match FileInfo.stat(:path(to_path(path)), true) {
    :ok(metadata) => :leads_to(stat_of(metadata))
    :failed(:denied) => :forbidden
    :failed(_) => :unknown
  }
}

// A folder may be listed although it can't be opened, or opened although it can't be listed.
pub data Listing { contents: Contents, names: List<Text> = [], folder: io.Folder? = none }

// Gives nothing for a folder that turns out to have been replaced since it was examined.
pub fn read_folder(place: Place, examined: Stat) -> Listing {
  claim result.contents is :listed | :unreadable | :list_failed

  // Listing it through its own handle would also need the right to enter it.
  listing = match take Fs.list(place.at()) {
    :ok(names) => Listing { contents: :listed, names }
    :failed(:denied) => Listing { contents: :unreadable }
    else => Listing { contents: :list_failed }
  }

  (folder, opened) = open_folder(place) catch _ { return listing }
  if not opened.is_same_file(examined) { return Listing { contents: :list_failed } }
  Listing { ..listing, folder }
}

fn open_folder(place: Place) -> (io.Folder, Stat) {
  folder = if place.parent is some(parent) {
    parent.subfolder(place.name)
  } else {
    io.Folder.open_to_read(to_path(place.path))
  }

  stat = stat_of(file_details.metadata_of(folder))
  (folder, stat)
}

pub fn names_in(folder: Str) -> List<Text>? {
  :ok(names) = Fs.list(:path(to_path(folder))) else return none
  names
}

// Whether the kernel lists the folder, and yet refuses to look up a name in it.
pub fn Listing.is_closed(self) -> Bool {
  @folder is some(folder)
    and @names.first() is some(name)
    and FileInfo.stat(folder.handle.entry(system.raw_name_bytes(name)), false) is :failed(:denied)
}

// A target may name any place, and its links may lead to any other.
fn to_path(path: Str) -> Path { system.any_path(path) }
