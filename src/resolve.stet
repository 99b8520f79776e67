// Follows typed paths a name at a time, as the kernel does, and keeps each step.
import ./habits { Habits }
import ./machine { Machine }
import ./probe
import ./scanner { Scanner }
import ./survey { Aim, DeadEnd, End, Step, Survey, Target, Way }
import ./tree { Id, root }

const max_links = 40  // Linux follows no more than this for one path.

pub fn take_survey(machine: Machine, habits: Habits, paths: [Text]) -> Survey {
  claim result.is_complete()

  var scanner = Scanner.new(machine, habits.stays_on_disk), targets = List<Target>()
  for typed in paths {
    invariant scanner.is_fresh() and scanner.stays_on_disk == habits.stays_on_disk

    targets.push(resolve(edit scanner, habits, typed))
  }

  for index, target in targets {
    invariant every done in targets[..index] { done.aim.is_seen_in(scanner.tree) }

    look_at(edit scanner, target.aim)
  }

  Survey {
    tree: scanner.tree,
    working_folder: scanner.working_folder,
    user: machine.user,
    habits,
    targets,
  }
}

fn look_at(edit scanner: Scanner, aim: Aim) {
  claim scanner.keeps_up(old scanner) and aim.is_seen_in(scanner.tree)

  match aim {
    :remove(id) | :empty(id) => scanner.explore(id)
    :empty_behind(link, _, end) => {
      scanner.note(link)
      if end is :folder(folder) { scanner.explore(folder) }
    }
    :refuse(id, _) => scanner.note(id)
    :stuck(_) => {}
  }
}

fn resolve(edit scanner: Scanner, habits: Habits, typed: Str) -> Target {
  claim if (old scanner).is_fresh() { scanner.is_fresh() }

  var walk = Walk {}
  id = walk.find(edit scanner, scanner.working_folder, as_passed_on(habits, typed)) catch dead_end {
    return Target { typed, way: walk.way, aim: :stuck(dead_end) }
  }

  way = replace(edit walk.way, [])
  Target { typed, way, aim: aim_at(edit scanner, edit walk, habits, id, typed) }
}

// Returns the path that the tool gives the kernel, which has at most one slash at its end.
fn as_passed_on(habits: Habits, typed: Str) -> Str {
  var path = typed
  while path.ends_with("//") { path = path.trim_suffix("/") }
  if habits.trailing_slash is :strip and path != "/" { path.trim_suffix("/") } else { path }
}

fn aim_at(edit scanner: Scanner, edit walk: Walk, habits: Habits, id: Id, typed: Str) -> Aim {
  last_name = typed.split('/').filter(name => not name.is_empty()).last()
  ends_in_dots = last_name == "." or last_name == ".."
  if ends_in_dots and habits.dots is :refuse { return :refuse(id, :dots) }
  if habits.protects_root and is_root(scanner, id) { return :refuse(id, :root) }
  if ends_in_dots { return :empty(id) }
  if not typed.ends_with("/") or habits.trailing_slash is :strip { return :remove(id) }

  match scanner.tree.entries[id].kind {
    :folder | :unknown => :remove(id)
    :file | :special => :refuse(id, :slash_after_file)
    :link if habits.trailing_slash is :refuse => :refuse(id, :slash_after_link)
    :link => {
      end = walk.follow_last(edit scanner, id)
      if habits.protects_root and end is :folder(folder) and is_root(scanner, folder) {
        return :refuse(id, :root)
      }

      :empty_behind(id, walk.way, end)
    }
  }
}

// The root may be mounted in another place too.
fn is_root(scanner: Scanner, id: Id) -> Bool {
  entries = scanner.tree.entries
  id == root
    or (entries[id].stat is some(a) and entries[root].stat is some(b) and a.is_same_file(b))
}

pub type Unreached = closed | dead_end(DeadEnd)

// Returns the entry that a path names for the kernel, whatever the tool's habits. So `link` is the
// link, and `link/` is the folder behind it.
pub fn locate(edit scanner: Scanner, path: Str) -> Id fails Unreached {
  var walk = Walk {}
  id = walk.locate(edit scanner, path) catch dead_end {
    fail if walk.is_closed(scanner) { Unreached.closed } else { Unreached.dead_end(dead_end) }
  }

  // The scanner knows the folders above the working folder, even those that are out of reach.
  if walk.is_closed(scanner) { fail Unreached.closed }
  id
}

// Where a link leads today. It needs each of `steps`, which are in order and finish with `end`.
pub type Lead = to(end: Id, steps: List<Id>) | nowhere | forbidden | unknown

pub fn follow_link(edit scanner: Scanner, link: Id) -> Lead {
  // The kernel has the last word, since it knows of closed folders and of what it won't follow.
  destination = probe.follow(scanner.path_of(link))
  if destination is :forbidden { return :forbidden }

  var walk = Walk {}
  end = walk.arrive(edit scanner, link) catch dead_end {
    return if dead_end is :unknown or destination is :leads_to(_) { :unknown } else { :nowhere }
  }

  :leads_to(actual) = destination else return :unknown
  expected = scanner.tree.entries[end].stat else return :unknown
  if not actual.is_same_file(expected) { return :unknown }

  var steps = walk.way.filter_map(step => step.entry)
  if steps.last() != end { steps.push(end) }
  :to(end, steps)
}

type Walk { way: Way = [], links_followed: Int = 0 }

fn Walk.is_closed(self, scanner: Scanner) -> Bool {
  @way.any(step => scanner.tree.entries[step.folder].access.search is :no)
}

fn Walk.locate(edit self, edit scanner: Scanner, path: Str) -> Id fails DeadEnd {
  id = @find(edit scanner, scanner.working_folder, path)
  if not path.ends_with("/") { return id }
  if scanner.tree.entries[id].kind is not :link { return @enter(edit scanner, id) }

  match @follow_last(edit scanner, id) {
    :folder(folder) => folder
    :stuck(dead_end) => fail dead_end
  }
}

// Returns the entry that a path names. A link at its end isn't followed, even before a slash.
fn Walk.find(edit self, edit scanner: Scanner, start: Id, path: Str) -> Id fails DeadEnd {
  claim if (old scanner).is_fresh() { scanner.is_fresh() }

  if path.is_empty() { fail DeadEnd.missing }
  if not probe.fits_path_max(path) { fail DeadEnd.too_long }

  var at = if path.starts_with("/") { root } else { start }
  for name in path.split('/') {
    if name.is_empty() { continue }
    folder = @enter(edit scanner, at)
    at = @step(edit scanner, folder, name)
  }

  at
}

fn Walk.step(edit self, edit scanner: Scanner, folder: Id, name: Str) -> Id {
  if name == "." or name == ".." {
    @way.push(Step { folder })
    return if name == "." { folder } else { scanner.tree.parents[folder] }
  }

  lookup = scanner.look_up(folder, name)
  @way.push(Step { folder, entry: if lookup is :found(id) { id } else { none } })
  match lookup {
    :found(id) => id
    :missing => fail DeadEnd.missing
    :too_long => fail DeadEnd.too_long
    :unknown => fail DeadEnd.unknown
  }
}

// Returns the folder that an entry is, or leads to.
fn Walk.enter(edit self, edit scanner: Scanner, id: Id) -> Id fails DeadEnd {
  claim if (old scanner).is_fresh() { scanner.is_fresh() }

  match scanner.tree.entries[id].kind {
    :folder => return id
    :file | :special => fail DeadEnd.not_folder
    :unknown => fail DeadEnd.unknown
    :link => {}
  }

  text = @read_link(scanner, id)
  named = @find(edit scanner, scanner.tree.parents[id], text)
  folder = @enter(edit scanner, named)

  // Some links in /proc don't lead where their text says.
  if probe.follow(scanner.path_of(id)) is :leads_to(actual)
      and scanner.tree.entries[folder].stat is some(expected)
      and not actual.is_same_file(expected) {
    fail DeadEnd.unknown
  }

  folder
}

// Returns what an entry is, or leads to, which needn't be a folder.
fn Walk.arrive(edit self, edit scanner: Scanner, id: Id) -> Id fails DeadEnd {
  if scanner.tree.entries[id].kind is not :link { return id }

  text = @read_link(scanner, id)
  named = @find(edit scanner, scanner.tree.parents[id], text)
  if text.ends_with("/") { @enter(edit scanner, named) } else { @arrive(edit scanner, named) }
}

fn Walk.read_link(edit self, scanner: Scanner, link: Id) -> Text {
  @links_followed += 1
  if @links_followed > max_links { fail DeadEnd.link_loop }
  scanner.tree.entries[link].link_text else fail DeadEnd.unknown
}

// With fs.protected_symlinks, the kernel won't follow a stranger's link in a sticky folder if it's
// the last name of a path.
fn Walk.follow_last(edit self, edit scanner: Scanner, link: Id) -> End {
  folder = @enter(edit scanner, link) catch dead_end { return :stuck(dead_end) }
  match probe.follow(scanner.path_of(link)) {
    :leads_to(_) => :folder(folder)
    :forbidden => :stuck(:link_forbidden)
    :unknown => :stuck(:unknown)
  }
}
