// Turns the mode changes into commands, where one `chmod -R u+w` may stand for many.
//
// A folder is an *archive* if that one command would make all of the changes at and below it, and
// would meet no error. It's a *safe archive* if the command would also change the mode of no file
// that may stay. Only a safe archive gets the command.
part chmods_proofs

import ./remedy { Change, Outlook }
import ./survey { Survey }
import ./tree { FileId, Id, Rights, Tree, file_of, root }

pub data Chmod { change: Change, is_recursive: Bool }

const write_only = Rights { write: true }

pub fn for_changes(survey: Survey, changes: [Change], outlook: Outlook) -> List<Chmod> {
  require every change in changes { change.folder < survey.tree.entries.size }
  claim result.size <= changes.size

  // A change keeps its line unless a folder above it is a safe archive, and then the line is
  // recursive just if its own folder is one.
  claim every chmod in result {
    changes.has(chmod.change)
      and chmod.is_recursive == is_safe_archive_at(survey, changes, outlook, chmod.change.folder)
      and not is_below_safe_archive(survey, changes, outlook, chmod.change.folder)
  }

  // No change is lost: it has its own line, or it's a `u+w` that a recursive line makes.
  claim every change in changes {
    any chmod in result { makes(survey.tree, chmod, change) }
  }

  // A recursive line is a `u+w`, and meets nothing that the user can't change or that's unseen.
  claim every chmod in result {
    if chmod.is_recursive {
      chmod.change.rights == write_only and every id in 0..survey.tree.entries.size {
        if survey.tree.is_within(chmod.change.folder, id) { can_unlock(survey, id) }
      }
    }
  }

  // It changes the mode of no file that may still have a name afterwards.
  claim every chmod in result {
    every id in 0..survey.tree.entries.size {
      if chmod.is_recursive and survey.tree.is_within(chmod.change.folder, id) {
        not is_changed_survivor(survey, outlook, id)
      }
    }
  }

  tree = survey.tree
  is_archive = archives(survey, changes, outlook.entered)
  survivors = tree.find_within(changed_survivors(survey, outlook))
  is_safe_archive =
    List.filled_by(tree.entries.size, id => is_archive[id] and survivors[id] is none)
  prove every id, is_marked in is_safe_archive {
    is_marked == is_safe_archive_at(survey, changes, outlook, id)
  }

  is_covered = below_marked(tree, is_safe_archive)

  var chmods = List<Chmod>()
  for index, change in changes {
    invariant every done in changes[..index] {
      is_covered[done.folder]
        or chmods.has(Chmod { change: done, is_recursive: is_safe_archive[done.folder] })
    }

    if is_covered[change.folder] { continue }
    chmods.push(Chmod { change, is_recursive: is_safe_archive[change.folder] })
  }

  prove every change in changes {
    any chmod in chmods { makes(tree, chmod, change) }
  } by {
    has_topmost(tree, is_safe_archive, change.folder)
  }

  places = places_of_lines(tree, is_archive)
  chmods.sort_by_int(chmod => places[chmod.change.folder])
  chmods
}

// Returns each folder's place among the lines. A folder always comes before what's in it, so that
// each pasted line can reach its own.
//
// The lines go in the survey's order, as those of `--list` do. That order would scatter the lines
// of an archive that isn't safe, although they do one job. So they stand together where its
// `chmod -R` would have, and go down one branch at a time as that would.
fn places_of_lines(tree: Tree, is_archive: [Bool]) -> List<Int> {
  proved require is_archive.size == tree.entries.size
  claim result.size == tree.entries.size

  var places = List.filled(tree.entries.size, 0), next = 0, waiting = List<Id>()
  for top, is_in_archive in below_marked(tree, is_archive) {
    if not is_in_archive { waiting.push(top) }
    while waiting.pop() is some(id) {
      places[id] = next
      next += 1
      if is_archive[top] { waiting.extend(tree.children[id].reversed()) }
    }
  }

  places
}

// Marks the archives, whether or not they're safe.
fn archives(survey: Survey, changes: [Change], entered: Set<Id>) -> List<Bool> {
  proved require every change in changes { change.folder < survey.tree.entries.size }
  claim result.size == survey.tree.entries.size
  claim every id, is_marked in result { is_marked == is_archive_at(survey, changes, entered, id) }

  tree = survey.tree
  var is_obstacle = List.filled_by(tree.entries.size, id => may_fail_on(survey, id))
  var has_changed_child = List.filled(tree.entries.size, false)
  for change in changes {
    if change.rights != write_only { is_obstacle[change.folder] = true }
    if change.folder != root { has_changed_child[tree.parents[change.folder]] = true }
  }

  prove every id, is_marked in is_obstacle {
    is_marked
      == (not can_unlock(survey, id)
        or any change in changes { change.folder == id and change.rights != write_only })
  }

  prove every id, is_marked in has_changed_child {
    is_marked
      == any change in changes { change.folder != root and tree.parents[change.folder] == id }
  }

  obstacles = tree.find_within(is_obstacle)
  changed_parents = tree.find_within(has_changed_child)

  var is_archive = List.filled(tree.entries.size, false)
  for index, change in changes {
    invariant every top, is_marked in is_archive {
      is_marked
        == (changes[..index].any(done => done.folder == top)
          and entered.has(top)
          and obstacles[top] is none
          and changed_parents[top] is not none)
    }

    id = change.folder
    is_archive[id] = entered.has(id) and obstacles[id] is none and changed_parents[id] is not none
  }

  is_archive
}

// Whether `chmod -R u+w` may report an error at this entry. It sets the mode of all but links, even
// where that changes nothing, and goes into every folder, on any disk.
fn may_fail_on(survey: Survey, id: Id) -> Bool {
  entry = survey.tree.entries[id]
  if entry.kind is :link { return false }

  stat = entry.stat else return true

  acts_as_owner = stat.owner == survey.user.id or survey.user.acts_as_any_owner
  if not acts_as_owner or entry.is_immutable or entry.disk is not :writable { return true }
  if entry.kind is :file | :special { return false }

  is_shut = entry.access.search is :no and not survey.tree.children[id].is_empty()
  entry.contents is not :listed or is_shut
}

// Marks the files whose mode `chmod u+w` would change, and that may keep this name or another.
fn changed_survivors(survey: Survey, outlook: Outlook) -> List<Bool> {
  claim result.size == survey.tree.entries.size
  claim every id, is_marked in result { is_marked == is_changed_survivor(survey, outlook, id) }

  tree = survey.tree
  var names_removed = Map<FileId, Int>()
  for id, entry in tree.entries {
    invariant every file: FileId {
      (names_removed.get(file) else 0) == removed_names(tree, outlook, file, id)
    }

    if outlook.is_removed[id] and entry.stat is some(stat) {
      names_removed.increment(stat.file_id())
    }
  }

  List.filled_by(tree.entries.size, id => {
    entry = tree.entries[id]
    stat = entry.stat else return false
    goes = outlook.is_removed[id] and (names_removed.get(stat.file_id()) else 0) >= stat.links

    // Any chmod clears the set-group-ID bit, unless the group is one of the user's.
    loses_bit = (stat.mode & 0o2000) != 0 and not survey.user.groups.has(stat.group)
    entry.kind is :file | :special and ((stat.mode & 0o200) == 0 or loses_bit) and not goes
  })
}

fn below_marked(tree: Tree, is_marked: [Bool]) -> List<Bool> {
  proved require is_marked.size == tree.entries.size
  claim result.size == tree.entries.size
  claim every id, is_below in result { is_below == is_below_marked(tree, is_marked, id) }

  var is_below = List.filled(tree.entries.size, false)
  for id in 1..tree.entries.size {
    parent = tree.parents[id]
    is_below[id] = is_marked[parent] or is_below[parent]
  }

  is_below
}
