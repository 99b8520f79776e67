// Turns the mode changes into commands, where one `chmod -R u+w` may stand for many.
import ./remedy { Change }
import ./survey { Survey }
import ./tree { Id, Rights, Tree, root }

pub data Chmod { change: Change, is_recursive: Bool }

const write_only = Rights { write: true }

// `entered` has the folders that the tool would try to empty, once the changes are made.
pub fn for_changes(survey: Survey, changes: [Change], entered: Set<Id>) -> List<Chmod> {
  tree = survey.tree
  qualifies = qualifying(survey, changes, entered)
  is_covered = below_marked(tree, qualifies)

  var chmods = List<Chmod>()
  for change in changes {
    if is_covered[change.folder] { continue }
    chmods.push(Chmod { change, is_recursive: qualifies[change.folder] })
  }

  chmods
}

// Marks the folders whose line can stand for all that's below them.
fn qualifying(survey: Survey, changes: [Change], entered: Set<Id>) -> List<Bool> {
  tree = survey.tree
  var is_obstacle = List.filled_by(tree.entries.size, id => may_fail_on(survey, id))
  var has_changed_child = List.filled(tree.entries.size, false)
  for change in changes {
    if change.rights != write_only { is_obstacle[change.folder] = true }
    if change.folder != root { has_changed_child[tree.parents[change.folder]] = true }
  }

  obstacles = tree.find_within(is_obstacle)
  changed_parents = tree.find_within(has_changed_child)

  var qualifies = List.filled(tree.entries.size, false)
  for change in changes {
    id = change.folder
    qualifies[id] = entered.has(id) and obstacles[id] is none and changed_parents[id] is not none
  }

  qualifies
}

// Whether `chmod -R u+w` may report an error at this entry. It sets the mode of all but links, even
// where that changes nothing, and goes into every folder, on any disk.
fn may_fail_on(survey: Survey, id: Id) -> Bool {
  entry = survey.tree.entries[id]
  if entry.kind is :link { return false }

  stat = entry.stat else return true

  // CAP_FOWNER, which overrules the sticky bit, also lets a user set anyone's modes.
  acts_as_owner = stat.owner == survey.user.id or survey.user.ignores_sticky
  if not acts_as_owner or entry.is_immutable or entry.disk is not :writable { return true }
  if entry.kind is :file | :special { return false }

  is_shut = entry.access.search is :no and not survey.tree.children[id].is_empty()
  entry.contents is not :listed or is_shut
}

fn below_marked(tree: Tree, is_marked: [Bool]) -> List<Bool> {
  var is_below = List.filled(tree.entries.size, false)
  for id in 1..tree.entries.size {
    parent = tree.parents[id]
    is_below[id] = is_marked[parent] or is_below[parent]
  }

  is_below
}
