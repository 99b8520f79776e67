// Finds what the user wants to keep. It comes after the survey and works on a copy of its tree, so
// nothing that it finds can change what's seen or what's predicted.
import system
import ./machine { Machine }
import ./mounts { path_from }
import ./resolve { Lead, Unreached, follow_link, locate }
import ./same_name
import ./scanner { Scanner }
import ./path_text
import ./survey { Survey }
import ./tree { Id, Tree, root }

// The tree begins with the survey's entries, under the same ids. Only the survey says what's seen.
pub data Kept {
  tree: Tree,
  working_folder: Id,
  is_kept: List<Bool>,   // by Id
  leads: Map<Id, Lead>,  // for each kept link
}

pub fn Kept.path_of(self, id: Id) -> Text { path_text.path_in(@tree, @working_folder, id) }

pub data CannotKeep { path: Text, reason: Unreached }

pub fn find(machine: Machine, survey: Survey, paths: [Text], endings: [Text]) -> Kept {
  var scanner = Scanner.resume(machine, survey.tree)
  var tops = seen_with_ending(scanner, survey, endings)
  for path in paths {
    tops.add(locate(edit scanner, path) catch reason { fail CannotKeep { path, reason } })
  }

  doubles = machine.mounts?.doubles() else Set()

  // The tree grows on the way, and an entry always comes after its folder.
  var is_kept = List<Bool>(), leads = Map<Id, Lead>()
  while is_kept.size < scanner.tree.entries.size {
    id = is_kept.size
    is_kept.push(tops.has(id) or (id != root and is_kept[scanner.tree.parents[id]]))
    if not is_kept[id] { continue }

    match scanner.tree.entries[id].kind {
      :folder => scanner.explore_again(id)
      :link => {
        leads[id] = follow_link(edit scanner, id)
        if leads[id] is :to(end, _) { look_up_below(edit scanner, end, doubles) }
      }
      :file | :special | :unknown => {}
    }
  }

  Kept { tree: scanner.tree, working_folder: survey.working_folder, is_kept, leads }
}

// What's behind a link isn't read, as it may be the whole machine. But a target could thin it
// through a second mount, so the folders there that are mounted twice have to be in the tree.
fn look_up_below(edit scanner: Scanner, end: Id, paths: Set<Text>) {
  if paths.is_empty() or scanner.tree.entries[end].kind is not :folder { return }

  top = scanner.tree.absolute_path(end)
  for path in paths {
    // The table also has mounts that are covered or out of reach, which the link doesn't show.
    if path_from(top, path) is not none {
      _ = locate(edit scanner, path) catch _ { continue }
    }
  }
}

fn seen_with_ending(scanner: Scanner, survey: Survey, endings: [Text]) -> Set<Id> {
  var ids = Set<Id>()
  if endings.is_empty() { return ids }

  listed_names = typed_names_as_listed(scanner, survey)
  for ending in endings.map(each => system.raw_name_bytes(each)) {
    for id, entry in survey.tree.entries {
      name = listed_names.get(id) else entry.name
      if entry.is_seen and system.raw_name_bytes(name).ends_with(ending) { ids.add(id) }
    }
  }

  ids
}

// An ending is matched with the name on the disk, and not as a target spelled it.
fn typed_names_as_listed(scanner: Scanner, survey: Survey) -> Map<Id, Text> {
  tree = survey.tree
  typed = survey.entries_on_ways().keys().filter(id => tree.entries[id].is_seen)
  var names = Map<Id, Text>()
  for folder, ids in typed.group_by(id => tree.parents[id]) {
    for (id, name) in take same_name.as_listed(tree, scanner.path_of(folder), ids) {
      names[id] = name
    }
  }

  names
}
