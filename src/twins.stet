// A folder that's mounted twice shows each of its names in two places, which the tree takes for two
// entries. A removal at one would leave the other standing, so no prediction is made from both.
import ./keeping { Kept }
import ./same_name { key_of }
import ./survey { Survey }
import ./tree { FileId, Id, Tree }

// Returns two entries that are really one, if one is seen and the targets use the other too.
pub fn find(survey: Survey) -> (Id, Id)? {
  tree = survey.tree
  on_a_way = survey.entries_on_ways()
  for folders in places_of_doubles(tree) {
    var by_name = Map<Text, Id>()
    for id in folders.flat_map(folder => tree.children[folder]) {
      entry = tree.entries[id]
      if not entry.is_seen and not on_a_way.has(id) { continue }
      first = by_name.get_or_insert(entry.name, id)
      if first != id and (entry.is_seen or tree.entries[first].is_seen) { return (first, id) }
    }
  }

  none
}

// Returns two places of one folder, if the targets use the first for what's kept by the second.
pub fn find_kept(survey: Survey, kept: Kept) -> (Id, Id)? {
  tree = kept.tree
  doubles = places_of_doubles(tree)
  if doubles.is_empty() { return none }

  surveyed = survey.tree.entries
  is_seen = List.filled_by(tree.entries.size, id => id < surveyed.size and surveyed[id].is_seen)
  seen = tree.find_within(is_seen)
  needed = tree.find_within(needed_by(kept))
  is_behind_link = behind_links(kept)

  for places in doubles {
    for one in places.filter(id => seen[id] is not none) {
      is_entered = surveyed[one].contents is not :not_entered
      seen_names = Set.of(
        tree.children[one].filter(id => is_seen[id]).map(id => key_of(tree.entries[id].name))
      )
      for other in places.filter(id => id != one) {
        if is_behind_link[other] or (is_entered and needed[other] is not none) {
          return (one, other)
        }

        needed_names = tree.children[other].filter(id => needed[id] is not none)
        if needed_names.any(id => seen_names.has(key_of(tree.entries[id].name))) {
          return (one, other)
        }
      }
    }
  }

  none
}

// Marks the kept entries, and the steps of the links among them.
fn needed_by(kept: Kept) -> List<Bool> {
  var is_needed = copy kept.is_kept
  for _, lead in kept.leads {
    :to(_, steps) = lead else continue
    for id in steps { is_needed[id] = true }
  }

  is_needed
}

// Marks where the kept links lead, and all that's below there.
fn behind_links(kept: Kept) -> List<Bool> {
  var is_behind = List.filled(kept.tree.entries.size, false)
  for _, lead in kept.leads {
    if lead is :to(end, _) { is_behind[end] = true }
  }

  for id, folder in kept.tree.parents {
    if is_behind[folder] { is_behind[id] = true }
  }

  is_behind
}

// Returns the places of each folder that has more than one.
fn places_of_doubles(tree: Tree) -> List<List<Id>> {
  var places = Map<FileId, List<Id>>()
  for id, entry in tree.entries {
    if entry.kind is :folder and entry.stat is some(stat) {
      places.get_or_insert(stat.file_id(), []).push(id)
    }
  }

  places.values().filter(ids => ids.size > 1)
}
