// A folder that's mounted twice shows each of its names in two places, which the tree takes for two
// entries. A removal at one would leave the other standing, so no prediction is made from both.
import ./survey { Survey }
import ./tree { Id }

// Returns two entries that are really one, if one is seen and the targets use the other too.
pub fn find(survey: Survey) -> (Id, Id)? {
  tree = survey.tree
  on_a_way = entries_on_ways(survey)
  for folders in places_by_folder(survey).filter(places => places.size > 1) {
    var by_name = Map<Text, Id>()
    for id in folders.flat_map(folder => tree.children[folder]) {
      entry = tree.entries[id]
      if not entry.is_seen and not on_a_way.has(id) { continue }
      first = by_name.get_or_insert(entry.name, id)
      if first != id and (entry.is_seen or tree.entries[first].is_seen) { return (first, id) }
    }
  }

  none
}

fn places_by_folder(survey: Survey) -> List<List<Id>> {
  var places = Map<(Int, Int), List<Id>>()
  for id, entry in survey.tree.entries {
    if entry.kind is :folder and entry.stat is some(stat) {
      places.get_or_insert((stat.device, stat.inode), []).push(id)
    }
  }

  places.values()
}

fn entries_on_ways(survey: Survey) -> Set<Id> {
  var ids = Set<Id>()
  for target in survey.targets {
    ids.extend(target.way.filter_map(step => step.entry))
    if target.aim is :empty_behind(_, onward, _) {
      ids.extend(onward.filter_map(step => step.entry))
    }
  }

  ids
}
