// The terms for the claims on `predict`: how likely the tool is to get at an entry, and to be
// allowed to remove it. They look up from one entry, where the code works down from each target.
import ./chance { Chance, both }
import ./permission { may_remove }
import ./survey { Survey, Target, Way }
import ./tree { Tree }

// Whether the kernel would let the entry's name go.
pub spec fn is_allowed(survey: Survey, id: Int) -> Chance {
  tree = survey.tree
  if id < 0 or id >= tree.entries.size { return :no }
  ruling = may_remove(survey.user, tree.entries[tree.parents[id]], tree.entries[id])
  if ruling is :allowed { :yes } else if ruling is :denied(_) { :no } else { :maybe }
}

// Whether a tool that's at the entry's folder would go on to the entry.
pub spec fn is_found(survey: Survey, id: Int) -> Chance {
  tree = survey.tree
  if id <= 0 or id >= tree.entries.size { return :no }
  folder = tree.entries[tree.parents[id]]
  if folder.kind != :folder or folder.contents is :same_as(_) { return :no }
  if survey.habits.stays_on_disk and tree.is_folder_on_other_disk(id) { return :no }
  folder.access.list
}

// Whether a tool that empties `top` would come to the entry.
pub spec fn is_met(survey: Survey, top: Int, id: Int) -> Chance {
  decreases id
  claim if result != :no { id != top and survey.tree.is_within(top, id) }

  tree = survey.tree
  if top < 0 or id <= top or id >= tree.entries.size { return :no }
  folder = tree.parents[id]
  if folder == top { return is_found(survey, id) }

  is_entered = both(is_met(survey, top, folder), tree.entries[tree.parents[folder]].access.search)
  both(is_entered, is_found(survey, id))
}

// Whether every folder on a path can be entered.
pub spec fn is_open(tree: Tree, way: Way) -> Chance {
  if way.any(step => search_of(tree, step.folder) == :no) { return :no }
  if way.any(step => search_of(tree, step.folder) == :maybe) { :maybe } else { :yes }
}

pub spec fn search_of(tree: Tree, id: Int) -> Chance {
  if 0 <= id < tree.entries.size { tree.entries[id].access.search } else { :no }
}

// Whether a target would make the tool try to remove the entry, if nothing had gone before.
pub spec fn is_tried(survey: Survey, target: Target, id: Int) -> Chance {
  at_the_end: Chance = match target.aim {
    :remove(top) => if id == top { :yes } else { is_met(survey, top, id) }
    :empty(top) => is_met(survey, top, id)
    :empty_behind(_, onward, :folder(top)) =>
      both(is_open(survey.tree, onward), is_met(survey, top, id))
    :empty_behind(_, _, :stuck(_)) | :refuse(_, _) | :stuck(_) => :no
  }

  both(is_open(survey.tree, target.way), at_the_end)
}

// Whether a tool that empties `top` would list the entry, which may be `top` itself.
pub spec fn is_listed(survey: Survey, top: Int, id: Int) -> Chance {
  tree = survey.tree
  if id < 0 or id >= tree.entries.size { return :no }
  may_list = tree.entries[id].access.list
  if id == top { return may_list }
  both(both(is_met(survey, top, id), search_of(tree, tree.parents[id])), may_list)
}

// Whether a target would take the tool into the entry, if nothing had gone before.
pub spec fn is_entered(survey: Survey, target: Target, id: Int) -> Chance {
  top = target.aim.top() else return :no
  both(is_path_open(survey.tree, target), is_listed(survey, top, id))
}

// Whether every folder on a target's path can be entered, including those behind a `link/`.
pub spec fn is_path_open(tree: Tree, target: Target) -> Chance {
  beyond = if target.aim is :empty_behind(_, onward, _) {
    is_open(tree, onward)
  } else {
    Chance.yes
  }

  both(is_open(tree, target.way), beyond)
}

// Whether a target's path may be open as far as a place where the survey lost track of it.
pub spec fn is_unfollowed(tree: Tree, target: Target) -> Bool {
  target.aim is :stuck(:unknown) | :empty_behind(_, _, :stuck(:unknown))
    and is_path_open(tree, target) != :no
}

// Whether the entry is a folder, or may be one, that the survey hasn't listed.
pub spec fn may_hide_names(tree: Tree, id: Int) -> Bool {
  tree.entries.get(id) is some(entry)
    and entry.kind is :folder | :unknown
    and entry.contents != :listed
}

// Whether the entry is inside a folder that a second mount shows, with permissions of its own.
pub spec fn is_mounted_twice(tree: Tree, id: Int) -> Bool {
  any entry in tree.entries {
    entry.contents is :same_as(first) and id != first and tree.is_within(first, id)
  }
}

// Whether an entry is known to hold nothing, as a file, a link or an empty folder is.
pub spec fn is_leaf(tree: Tree, id: Int) -> Bool {
  0 <= id < tree.entries.size
    and tree.children[id].is_empty()
    and (tree.entries[id].kind is :file | :link | :special or tree.entries[id].contents == :listed)
}

// Whether a target's path needs the entry.
pub spec fn is_on_path(target: Target, id: Int) -> Bool {
  target.way.any(step => step.entry is some(each) and each == id)
    or (target.aim is :empty_behind(_, onward, _)
      and onward.any(step => step.entry is some(each) and each == id))
}

// Whether no earlier target can take a step out of this one's path.
pub spec fn is_path_safe(survey: Survey, index: Int) -> Bool {
  0 <= index < survey.targets.size and every id in 0..survey.tree.entries.size {
    if is_on_path(survey.targets[index], id) {
      not is_mounted_twice(survey.tree, id)
        and every earlier in 0..index { is_tried(survey, survey.targets[earlier], id) == :no }
    }
  }
}

// How sure it is that no error keeps the tool from finishing a target.
pub spec fn is_finished(survey: Survey, index: Int) -> Chance {
  if survey.habits.on_error == :skip { :yes } else if index == 0 { :maybe } else { :no }
}
