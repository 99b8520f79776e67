// The terms for the claims on `predict`: how likely the tool is to get at an entry, and to be
// allowed to remove it. They look up from one entry, where the code works down from each target.
import ./chance { Chance, at_most, both }
import ./permission { chance_of, may_remove }
import ./survey { Survey, Target, Way }
import ./tree { Tree }

// Whether the kernel would let the entry's name go.
pub spec fn is_allowed(survey: Survey, id: Int) -> Chance {
  tree = survey.tree
  if id < 0 or id >= tree.entries.size { return :no }
  chance_of(may_remove(survey.user, tree.entries[tree.parents[id]], tree.entries[id]))
}

// Whether a tool that's at the entry's folder would go on to the entry.
pub spec fn is_found(survey: Survey, id: Int) -> Chance {
  tree = survey.tree
  if id <= 0 or id >= tree.entries.size { return :no }
  folder = tree.entries[tree.parents[id]]
  if folder.kind != :folder or folder.contents is :same_as(_) { return :no }
  if survey.habits.stays_on_disk and tree.is_folder_on_other_disk(id) { return :no }
  folder.access.list
}

// Whether a tool that empties `top` would come to the entry.
pub spec fn is_met(survey: Survey, top: Int, id: Int) -> Chance {
  decreases id

  tree = survey.tree
  if top < 0 or id <= top or id >= tree.entries.size { return :no }
  folder = tree.parents[id]
  if folder == top { return is_found(survey, id) }

  is_entered = both(is_met(survey, top, folder), tree.entries[tree.parents[folder]].access.search)
  both(is_entered, is_found(survey, id))
}

// Whether every folder on a path can be entered.
pub spec fn is_open(tree: Tree, way: Way) -> Chance {
  if way.any(step => search_of(tree, step.folder) == :no) { return :no }
  if way.any(step => search_of(tree, step.folder) == :maybe) { :maybe } else { :yes }
}

pub spec fn search_of(tree: Tree, id: Int) -> Chance {
  if 0 <= id < tree.entries.size { tree.entries[id].access.search } else { :no }
}

// Whether a target would make the tool try to remove the entry, if nothing had gone before.
pub spec fn is_tried(survey: Survey, target: Target, id: Int) -> Chance {
  at_the_end: Chance = match target.aim {
    :remove(top) => if id == top { :yes } else { is_met(survey, top, id) }
    :empty(top) => is_met(survey, top, id)
    :empty_behind(_, onward, :folder(top)) =>
      both(is_open(survey.tree, onward), is_met(survey, top, id))
    :empty_behind(_, _, :stuck(_)) | :refuse(_, _) | :stuck(_) => :no
  }

  both(is_open(survey.tree, target.way), at_the_end)
}

// Whether the entry is inside a folder that a second mount shows, with permissions of its own.
pub spec fn is_mounted_twice(tree: Tree, id: Int) -> Bool {
  any entry in tree.entries {
    entry.contents is :same_as(first) and id != first and tree.is_within(first, id)
  }
}

// The tool only meets what's below the folder that it empties.
pub proof fn met_is_below(survey: Survey, top: Int, id: Int) {
  about is_met(survey, top, id)
  claim if is_met(survey, top, id) != :no { id != top and survey.tree.is_within(top, id) }
}

// What's met below a child is met below its folder, if the tool can get into the child.
pub proof fn met_through(survey: Survey, child: Int, id: Int) {
  require 0 < child < survey.tree.entries.size
  require id != child and survey.tree.is_within(child, id)
  decreases id
  claim is_met(survey, survey.tree.parents[child], id) == both(
    both(is_found(survey, child), search_of(survey.tree, survey.tree.parents[child])),
    is_met(survey, child, id),
  )

  if survey.tree.parents[id] != child { met_through(survey, child, survey.tree.parents[id]) }
}

pub proof fn within_parent(tree: Tree, child: Int, id: Int) {
  require 0 < child < tree.entries.size, tree.is_within(child, id)
  decreases id
  claim id >= child and tree.is_within(tree.parents[child], id)

  if id != child { within_parent(tree, child, tree.parents[id]) }
}

// Whether an entry's chance of being gone has only risen as far as an attempt on it allows.
pub spec fn is_justified(
  survey: Survey,
  id: Int,
  before: Chance,
  after: Chance,
  tried: Chance,
) -> Bool {
  after == before
    or (at_most(before, after) and at_most(after, both(tried, is_allowed(survey, id))))
    or (before == :no and after == :maybe and is_mounted_twice(survey.tree, id))
}
