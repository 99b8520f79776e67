// The terms for the claims on `for_changes`.
part of chmods

// Whether a folder's line can stand for all that's below it.
spec fn is_safe_archive_at(survey: Survey, changes: [Change], outlook: Outlook, top: Id) -> Bool {
  is_archive_at(survey, changes, outlook.entered, top) and every id in 0..survey.tree.entries.size {
    if survey.tree.is_within(top, id) { not is_changed_survivor(survey, outlook, id) }
  }
}

// Whether the tool would try to empty a folder, there are changes both at it and below it, all of
// them are `u+w`, and `chmod -R` would work.
spec fn is_archive_at(survey: Survey, changes: [Change], entered: Set<Id>, top: Id) -> Bool {
  tree = survey.tree
  entered.has(top)
    and any own in changes { own.folder == top }
    and any below in changes { below.folder != top and tree.is_within(top, below.folder) }
    and every change in changes {
      if tree.is_within(top, change.folder) { change.rights == Rights { write: true } }
    }
    and every id in 0..tree.entries.size {
      if tree.is_within(top, id) { can_unlock(survey, id) }
    }
}

spec fn is_below_safe_archive(survey: Survey, changes: [Change], outlook: Outlook, id: Id) -> Bool {
  any top in 0..id {
    survey.tree.is_within(top, id) and is_safe_archive_at(survey, changes, outlook, top)
  }
}

// Whether `chmod -R` skips the entry, or else may set its mode and gets no further than the survey.
spec fn can_unlock(survey: Survey, id: Int) -> Bool {
  entry = survey.tree.entries.get(id) else return false
  is_changeable = entry.stat is some(stat)
    and (stat.owner == survey.user.id or survey.user.acts_as_any_owner)
    and not entry.is_immutable
    and entry.disk == :writable
  is_open = entry.access.search != :no or survey.tree.children[id].is_empty()

  match entry.kind {
    :link => true
    :file | :special => is_changeable
    :folder | :unknown => is_changeable and entry.contents == :listed and is_open
  }
}

// Whether an entry is a file that `chmod u+w` changes, and that isn't sure to lose all its names.
spec fn is_changed_survivor(survey: Survey, outlook: Outlook, id: Int) -> Bool {
  tree = survey.tree
  entry = tree.entries.get(id) else return false
  stat = entry.stat else return false
  new_mode = (stat.mode | 0o200)
    & if survey.user.groups.has(stat.group) { 0xffff } else { ~u16(0o2000) }
  removed = removed_names(tree, outlook, file_of(stat), tree.entries.size)
  entry.kind is :file | :special
    and new_mode != stat.mode
    and (outlook.is_removed.get(id) != true or removed < stat.links)
}

// Counts a file's names that are sure to go, among the entries before `end`.
spec fn removed_names(tree: Tree, outlook: Outlook, file: FileId, end: Int) -> Int {
  if end <= 0 or end > tree.entries.size { return 0 }
  is_counted = outlook.is_removed.get(end - 1) == true
    and tree.entries[end - 1].stat is some(stat)
    and file_of(stat) == file
  removed_names(tree, outlook, file, end - 1) + if is_counted { 1 } else { 0 }
}

spec fn makes(tree: Tree, chmod: Chmod, change: Change) -> Bool {
  chmod.change == change
    or (chmod.is_recursive
      and chmod.change.rights == change.rights
      and tree.is_within(chmod.change.folder, change.folder))
}

spec fn is_below_marked(tree: Tree, is_marked: [Bool], id: Int) -> Bool {
  any top in 0..id { is_marked.get(top) == true and tree.is_within(top, id) }
}

proof fn has_topmost(tree: Tree, is_marked: [Bool], id: Int) {
  require 0 <= id < tree.entries.size
  decreases id
  claim if is_below_marked(tree, is_marked, id) {
    any top in 0..id {
      is_marked.get(top) == true
        and tree.is_within(top, id)
        and not is_below_marked(tree, is_marked, top)
    }
  }

  if id != root { has_topmost(tree, is_marked, tree.parents[id]) }
}
