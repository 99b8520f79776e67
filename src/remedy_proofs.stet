// The terms for the claims on `changes_needed`, and why the rights that a run relied on are enough.
part of remedy

spec fn is_possible_in(survey: Survey, change: Change) -> Bool {
  survey.tree.entries.get(change.folder) is some(entry)
    and is_possible(survey.user, entry, change.rights)
}

spec fn is_possible(user: User, entry: Entry, rights: Rights) -> Bool {
  entry.kind == :folder
    and entry.stat is some(stat)
    and stat.owner == user.id
    and (not rights.list or entry.access.list == :no)
    and (not rights.write or entry.access.write == :no)
    and (not rights.search or entry.access.search == :no or entry.access.is_split == :yes)
}

// The rights that the user lacks on a folder, and that `chmod u+…` would give.
spec fn can_give(user: User, entry: Entry) -> Rights {
  stat = entry.stat else return Rights {}
  is_own = entry.kind == :folder and stat.owner == user.id
  if not is_own or entry.is_immutable or entry.disk != :writable { return Rights {} }

  Rights {
    list: entry.access.list == :no and (stat.mode & 0o400) == 0,
    write: entry.access.write == :no and (stat.mode & 0o200) == 0,
    search: (entry.access.search == :no or entry.access.is_split == :yes)
      and (stat.mode & 0o100) == 0,
  }
}

spec fn can_unlock_any(survey: Survey) -> Bool {
  any entry in survey.tree.entries { can_give(survey.user, entry) != Rights {} }
}

spec fn given_by(changes: [Change], folder: Int) -> Rights {
  Rights {
    list: any change in changes { change.folder == folder and change.rights.list },
    write: any change in changes { change.folder == folder and change.rights.write },
    search: any change in changes { change.folder == folder and change.rights.search },
  }
}

spec fn gives_wanted(survey: Survey, wanted: [Rights], changes: [Change], end: Int) -> Bool {
  end <= wanted.size and every folder, entry in survey.tree.entries {
    if folder < end {
      (given, possible) = (given_by(changes, folder), can_give(survey.user, entry))
      wants_search = wanted[folder].write or (wanted[folder].search and entry.access.search != :yes)
      given.list == (wanted[folder].list and possible.list)
        and given.write == (wanted[folder].write and possible.write)
        and given.search == (wants_search and possible.search)
    }
  }
}

spec fn widened(access: Access, rights: Rights) -> Access {
  Access {
    list: if rights.list { :yes } else { access.list },
    write: if rights.write { :yes } else { access.write },
    search: if rights.search { :yes } else { access.search },
    is_split: if rights.search { :no } else { access.is_split },
  }
}

spec fn differs_only_in_access(a: Survey, b: Survey) -> Bool {
  a.user == b.user
    and a.habits == b.habits
    and identical(a.targets, b.targets)
    and a.tree.parents == b.tree.parents
    and every id, entry in b.tree.entries {
      identical(entry, Entry { ..a.tree.entries[id], access: entry.access })
    }
}

spec fn has_changes(before: Survey, changed: Survey, changes: [Change]) -> Bool {
  differs_only_in_access(before, changed) and every id, entry in before.tree.entries {
    changed.tree.entries[id].access == widened(entry.access, given_by(changes, id))
  }
}

spec fn has_grown(before: [Rights], relied: [Rights]) -> Bool {
  relied.size == before.size and every id, was in before {
    (relied[id].list or not was.list)
      and (relied[id].write or not was.write)
      and (relied[id].search or not was.search)
  }
}

spec fn covers_way(relied: [Rights], way: Way) -> Bool {
  every step in way { step.folder < relied.size and relied[step.folder].search }
}

spec fn covers_path(relied: [Rights], target: Target) -> Bool {
  covers_way(relied, target.way)
    and if target.aim is :empty_behind(_, onward, _) { covers_way(relied, onward) } else { true }
}

spec fn covers_descent(relied: [Rights], tree: Tree, top: Int, id: Int) -> Bool {
  every folder, rights in relied {
    if top <= folder < id and tree.is_within(folder, id) { rights.list and rights.search }
  }
}

spec fn covers_entry(relied: [Rights], tree: Tree, target: Target, id: Int) -> Bool {
  0 <= id < tree.entries.size
    and relied.size == tree.entries.size
    and relied[tree.parents[id]].write
    and relied[tree.parents[id]].search
    and if target.aim.top() is some(top) and tree.is_within(top, id) {
      covers_descent(relied, tree, top, id)
    } else {
      true
    }
}

spec fn covers_outcomes(relied: [Rights], survey: Survey, outcomes: [Outcome], end: Int) -> Bool {
  relied.size == survey.tree.entries.size and every index, outcome in outcomes {
    if index < end and survey.targets.get(index) is some(target) {
      every id in outcome.removed {
        covers_path(relied, target) and covers_entry(relied, survey.tree, target, id)
      }
    }
  }
}

// Whether two surveys have the same permissions wherever those are relied on.
spec fn agree(changed: Survey, unlocked: Survey, relied: [Rights]) -> Bool {
  differs_only_in_access(unlocked, changed)
    and relied.size == unlocked.tree.entries.size
    and every id, rights in relied {
      (a, b) = (changed.tree.entries[id].access, unlocked.tree.entries[id].access)
      (a.list == b.list or not rights.list)
        and (a.write == b.write or not rights.write)
        and (a.search == b.search or not rights.search)
        and (a.is_split == b.is_split or not rights.write)
    }
}

proof fn relied_is_enough(
  changed: Survey,
  unlocked: Survey,
  outcomes: [Outcome],
  relied: [Rights],
) {
  require agree(changed, unlocked, relied),
    covers_outcomes(relied, unlocked, outcomes, outcomes.size)
  claim every index, outcome in outcomes {
    if unlocked.targets.get(index) is some(target) {
      every id in outcome.removed { goes_alike(changed, unlocked, target, id) }
    }
  } by {
    if unlocked.targets.get(index) is some(target) {
      prove every id in outcome.removed { goes_alike(changed, unlocked, target, id) } by {
        covered_goes_alike(changed, unlocked, relied, target, id)
      }
    }
  }
}

spec fn keeps_removals(changed: Survey, unlocked: Survey, prediction: Prediction) -> Bool {
  every id, gone in prediction.ledger.gone {
    if gone == :yes {
      is_allowed(changed, id) == :yes
        and any target in unlocked.targets { is_tried(changed, target, id) == :yes }
    }
  }
}

spec fn goes_alike(changed: Survey, unlocked: Survey, target: Target, id: Int) -> Bool {
  is_allowed(changed, id) == is_allowed(unlocked, id)
    and (is_tried(unlocked, target, id) != :yes or is_tried(changed, target, id) == :yes)
}

proof fn covered_goes_alike(
  changed: Survey,
  unlocked: Survey,
  relied: [Rights],
  target: Target,
  id: Int,
) {
  require agree(changed, unlocked, relied)
  require covers_path(relied, target), covers_entry(relied, unlocked.tree, target, id)
  claim goes_alike(changed, unlocked, target, id)

  if target.aim.top() is some(top) and unlocked.tree.is_within(top, id) {
    met_alike(changed, unlocked, relied, top, id)
  }
}

proof fn met_alike(changed: Survey, unlocked: Survey, relied: [Rights], top: Int, id: Int) {
  require agree(changed, unlocked, relied)
  require unlocked.tree.is_within(top, id), covers_descent(relied, unlocked.tree, top, id)
  decreases id
  claim is_met(changed, top, id) == is_met(unlocked, top, id)

  if id != top {
    spec folder = unlocked.tree.parents[id]
    prove unlocked.tree.is_within(folder, id) and top <= folder
    if folder != top {
      spec above = unlocked.tree.parents[folder]
      prove unlocked.tree.is_within(above, folder) and unlocked.tree.is_within(top, above)
      met_alike(changed, unlocked, relied, top, folder)
    }
  }
}
