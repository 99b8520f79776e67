// What each step of a Run does to the ledger, and the lemmas that take that down the tree.
part of predict

// Whether an entry's chance of being gone has risen no further than an attempt on it allows.
spec fn Run.is_justified(self, before: Run, id: Int, tried: Chance) -> Bool {
  if id < 0 or id >= @ledger.gone.size or id >= before.ledger.gone.size { return false }
  (was, gone) = (before.ledger.gone[id], @ledger.gone[id])
  gone == was
    or (at_most(was, gone) and at_most(gone, both(tried, is_allowed(@survey, id))))
    or (was == :no and gone == :maybe and is_mounted_twice(@survey.tree, id))
}

// Whether it has risen as far as that, if the entry holds nothing.
spec fn Run.is_admitted(self, id: Int, tried: Chance) -> Bool {
  not is_leaf(@survey.tree, id) or at_most(both(tried, is_allowed(@survey, id)), @ledger.gone[id])
}

// Whether it has named the entry, if the tool may list that and the survey hasn't.
spec fn Run.owns_up(self, id: Int, lists: Chance) -> Bool {
  @outcome.admits_entering(id) or lists == :no or not may_hide_names(@survey.tree, id)
}

spec fn Outcome.admits_entering(self, id: Int) -> Bool {
  any folder in @entered_unlisted { folder == id }
}

spec fn Run.owns_up_within(self, folder: Int, reach: Chance) -> Bool {
  every id in 0..@ledger.gone.size { @owns_up(id, both(reach, is_listed(@survey, folder, id))) }
}

// Whether it's the same run, and has put each new removal down to the current target.
spec fn Run.follows(self, before: Run) -> Bool {
  identical(@survey, before.survey)
    and @ceiling == before.ceiling
    and every id in before.outcome.entered_unlisted { @outcome.entered_unlisted.has(id) }
    and every id, gone in @ledger.gone {
      was_removed = before.ledger.gone[id] == :yes
      (gone == :yes or not was_removed)
        and @outcome.removed.has(id)
          == (before.outcome.removed.has(id) or (gone == :yes and not was_removed))
    }
}

spec fn Run.stays_on_track(self, before: Run) -> Bool {
  @follows(before) and @outcome.loses_track == before.outcome.loses_track
}

spec fn Run.removes_nothing(self, before: Run) -> Bool {
  identical(self, Run { ..before, outcome: @outcome })
    and @outcome.removed == before.outcome.removed
    and @outcome.entered_unlisted == before.outcome.entered_unlisted
    and @outcome.loses_track == before.outcome.loses_track
}

spec fn Run.empties_at_most(self, before: Run, folder: Int, reach: Chance) -> Bool {
  @stays_on_track(before) and every id in 0..@ledger.gone.size {
    @is_justified(before, id, both(reach, is_met(@survey, folder, id)))
  }
}

spec fn Run.empties_at_least(self, folder: Int, reach: Chance) -> Bool {
  every id in 0..@ledger.gone.size { @is_admitted(id, both(reach, is_met(@survey, folder, id))) }
}

// The same, for what's at or below some of the folder's children.
spec fn Run.empties_branches(self, folder: Int, children: [Id], reach: Chance) -> Bool {
  every id in 0..@ledger.gone.size {
    if children.any(child => @survey.tree.is_within(child, id)) {
      @is_admitted(id, both(reach, is_met(@survey, folder, id)))
    }
  }
}

spec fn Run.only_doubts(self, before: Run, folder: Int) -> Bool {
  @stays_on_track(before) and every id, gone in @ledger.gone {
    was = before.ledger.gone[id]
    gone == was
      or (was == :no and gone == :maybe and id != folder and @survey.tree.is_within(folder, id))
  }
}

// These two are about the first `count` targets.
spec fn Run.has_removed_at_most(self, count: Int) -> Bool {
  0 <= count <= @survey.targets.size and every id, gone in @ledger.gone {
    gone == :no
      or (gone == :maybe and is_mounted_twice(@survey.tree, id))
      or (at_most(gone, is_allowed(@survey, id))
        and any index in 0..count { at_most(gone, is_tried(@survey, @survey.targets[index], id)) })
  }
}

spec fn Run.has_removed_at_least(self, count: Int) -> Bool {
  every index, target in @survey.targets {
    if index < count and is_path_safe(@survey, index) {
      every id in 0..@ledger.gone.size {
        @is_admitted(id, both(is_finished(@survey, index), is_tried(@survey, target, id)))
      }
    }
  }
}

// Whether all of a way's entries are sure to be there still.
spec fn Run.is_intact(self, way: Way) -> Bool {
  every step in way {
    if step.entry is some(id) { id >= @ledger.gone.size or @ledger.gone[id] == :no }
  }
}

// Whether one of them is sure to be gone.
spec fn Run.is_cut(self, way: Way) -> Bool {
  any step in way { step.entry is some(id) and @ledger.gone.get(id) == :yes }
}

spec fn Run.is_path_cut(self, target: Target) -> Bool {
  any id, gone in @ledger.gone { gone == :yes and is_on_path(target, id) }
}

spec fn order_allows(survey: Survey) -> Chance {
  if survey.habits.on_error == :skip { :yes } else { :maybe }
}

// All that the proofs need as they go from a folder to one of its children.
proof fn step_down(run: Run, child: Int) {
  require 0 < child < run.survey.tree.entries.size

  spec tree = run.survey.tree
  spec folder = tree.parents[child]
  claim every id in 0..tree.entries.size {
    if tree.is_within(child, id) {
      is_entered = both(is_found(run.survey, child), search_of(tree, folder))
      id != folder
        and tree.is_within(folder, id)
        and (run.ledger.gone[child] != :yes or run.ledger.gone[id] == :yes)
        and is_met(run.survey, folder, id)
          == if id == child {
            is_found(run.survey, child)
          } else {
            both(is_entered, is_met(run.survey, child, id))
          }
    }
  }
}

proof fn found_through_children(survey: Survey, folder: Int) {
  claim every id in 0..survey.tree.entries.size {
    if is_met(survey, folder, id) != :no {
      any child in survey.tree.children[folder] {
        survey.tree.is_within(child, id) and is_found(survey, child) != :no
      }
    }
  } by {
    within_a_child(survey.tree, folder, id)
    prove every child in survey.tree.children[folder] {
      if survey.tree.is_within(child, id) { is_found(survey, child) != :no }
    }
  }
}

proof fn within_a_child(tree: Tree, top: Int, id: Int) {
  require id != top and tree.is_within(top, id)
  decreases id
  claim any child in tree.children[top] { tree.is_within(child, id) }

  if tree.parents[id] != top { within_a_child(tree, top, tree.parents[id]) }
}

proof fn tried_is_seen(survey: Survey) {
  claim if survey.is_complete() {
    every target in survey.targets {
      every id, entry in survey.tree.entries {
        entry.is_seen or is_tried(survey, target, id) == :no
      }
    }
  } by {
    prove every target in survey.targets {
      every id, entry in survey.tree.entries {
        entry.is_seen or is_tried(survey, target, id) == :no
      }
    } by {
      if target.aim.top() is some(top) { met_is_explored(survey, top, id) }
    }
  }
}

proof fn met_is_explored(survey: Survey, top: Int, id: Int) {
  require survey.is_complete()
  require 0 <= top < survey.tree.entries.size and survey.tree.entries[top].is_explored()
  decreases id
  claim if is_met(survey, top, id) != :no { survey.tree.entries[id].is_explored() }

  if top < id < survey.tree.entries.size { met_is_explored(survey, top, survey.tree.parents[id]) }
}
