// Finds the mode changes that would let the removal finish. It plays the removal again with all of
// the user's own folders unlocked, and keeps the changes which that run relied on.
part remedy_proofs

import ./habits { Habits }
import ./permission { User }
import ./predict { Outcome, Prediction, looks_missing, predict }
import ./reach { is_allowed, is_met, is_open, is_tried }
import ./survey { Survey, Target, Way }
import ./tree { Access, Entry, Id, Rights, Tree }

// `chmod u+…` on one folder.
pub data Change { folder: Id, rights: Rights }

pub fn changes_needed(survey: Survey) -> List<Change> {
  // Each change opens one of the user's own folders, and only in ways that it's closed.
  claim every change in result { is_possible_in(survey, change) }

  // They're enough: whatever would go with all of the user's folders unlocked is, after just these
  // changes, reached by a target and allowed by the kernel.
  claim if can_unlock_any(survey) {
    changed = after(survey, result)
    every id, gone in predict(unlock_all(survey)).ledger.gone {
      if gone == :yes {
        is_allowed(changed, id) == :yes
          and any target in survey.targets { is_tried(changed, target, id) == :yes }
      }
    }
  }

  if possible_changes(survey).is_empty() { return [] }

  unlocked = unlock_all(survey)
  prediction = predict(unlocked)
  relied = rights_relied_on(unlocked, prediction)
  changes = changes_among(survey, relied)
  spec changed = after(survey, changes)
  prove keeps_removals(changed, unlocked, prediction) by {
    relied_is_enough(changed, unlocked, prediction.outcomes, relied)
  }

  changes
}

fn unlock_all(survey: Survey) -> Survey {
  claim differs_only_in_access(survey, result)
  claim every id, entry in survey.tree.entries {
    result.tree.entries[id].access == widened(entry.access, can_give(survey.user, entry))
  }

  after(survey, possible_changes(survey))
}

fn possible_changes(survey: Survey) -> List<Change> {
  changes_among(survey, List.filled(survey.tree.entries.size, every_right))
}

// Returns the survey as it would be once the changes are made. What they uncover stays unknown.
pub fn after(take survey: Survey, changes: [Change]) -> Survey {
  require every change in changes { change.folder < survey.tree.entries.size }
  claim never panics
  claim has_changes(old survey, result, changes)

  for index, change in changes {
    invariant has_changes(old survey, survey, changes[..index])

    survey.tree.grant(change.folder, change.rights)
  }

  survey
}

// Whether the changes open a folder that the survey couldn't see into.
pub fn uncovers_more(survey: Survey, changes: [Change]) -> Bool {
  changes.any(change => change.rights.list or opens_closed(survey, change))
}

fn opens_closed(survey: Survey, change: Change) -> Bool {
  change.rights.search and survey.tree.entries[change.folder].access.search is :no
}

// Returns the first target whose outcome can't be predicted once the changes are made. Either the
// survey lost track of its path, or the changes may let the tool through a link that the survey
// wasn't allowed to follow. `prediction` is for after the changes.
pub fn first_unpredictable(survey: Survey, changes: [Change], prediction: Prediction) -> Size? {
  opens_a_way = changes.any(change => opens_closed(survey, change))
  for index, outcome in prediction.outcomes {
    // The kernel may have forbidden the link only for a folder that's open by then.
    was_forbidden = survey.targets[index].aim is :empty_behind(_, _, :stuck(:link_forbidden))
    may_follow = was_forbidden and opens_a_way and outcome.arrives is not :no
    if outcome.loses_track or may_follow { return index }
  }

  none
}

// What the tool does once the changes are made.
pub data Outlook {
  entered: Set<Id>,        // the folders that it would try to empty
  is_removed: List<Bool>,  // by Id, and only if that's sure
}

// `prediction` is for after the changes, and `unpredictable` is from `first_unpredictable`.
pub fn outlook(survey: Survey, prediction: Prediction, unpredictable: Size?) -> Outlook {
  claim every id, is_removed in result.is_removed {
    not is_removed or any outcome in prediction.outcomes { outcome.removed.has(id) }
  }

  // An unpredictable target could stop the tool, or cut the path of a later one.
  predictable_count = unpredictable else prediction.outcomes.size
  var is_removed = List.filled(survey.tree.entries.size, false)
  for index, outcome in prediction.outcomes {
    is_sure = index < predictable_count
      or (survey.habits.on_error is :skip and is_direct(survey.tree, survey.targets[index]))
    if not is_sure { continue }
    for id in outcome.removed { is_removed[id] = true }
  }

  Outlook { entered: prediction.entered(), is_removed }
}

// Whether no step of a target's path can go while anything of the target is left.
fn is_direct(tree: Tree, target: Target) -> Bool {
  top = target.aim.top() else return false
  target.way.filter_map(step => step.entry).all(id => id == top or tree.is_below(id, top))
}

const every_right = Rights { list: true, write: true, search: true }

fn changes_among(survey: Survey, wanted: [Rights]) -> List<Change> {
  claim every change in result { is_possible_in(survey, change) }
  claim gives_wanted(survey, wanted, result, survey.tree.entries.size)

  var changes = List<Change>()
  for folder, entry in survey.tree.entries {
    invariant every change in changes { change.folder < folder and is_possible_in(survey, change) }

    rights = missing_rights(survey.user, entry, wanted[folder])
    if rights != Rights {} { changes.push(Change { folder, rights }) }
  }

  changes
}

// Returns those of the wanted rights that the user lacks and can give themselves. If the mode has
// the bit already, something else is denying it.
fn missing_rights(user: User, entry: Entry, wanted: Rights) -> Rights {
  stat = entry.stat else return Rights {}
  can_chmod = stat.owner == user.id and not entry.is_immutable and entry.disk is :writable
  if entry.kind is not :folder or not can_chmod { return Rights {} }

  // A capability that gets the user in doesn't count when they remove a name.
  wants_search = wanted.write or (wanted.search and entry.access.search is not :yes)
  lacks_search = entry.access.search is :no or entry.access.is_split is :yes
  Rights {
    list: wanted.list and entry.access.list is :no and (stat.mode & 0o400) == 0,
    write: wanted.write and entry.access.write is :no and (stat.mode & 0o200) == 0,
    search: wants_search and lacks_search and (stat.mode & 0o100) == 0,
  }
}

fn rights_relied_on(survey: Survey, prediction: Prediction) -> List<Rights> {
  claim covers_outcomes(result, survey, prediction.outcomes, prediction.outcomes.size)

  var relied = List.filled(survey.tree.entries.size, Rights {})
  for index, outcome in prediction.outcomes {
    rely_on_target(edit relied, survey, survey.targets[index], outcome)
  }

  relied
}

fn rely_on_target(edit relied: [Rights], survey: Survey, target: Target, outcome: Outcome) {
  proved require relied.size == survey.tree.entries.size
  claim has_grown(old relied, relied)
  claim every id in outcome.removed { covers_entry(relied, survey.tree, target, id) }
  claim outcome.removed.is_empty() or covers_path(relied, target)

  gets_past = survey.habits.on_error is :stop and may_be_ignored(survey.habits, outcome)
  if not gets_past and not is_worth_reaching(survey, target, outcome) { return }

  rely_on_way(edit relied, target.way)
  if target.aim is :empty_behind(link, onward, end) {
    rely_on_way(edit relied, onward)

    // The link stays either way, but in a read-only folder the tool can't ignore the error.
    if gets_past and end is :folder(_) { relied[survey.tree.parents[link]].write = true }
  }

  for id in outcome.entered_unlisted {
    if failed_to_list(survey.tree, id) { relied[id] = every_right }
  }

  going = outcome.removed + outcome.doubted
  for index, id in going {
    invariant every done in going[..index] { covers_entry(relied, survey.tree, target, done) }

    rely_on_entry(edit relied, survey.tree, target, id)
  }
}

fn rely_on_way(edit relied: [Rights], way: Way) {
  claim has_grown(old relied, relied) and covers_way(relied, way)

  for step in way { relied[step.folder].search = true }
}

fn rely_on_entry(edit relied: [Rights], tree: Tree, target: Target, id: Id) {
  proved require relied.size == tree.entries.size
  claim has_grown(old relied, relied) and covers_entry(relied, tree, target, id)

  parent = tree.parents[id]
  relied[parent] = Rights { ..relied[parent], write: true, search: true }

  // The tool has to go down through each folder above, even one that loses nothing itself.
  top = target.aim.top() else return
  if not tree.is_below(top, id) { return }

  var at = id
  while at > top {
    invariant every folder in 0..relied.size {
      if folder != id and tree.is_within(folder, id) {
        (folder != at and tree.is_within(folder, at))
          or (relied[folder].list and relied[folder].search)
      }
    }

    at = tree.parents[at]
    relied[at] = Rights { ..relied[at], list: true, search: true }
  }
}

// Whether anything may come of getting to the end of a target's path.
fn is_worth_reaching(survey: Survey, target: Target, outcome: Outcome) -> Bool {
  if not (outcome.removed.is_empty() and outcome.doubted.is_empty()) { return true }
  if outcome.entered_unlisted.any(id => failed_to_list(survey.tree, id)) { return true }

  // The kernel also forbids a link whose own path goes through a closed folder.
  is_end_unseen = target.aim is :stuck(:unknown)
    or target.aim is :empty_behind(_, _, :stuck(:unknown | :link_forbidden))
  outcome.arrives is not :no and (is_end_unseen or may_be_ignored(survey.habits, outcome))
}

// Whether the survey tried to list a folder and failed. It doesn't try a second mount, or an entry
// that it couldn't examine.
fn failed_to_list(tree: Tree, folder: Id) -> Bool {
  tree.entries[folder].contents is :unreadable | :list_failed
}

// A path that leads nowhere matters too, if the tool would pass over it, since it would complain of
// a closed folder on the way.
fn may_be_ignored(habits: Habits, outcome: Outcome) -> Bool {
  habits.ignores_missing
    and outcome.complains is not :yes
    and outcome.refusals.any(refusal => looks_missing(refusal.reason))
}
