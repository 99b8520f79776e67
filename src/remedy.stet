// Finds the mode changes that would let the removal finish. It plays the removal again with all of
// the user's own folders unlocked, and keeps the changes which that run relied on.
import ./habits { Habits }
import ./permission { User }
import ./predict { Outcome, Prediction, looks_missing, predict }
import ./survey { Survey, Target }
import ./tree { Entry, Id, Rights, Tree }

// `chmod u+…` on one folder.
pub data Change { folder: Id, rights: Rights }

pub fn changes_needed(survey: Survey) -> List<Change> {
  // Each change opens one of the user's own folders, and only in ways that it's closed.
  claim every change in result {
    change.folder < survey.tree.entries.size
      and is_possible(survey.user, survey.tree.entries[change.folder], change.rights)
  }

  possible = changes_among(survey, List.filled(survey.tree.entries.size, every_right))
  if possible.is_empty() { return [] }

  unlocked = after(survey, possible)
  changes_among(survey, rights_relied_on(unlocked, predict(unlocked)))
}

// Returns the survey as it would be once the changes are made. What they uncover stays unknown.
pub fn after(take survey: Survey, changes: [Change]) -> Survey {
  for change in changes { survey.tree.grant(change.folder, change.rights) }
  survey
}

// Whether the changes open a folder that the survey couldn't see into.
pub fn uncovers_more(changes: [Change]) -> Bool {
  changes.any(change => change.rights.list or change.rights.search)
}

const every_right = Rights { list: true, write: true, search: true }

fn changes_among(survey: Survey, wanted: [Rights]) -> List<Change> {
  var changes = List<Change>()
  for folder, entry in survey.tree.entries {
    rights = missing_rights(survey.user, entry, wanted[folder])
    if rights != Rights {} { changes.push(Change { folder, rights }) }
  }

  changes
}

// Returns those of the wanted rights that the user lacks and can give themselves. If the mode has
// the bit already, something else is denying it.
fn missing_rights(user: User, entry: Entry, wanted: Rights) -> Rights {
  stat = entry.stat else return Rights {}
  can_chmod = stat.owner == user.id and not entry.is_immutable and entry.disk is :writable
  if entry.kind is not :folder or not can_chmod { return Rights {} }

  Rights {
    list: wanted.list and entry.access.list is :no and (stat.mode & 0o400) == 0,
    write: wanted.write and entry.access.write is :no and (stat.mode & 0o200) == 0,
    search: wanted.search and entry.access.search is :no and (stat.mode & 0o100) == 0,
  }
}

spec fn is_possible(user: User, entry: Entry, rights: Rights) -> Bool {
  entry.kind == :folder
    and entry.stat is some(stat)
    and stat.owner == user.id
    and (not rights.list or entry.access.list == :no)
    and (not rights.write or entry.access.write == :no)
    and (not rights.search or entry.access.search == :no)
}

fn rights_relied_on(survey: Survey, prediction: Prediction) -> List<Rights> {
  var relied = List.filled(survey.tree.entries.size, Rights {})
  for index, outcome in prediction.outcomes {
    target = survey.targets[index]
    gets_past = survey.habits.on_error is :stop and may_be_ignored(survey.habits, outcome)
    if not gets_past and not is_worth_reaching(survey.habits, target, outcome) { continue }

    for step in target.way { relied[step.folder].search = true }
    if target.aim is :empty_behind(link, onward, end) {
      for step in onward { relied[step.folder].search = true }

      // The link stays either way, but in a read-only folder the tool can't ignore the error.
      if gets_past and end is :folder(_) { relied[survey.tree.parents[link]].write = true }
    }

    for id in outcome.removed + outcome.doubted {
      parent = survey.tree.parents[id]
      relied[parent] = Rights { ..relied[parent], write: true, search: true }
      if target.aim.top() is some(top) { rely_on_descent(edit relied, survey.tree, top, id) }
    }

    for id in outcome.entered_unread { relied[id] = every_right }
  }

  relied
}

// The tool has to enter each folder from `top` down to an entry, even one that loses nothing
// itself.
fn rely_on_descent(edit relied: List<Rights>, tree: Tree, top: Id, id: Id) {
  if not tree.is_below(top, id) { return }

  var at = id
  while at > top {
    at = tree.parents[at]
    relied[at].search = true
  }
}

// Whether anything may come of getting to the end of a target's path.
fn is_worth_reaching(habits: Habits, target: Target, outcome: Outcome) -> Bool {
  if not (outcome.removed.is_empty() and outcome.doubted.is_empty()) { return true }
  if not outcome.entered_unread.is_empty() { return true }

  // The kernel also forbids a link whose own path goes through a closed folder.
  is_end_unseen = target.aim is :stuck(:unknown)
    or target.aim is :empty_behind(_, _, :stuck(:unknown | :link_forbidden))
  outcome.arrives is not :no and (is_end_unseen or may_be_ignored(habits, outcome))
}

// A path that leads nowhere matters too, if the tool would pass over it, since it would complain of
// a closed folder on the way.
fn may_be_ignored(habits: Habits, outcome: Outcome) -> Bool {
  habits.ignores_missing
    and outcome.complains is not :yes
    and outcome.refusals.any(refusal => looks_missing(refusal.reason))
}
