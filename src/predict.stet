// Plays the removal through on the survey, one target after another.
part predict_proofs

import ./chance { Chance, at_most, both, either, opposite }
import ./ledger { Ledger }
import ./permission { Denial, chance_of, may_remove }
import ./reach {
  is_allowed, is_entered, is_finished, is_found, is_leaf, is_listed, is_met, is_mounted_twice,
  is_on_path, is_open, is_path_safe, is_tried, is_unfollowed, may_hide_names, search_of,
}
import ./survey { DeadEnd, End, Objection, Survey, Target, Way }
import ./tree { Id, Tree }

// There's one outcome for each target.
pub data Prediction { ledger: Ledger, outcomes: List<Outcome> }

pub data Outcome {
  starts: Chance = :yes,  // whether the tool gets to this target
  arrives: Chance = :no,  // whether it gets to the end of the path
  removed: List<Id> = [],
  doubted: List<Id> = [],  // entries that this target made uncertain
  entered: List<Id> = [],  // the folders that it may try to empty, and entries that may be folders
  // These are the two ways in which the tool may go where the survey didn't see.
  entered_unlisted: List<Id> = [],  // those of `entered` that the survey hasn't listed
  loses_track: Bool = false,  // whether it may get further along the path than the survey did
  refusals: List<Refusal> = [],
  complains: Chance = :no,  // whether the tool reports an error
}

// Whether the tool may remove entries that the survey has never met.
pub fn Outcome.may_remove_unseen(self) -> Bool { @loses_track or not @entered_unlisted.is_empty() }

// A refusal has no entry if the path doesn't lead to one.
pub data Refusal { entry: Id?, reason: Reason, chance: Chance }

pub type Reason =
  | denied(Denial)
  | dead_end(DeadEnd)
  | objection(Objection)
  | closed           // a folder on the way can't be entered
  | already_removed  // an earlier target took a step of the way
  | cut_own_path     // emptying the target took a step of the way to it
  | link_with_slash
  | other_disk
  | seen_twice
  | unreadable
  | list_failed
  | unknown

// Whether the error is "no such file" or "not a directory", which `rm -f` keeps to itself.
pub fn looks_missing(reason: Reason) -> Bool {
  match reason {
    :dead_end(dead_end) => dead_end is :missing | :not_folder
    :objection(objection) => objection is :slash_after_file
    :already_removed | :cut_own_path | :link_with_slash => true
    :denied(_) | :closed | :other_disk | :seen_twice | :unreadable | :list_failed | :unknown =>
      false
  }
}

pub fn predict(survey: Survey) -> Prediction {
  claim identical(result.ledger.tree, survey.tree)

  // Nothing is called removed unless the kernel would allow it, and a target leads the tool to it.
  claim every id, gone in result.ledger.gone {
    if gone == :yes {
      is_allowed(survey, id) == :yes
        and any target in survey.targets { is_tried(survey, target, id) == :yes }
    }
  }

  // Nothing is called uncertain if it's sure to be refused or left alone.
  claim every id, gone in result.ledger.gone {
    if gone == :maybe and not is_mounted_twice(survey.tree, id) {
      is_allowed(survey, id) != :no
        and any target in survey.targets { is_tried(survey, target, id) != :no }
    }
  }

  // Each removal is put down to a target that leads to it.
  claim result.outcomes.size == survey.targets.size
  claim every id, gone in result.ledger.gone {
    gone != :yes or is_put_down(survey, result.outcomes, id)
  }

  // A target is said to remove only what's called removed.
  claim every id, gone in result.ledger.gone {
    gone == :yes or every outcome in result.outcomes { not outcome.removed.has(id) }
  }

  // Whatever goes is seen, and so it's counted. take_survey gives a complete survey.
  claim if survey.is_complete() {
    every id, gone in result.ledger.gone {
      is_doubted = gone == :maybe and not is_mounted_twice(survey.tree, id)
      if gone == :yes or is_doubted { survey.tree.entries[id].is_seen }
    }
  }

  // A file that a target leads to, and that the kernel lets go, is never passed off as remaining.
  claim every index, target in survey.targets {
    if is_path_safe(survey, index) {
      every id, gone in result.ledger.gone {
        goes = both(is_tried(survey, target, id), is_allowed(survey, id))
        if is_leaf(survey.tree, id) { at_most(both(is_finished(survey, index), goes), gone) }
      }
    }
  }

  // A target owns up if it may take the tool into a folder that the survey hasn't listed.
  claim every index, outcome in result.outcomes {
    if may_enter_unlisted(survey, result.outcomes, index) { outcome.may_remove_unseen() }
  }

  // It names each such folder.
  claim every index, outcome in result.outcomes {
    every id in 0..survey.tree.entries.size {
      if may_enter(survey, result.outcomes, index, id) { outcome.entered_unlisted.has(id) }
    }
  }

  // It loses track just when the tool may get further along its path than the survey did.
  claim every index, outcome in result.outcomes {
    outcome.loses_track == may_outrun_survey(survey, result.outcomes, index)
  }

  var run = Run { survey, ledger: Ledger.new(survey.tree) }, outcomes = List<Outcome>()
  var starts = Chance.yes
  for index, target in survey.targets {
    invariant is_finished(survey, index) == :no or starts == :yes
    invariant run.has_removed_at_most(index) and run.has_removed_at_least(index)
    invariant outcomes.size == index and (starts == :no) == has_stopped(survey, outcomes, index)
    invariant every id, gone in run.ledger.gone {
      (gone == :yes) == is_removed_before(outcomes, index, id)
    }

    invariant every done, outcome in outcomes {
      every id in 0..survey.tree.entries.size {
        if may_enter(survey, outcomes, done, id) { outcome.entered_unlisted.has(id) }
      }
    }

    run.outcome.starts = starts
    run.attempt(target, starts)
    if survey.habits.on_error is :stop { starts = both(starts, opposite(run.outcome.complains)) }
    outcomes.push(replace(edit run.outcome, Outcome {}))
  }

  proof tried_is_seen(survey)
  Prediction { ledger: run.ledger, outcomes }
}

pub spec fn is_put_down(survey: Survey, outcomes: [Outcome], id: Id) -> Bool {
  any index, outcome in outcomes {
    outcome.removed.has(id)
      and survey.targets.get(index) is some(target)
      and is_tried(survey, target, id) == :yes
  }
}

// Whether a target may take the tool into a folder that the survey hasn't listed.
pub spec fn may_enter_unlisted(survey: Survey, outcomes: [Outcome], index: Int) -> Bool {
  survey.targets.get(index) is some(target)
    and not is_cut_off(survey, outcomes, index)
    and any id in 0..survey.tree.entries.size {
      may_hide_names(survey.tree, id) and is_entered(survey, target, id) != :no
    }
}

// The same, for one such folder.
pub spec fn may_enter(survey: Survey, outcomes: [Outcome], index: Int, id: Int) -> Bool {
  survey.targets.get(index) is some(target)
    and not is_cut_off(survey, outcomes, index)
    and may_hide_names(survey.tree, id)
    and is_entered(survey, target, id) != :no
}

// Whether the tool may get to the place where the survey lost track of a target's path.
pub spec fn may_outrun_survey(survey: Survey, outcomes: [Outcome], index: Int) -> Bool {
  survey.targets.get(index) is some(target)
    and not is_cut_off(survey, outcomes, index)
    and is_unfollowed(survey.tree, target)
}

// Whether an earlier target is sure to stop the tool, or to remove a step of this one's path.
pub spec fn is_cut_off(survey: Survey, outcomes: [Outcome], index: Int) -> Bool {
  has_stopped(survey, outcomes, index)
    or (survey.targets.get(index) is some(target) and any id in 0..survey.tree.entries.size {
      is_on_path(target, id) and is_removed_before(outcomes, index, id)
    })
}

pub spec fn has_stopped(survey: Survey, outcomes: [Outcome], index: Int) -> Bool {
  survey.habits.on_error == :stop
    and any earlier, outcome in outcomes { earlier < index and outcome.complains == :yes }
}

pub spec fn is_removed_before(outcomes: [Outcome], index: Int, id: Id) -> Bool {
  any earlier, outcome in outcomes { earlier < index and outcome.removed.has(id) }
}

pub fn Prediction.complains(self) -> Chance {
  var complains = Chance.no
  for outcome in @outcomes { complains = either(complains, outcome.complains) }
  complains
}

pub fn Prediction.may_remove_unseen(self) -> Bool {
  @outcomes.any(outcome => outcome.may_remove_unseen())
}

// The folders that the tool may try to empty.
pub fn Prediction.entered(self) -> Set<Id> {
  var folders = Set<Id>()
  for outcome in @outcomes { folders.extend(outcome.entered) }
  folders
}

// Returns the index of the first target that may take the tool where the survey can't follow.
pub fn Prediction.first_unfollowed(self) -> Size? {
  @outcomes.find_where(outcome => outcome.loses_track)
}

// In its methods, `reach` is the chance that the tool gets as far as that step.
type Run {
  survey: read Survey,
  ledger: Ledger,
  outcome: Outcome = Outcome {},
  ceiling: Chance = :yes,  // No removal is recorded as surer than this.
}
  claim identical(@ledger.tree, @survey.tree)

fn Run.attempt(edit self, target: Target, started: Chance) {
  proved require @ceiling == :yes
  claim @follows(old self)
  claim every id in 0..@ledger.gone.size {
    @is_justified(old self, id, is_tried(@survey, target, id))
  }

  claim if every id, gone in old @ledger.gone { gone == :no or not is_on_path(target, id) } {
    every id in 0..@ledger.gone.size {
      @is_admitted(id, both(both(started, order_allows(@survey)), is_tried(@survey, target, id)))
    }
  }

  spec sets_out = started != :no and not (old self).is_path_cut(target)
  claim if sets_out {
    every id in 0..@ledger.gone.size { @owns_up(id, is_entered(@survey, target, id)) }
  }

  claim @outcome.loses_track
    == (old @outcome.loses_track or (sets_out and is_unfollowed(@survey.tree, target)))

  reach = @travel(target.way, started)
  @outcome.arrives = reach
  if reach is :no { return }

  match target.aim {
    :remove(id) => {
      @empty_target(id, reach)
      @remove_name(id, @come_back(target.way, id, reach))
    }
    :empty(id) => {
      @empty_target(id, reach)
      @refuse(id, :objection(:dots), reach)
    }
    :empty_behind(link, onward, end) => @empty_behind(target.way, link, onward, end, reach)
    :refuse(id, objection) => @refuse(id, :objection(objection), reach)
    :stuck(:unknown) => @lose_track(none, :dead_end(:unknown))
    :stuck(dead_end) => @refuse(none, :dead_end(dead_end), reach)
  }
}

// The tool goes on where the survey can't follow, and may or may not meet an error there.
fn Run.lose_track(edit self, entry: Id?, reason: Reason) {
  @outcome.loses_track = true
  @refuse(entry, reason, :maybe)
}

// Returns the chance of getting to the end of the way, as things stand.
fn Run.travel(edit self, way: Way, started: Chance) -> Chance {
  claim @removes_nothing(old self)
  claim at_most(result, is_open(@survey.tree, way))
  claim if @is_intact(way) { result == both(started, is_open(@survey.tree, way)) }
  claim (result == :no) == (started == :no or is_open(@survey.tree, way) == :no or @is_cut(way))

  var reach = started
  for step in way {
    search = @survey.tree.entries[step.folder].access.search
    @refuse(step.folder, :closed, both(reach, opposite(search)))
    reach = both(reach, search)

    id = step.entry else continue
    @refuse(id, :already_removed, both(reach, @ledger.gone[id]))
    reach = both(reach, opposite(@ledger.gone[id]))
  }

  reach
}

// Once a folder is emptied, the tool removes the target by the path that was typed. That fails for
// a path such as a/b/../../a, which ran through what was inside.
fn Run.come_back(edit self, way: Way, emptied: Id, reach: Chance) -> Chance {
  claim @removes_nothing(old self)
  claim at_most(result, reach)
  claim if is_leaf(@survey.tree, emptied) { result == reach }

  var is_cut = Chance.no
  for step in way {
    if step.entry is some(id) and @survey.tree.is_below(emptied, id) {
      proof within_a_child(@survey.tree, emptied, id)
      is_cut = either(is_cut, @ledger.gone[id])
    }
  }

  @refuse(emptied, :cut_own_path, both(reach, is_cut))
  both(reach, opposite(is_cut))
}

// The slash makes the tool take the link for the folder behind it. It empties that folder, and then
// asks the kernel to remove the link as a folder, which never works.
fn Run.empty_behind(edit self, way: Way, link: Id, onward: Way, end: End, reach: Chance) {
  proved require @ceiling == :yes

  arrives = both(reach, @is_passable(onward))
  :folder(folder) = end else {
    is_unknown = end == :stuck(:unknown) and arrives is not :no
    return if is_unknown {
      @lose_track(link, :unknown)
    } else {
      @refuse(link, :link_with_slash, reach)
    }
  }

  @refuse(link, :link_with_slash, both(reach, opposite(arrives)))
  if arrives is :no { return }

  @empty_target(folder, arrives)
  returns = @come_back(way, folder, arrives)
  match @ruling(link) {
    :allowed => @refuse(link, :link_with_slash, returns)
    :denied(denial) => @refuse(link, :denied(denial), returns)
    :unknown => @refuse(link, :unknown, both(returns, :maybe))
  }
}

fn Run.is_passable(self, way: Way) -> Chance {
  claim at_most(result, is_open(@survey.tree, way))
  claim if @is_intact(way) { result == is_open(@survey.tree, way) }
  claim (result == :no) == (is_open(@survey.tree, way) == :no or @is_cut(way))

  var passable = Chance.yes
  for step in way {
    passable = both(passable, @survey.tree.entries[step.folder].access.search)
    if step.entry is some(id) { passable = both(passable, opposite(@ledger.gone[id])) }
  }

  passable
}

fn Run.empty_target(edit self, folder: Id, reach: Chance) {
  proved require @ceiling == :yes
  claim @empties_at_most(old self, folder, reach)
  claim @empties_at_least(folder, both(order_allows(@survey), reach))
  claim @owns_up_within(folder, reach)

  if @survey.habits.on_error is :skip { return @empty(folder, reach) }

  // What a tool removes before its first error depends on the order that it works in, which nobody
  // promises. So nothing is sure until a first pass has met no error.
  @ceiling = :maybe
  @empty(folder, reach)
  @ceiling = :yes
  if @outcome.complains is not :no or reach is not :yes { return }

  @empty(folder, reach)
  @outcome.doubted.retain(id => @ledger.gone[id] is :maybe)
}

fn Run.empty(edit self, folder: Id, reach: Chance) {
  claim @empties_at_most(old self, folder, reach)
  claim @empties_at_least(folder, both(@ceiling, reach))
  claim @owns_up_within(folder, reach)

  proof found_through_children(@survey, folder)

  tree = @survey.tree
  access = tree.entries[folder].access
  lists = both(reach, access.list)
  if lists is :no or tree.entries[folder].kind is :file | :link | :special { return }

  @outcome.entered.push(folder)
  if tree.entries[folder].contents is not :listed { @outcome.entered_unlisted.push(folder) }
  if tree.entries[folder].kind is :unknown { return }

  if tree.entries[folder].contents is :same_as(first) {
    @refuse(folder, :seen_twice, :maybe)
    return @doubt_contents(first)
  }

  for index, child in tree.children[folder] {
    // It never takes more than the folder allows, and has finished with the earlier children.
    invariant @empties_at_most(old self, folder, reach)
    invariant @empties_branches(folder, tree.children[folder][..index], both(@ceiling, reach))
    invariant every id in 0..@ledger.gone.size {
      if id == folder or tree.children[folder][..index].any(done => tree.is_within(done, id)) {
        @owns_up(id, both(reach, is_listed(@survey, folder, id)))
      }
    }

    proof step_down(self, child)

    if @ledger.gone[child] is :yes { continue }
    if @survey.habits.stays_on_disk and tree.is_folder_on_other_disk(child) {
      @refuse(child, :other_disk, lists)
      continue
    }

    @empty(child, both(lists, access.search))
    @remove_name(child, lists)
  }
}

fn Run.remove_name(edit self, id: Id, reach: Chance) {
  claim @stays_on_track(old self)
  claim every other, gone in @ledger.gone { other == id or gone == (old self).ledger.gone[other] }
  claim @is_justified(old self, id, reach) and @is_admitted(id, both(@ceiling, reach))

  entry = @survey.tree.entries[id]
  is_empty = @ledger.is_empty(id)
  ruling = @ruling(id)

  // If the tool got inside, it has complained of what stays, and doesn't try the folder itself.
  if entry.contents is :listed and is_empty is :no and ruling != :denied(:parent_closed) { return }

  tries = both(reach, opposite(@ledger.gone[id]))
  match ruling {
    :allowed => {
      is_refused = both(tries, opposite(is_empty))
      if entry.contents is :unreadable { @refuse(id, :unreadable, is_refused) }
      if entry.contents is :list_failed { @refuse(id, :list_failed, is_refused) }
    }
    :denied(denial) => @refuse(id, :denied(denial), tries)
    :unknown => @refuse(id, :unknown, both(tries, :maybe))
  }

  @record(id, both(reach, chance_of(ruling)))
}

// The tool is emptying this folder from another mount, where the permissions may differ.
fn Run.doubt_contents(edit self, folder: Id) {
  claim @only_doubts(old self, folder)

  for child in @survey.tree.children[folder] {
    proof step_down(self, child)

    @doubt_contents(child)
    @record(child, :maybe)
  }
}

fn Run.record(edit self, id: Id, works: Chance) {
  before = @ledger.gone[id]
  @ledger.remove(id, both(@ceiling, works))
  if @ledger.gone[id] == before { return }
  if @ledger.gone[id] is :yes { @outcome.removed.push(id) } else { @outcome.doubted.push(id) }
}

fn Run.ruling(self, id: Id) -> permission.Ruling {
  tree = @survey.tree
  may_remove(@survey.user, tree.entries[tree.parents[id]], tree.entries[id])
}

fn Run.refuse(edit self, entry: Id?, reason: Reason, chance: Chance) {
  if chance is :no { return }
  @outcome.refusals.push(Refusal { entry, reason, chance })
  if @survey.habits.ignores_missing and looks_missing(reason) { return }
  @outcome.complains = either(@outcome.complains, chance)
}
