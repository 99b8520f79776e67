// What a predicted removal does to the entries that the user wants to keep.
part harm_proofs

import ./chance { Chance }
import ./keeping { Kept }
import ./last_names { KeptNames }
import ./predict { Outcome, Prediction, is_removed_before }
import ./resolve { Lead }
import ./same_name
import ./tree { FileId, Id, Tree, file_of }

pub table Harm | label: Str {
  gone         | "gone"
  broken       | "broken"
  thinned      | "thinned"
  at_risk      | "at-risk"
}

pub type Cause =
  | removes(Id)
  | may_remove(Id)
  | may_empty(Id)  // a folder that the survey hasn't listed
  | contents_unknown
  | kind_unknown
  | link_forbidden
  | link_unknown

pub data Finding { harm: Harm, cause: Cause }

// The lists are indexed by the ids of the kept tree.
pub data Verdict {
  kept: read Kept,
  gone: List<Chance>,
  findings: List<Finding?>,  // none for an entry that's unharmed, or isn't kept
  unfollowed: Size?,
}

pub fn Verdict.finds_harm(self) -> Bool { @findings.any(finding => finding is not none) }

// The kept hard links that are sure to stay. There are none if nothing is kept.
pub fn staying_names(verdict: Verdict?) -> KeptNames {
  claim every file, id in result { verdict is some(each) and is_staying_name(each, file, id) }

  var names = KeptNames()
  given = verdict else return names
  for id, entry in given.kept.tree.entries {
    stays = given.kept.is_kept[id] and given.gone[id] is :no
    if stays and entry.kind is :file and entry.stat is some(stat) and stat.links > 1 {
      _ = names.get_or_insert(stat.file_id(), id)
    }
  }

  names
}

// `unfollowed` is the first target that may take the tool where the survey can't follow. There's no
// survey beside one, but the suggested mode changes can get the tool that far.
pub fn judge(kept: Kept, prediction: Prediction, unfollowed: Size? = none) -> Verdict {
  from kept

  claim result.gone.size == kept.tree.entries.size and result.findings.size == result.gone.size

  // The survey's entries have their predicted fates, and no other is taken to be removed.
  claim if unfollowed is none { extends_fates(result.gone, kept.tree, prediction) }

  // Beside a target that can't be followed, nothing is sure but what the earlier ones remove.
  claim if unfollowed is some(index) {
    every id, gone in result.gone {
      gone == if is_removed_before(prediction.outcomes, index, id) { :yes } else { :maybe }
    }
  }

  // Each kept entry gets the first harm that applies, and no other entry gets any.
  claim every id, finding in result.findings {
    finding?.harm
      == if kept.is_kept[id] { harm_due(kept, prediction, result.gone, id) } else { none }
  }

  // What has no warning is sure to stay, and so is all that it needs if it's a link.
  claim every id, finding in result.findings {
    if kept.is_kept[id] and finding is none {
      result.gone[id] == :no and every step in steps_of(kept, id) { result.gone.get(step) == :no }
    }
  }

  // The cause of a sure harm is sure to be removed.
  claim every finding in result.findings {
    if finding is some(found) and found.harm != :at_risk {
      found.cause is :removes(id) and result.gone.get(id) == :yes
    }
  }

  tree = kept.tree
  is_entered = entered_unlisted(tree, prediction)
  gone = if unfollowed is some(index) {
    sure_only_of(tree, prediction.outcomes[..index])
  } else {
    chances_of_going(tree, prediction, is_entered)
  }

  removed = tree.find_within(gone.map(each => each is :yes))
  doubted = tree.find_within(List.filled_by(gone.size, id => gone[id] is :maybe or is_entered[id]))

  findings = List.filled_by(gone.size, id => {
    if kept.is_kept[id] { finding_on(kept, id, gone, removed, doubted) } else { none }
  })

  Verdict { kept, gone, findings, unfollowed }
}

fn entered_unlisted(tree: Tree, prediction: Prediction) -> List<Bool> {
  claim result.size == tree.entries.size
  claim every id, each in result { each == is_entered_unlisted(prediction, id) }

  var is_entered = List.filled(tree.entries.size, false)
  for outcome in prediction.outcomes {
    for id in outcome.entered_unlisted { is_entered[id] = true }
  }

  is_entered
}

// Gives the survey's entries their fates, and extends those to the entries that were met later.
fn chances_of_going(tree: Tree, prediction: Prediction, is_entered: [Bool]) -> List<Chance> {
  require prediction.ledger.gone.size <= tree.entries.size
  proved require is_entered.size == tree.entries.size
  proved require every id, each in is_entered { each == is_entered_unlisted(prediction, id) }
  claim result.size == tree.entries.size and extends_fates(result, tree, prediction)

  var gone = copy prediction.ledger.gone
  surveyed = prediction.ledger.tree.entries
  for id in surveyed.size..tree.entries.size {
    folder = tree.parents[id]
    may_go = if folder < surveyed.size {
      // What a listing didn't show is new, or is one of the listed names by another spelling.
      is_entered[folder]
        or surveyed[folder].contents is :listed
        or may_go_by_other_spelling(prediction, tree, id)
    } else {
      gone[folder] is :maybe
    }

    gone.push(if may_go { :maybe } else { :no })
  }

  gone
}

fn may_go_by_other_spelling(prediction: Prediction, tree: Tree, id: Id) -> Bool {
  ledger = prediction.ledger
  same_name.is_unsettled(tree, id) and ledger.tree.children[tree.parents[id]].any(other => {
    ledger.gone[other] is not :no and same_name.are_alike(tree.entries[id], tree.entries[other])
  })
}

// What these targets remove is gone, and anything else may be.
fn sure_only_of(tree: Tree, outcomes: [Outcome]) -> List<Chance> {
  claim result.size == tree.entries.size
  claim every id, gone in result {
    gone == if outcomes.any(outcome => outcome.removed.has(id)) { :yes } else { :maybe }
  }

  var gone = List.filled(tree.entries.size, Chance.maybe)
  for index, outcome in outcomes {
    for at, id in outcome.removed {
      invariant every other, chance in gone {
        is_removed = is_removed_before(outcomes, index, other) or outcome.removed[..at].has(other)
        chance == if is_removed { :yes } else { :maybe }
      }

      gone[id] = :yes
    }
  }

  gone
}

// `removed` and `doubted` give an entry at or below each one that surely goes, and one in doubt.
fn finding_on(kept: Kept, id: Id, gone: [Chance], removed: [Id?], doubted: [Id?]) -> Finding? {
  if gone[id] is :yes { return Finding { harm: :gone, cause: :removes(id) } }

  if kept.tree.entries[id].kind is :link and kept.leads[id] is :to(end, steps) {
    if steps.first_where(each => gone[each] is :yes) is some(step) {
      return Finding { harm: :broken, cause: :removes(step) }
    }

    if removed[end] is some(lost) { return Finding { harm: :thinned, cause: :removes(lost) } }
  }

  Finding { harm: :at_risk, cause: try doubt_about(kept, id, gone, doubted) }
}

fn doubt_about(kept: Kept, id: Id, gone: [Chance], doubted: [Id?]) -> Cause? {
  if gone[id] is :maybe { return :may_remove(id) }

  match kept.tree.entries[id].kind {
    :file | :special => none
    :unknown => :kind_unknown
    :folder => if is_examined(kept.tree, id) { none } else { :contents_unknown }
    :link => match kept.leads[id] {
      :nowhere => none
      :forbidden => :link_forbidden
      :unknown => :link_unknown
      :to(end, steps) => {
        if steps.first_where(each => gone[each] is :maybe) is some(step) {
          return :may_remove(step)
        }

        below = try doubted[end]
        if gone[below] is :maybe { :may_remove(below) } else { :may_empty(below) }
      }
    }
  }
}

// A folder that hides what it holds may hold a link to anything.
fn is_examined(tree: Tree, folder: Id) -> Bool {
  tree.entries[folder].contents is :listed
    and tree.children[folder].all(child => tree.entries[child].kind is not :unknown)
}
