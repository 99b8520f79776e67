// Which files' contents go with their names. Data is lost only when its last hard link is.
part last_names_proofs

import ./chance { Chance }
import ./ledger { Ledger }
import ./predict { Prediction, may_enter_unlisted, predict }
import ./survey { Survey }
import ./tree { FileId, Id, Stat, Tree, file_of }

// A regular file that loses at least one name, or may.
pub data Loss {
  stat: Stat,
  going: List<Id>,    // its names that are removed or uncertain
  staying: List<Id>,  // its other names, as far as the survey has met them
  kept_name: Id?,     // a name that's kept and stays, by its id in the kept tree
  is_lost: Chance,
}

// A kept name that stays, for each file that has one.
pub type KeptNames = Map<FileId, Id>

// The largest files come first.
pub fn losses(prediction: Prediction, kept_names: KeptNames = Map()) -> List<Loss> {
  // Every file that loses a name, or may, is there.
  claim every id, gone in prediction.ledger.gone {
    if gone != :no and file_named(prediction.ledger.tree, id) is some(file) {
      any loss in result { file_of(loss.stat) == file and loss.going.has(id) }
    }
  }

  // It's there once, with all of its names and the truth about its data.
  claim has_each_file_once(result)
  claim every loss in result {
    may_remove_unseen = any outcome in prediction.outcomes {
      outcome.loses_track or not outcome.entered_unlisted.is_empty()
    }

    has_its_names(prediction.ledger, loss)
      and has_its_fate(prediction.ledger, loss, may_remove_unseen)
  }

  claim every loss in result { loss.kept_name == kept_names.get(file_of(loss.stat)) }

  // Any entry that the survey hasn't met could be a hard link to a file that it has.
  may_remove_unseen = prediction.may_remove_unseen()
  ledger = prediction.ledger
  files = names_by_file(ledger.tree)
  var found = List<Loss>()
  for file, (stat, names) in files {
    invariant every loss in found {
      has_its_names(ledger, loss) and has_its_fate(ledger, loss, may_remove_unseen)
    }

    invariant every loss in found { not _rest.has(file_of(loss.stat)) }
    invariant has_each_file_once(found)
    invariant every id, gone in ledger.gone {
      if gone != :no and file_named(ledger.tree, id) is some(done) and not _rest.has(done) {
        any loss in found { file_of(loss.stat) == done and loss.going.has(id) }
      }
    }

    if loss_of(ledger, stat, names, kept_names.get(file), may_remove_unseen) is some(loss) {
      found.push(loss)
    }
  }

  found.sort_by_int(loss => -loss.stat.bytes)
  found
}

// A folder that the survey failed to list may hold any file's other names. So if the tool may enter
// one, for any target, a file is called safe only if one of the names that the survey met stays,
// or a kept one does.
pub proof fn unlisted_folders_leave_data_in_doubt(
  survey: Survey,
  index: Int,
  kept_names: KeptNames,
) {
  require may_enter_unlisted(survey, predict(survey).outcomes, index)
  claim every loss in losses(predict(survey), kept_names) {
    loss.is_lost != :no or not loss.staying.is_empty() or kept_names.has(file_of(loss.stat))
  }
}

// Returns none if the file keeps all of its names.
fn loss_of(
  ledger: Ledger,
  stat: Stat,
  names: [Id],
  kept_name: Id?,
  may_remove_unseen: Bool,
) -> Loss? {
  proved require is_group(ledger.tree, stat, names, ledger.gone.size)
  claim every id in names {
    if ledger.gone[id] != :no { result is some(loss) and loss.going.has(id) }
  }

  claim if result is some(loss) {
    loss.stat == stat and loss.kept_name == kept_name and has_its_names(ledger, loss)
  }

  claim if result is some(loss) { has_its_fate(ledger, loss, may_remove_unseen) }

  going = names.filter(id => ledger.gone[id] is not :no)
  if going.is_empty() { return none }

  staying = names.filter(id => ledger.gone[id] is :no)
  fates = names.map(id => ledger.gone[id])
  is_lost = loses_last_name(stat.links, fates, kept_name is not none, may_remove_unseen)

  proof counts_agree(ledger.gone, names)
  prove fates.count(each => each != :no) == going.size
  prove fates.count(each => each == :yes) == going.count(id => ledger.gone.get(id) == :yes)
  prove fates.count(each => each == :yes) <= going.size
  prove fates.has(:no) == not staying.is_empty()
  prove (is_lost == :yes) == (fates.count(each => each == :yes) >= stat.links)
  prove (is_lost == :no)
    == (going.size < stat.links
      and (fates.has(:no) or kept_name is not none or not may_remove_unseen))
  Loss { stat, going, staying, kept_name, is_lost }
}

// Groups the names of regular files.
fn names_by_file(tree: Tree) -> Map<FileId, (Stat, List<Id>)> {
  claim groups_names(tree, result, tree.entries.size)

  var files = Map<FileId, (Stat, List<Id>)>()
  for id, entry in tree.entries {
    invariant groups_names(tree, files, id)

    if entry.kind is :file and entry.stat is some(stat) {
      files.get_or_insert(stat.file_id(), (stat, [])).1.push(id)
    }
  }

  files
}

// `gone` has an answer for each name that the survey has met, out of `links` in all. A kept name
// is sure to stay, whether or not it's among those.
fn loses_last_name(
  links: Int,
  gone: [Chance],
  has_kept_name: Bool,
  may_remove_unseen: Bool,
) -> Chance {
  // Data is called safe only if some name is sure to stay, or is out of the targets' reach.
  claim if result == :no {
    gone.has(:no) or (gone.size < links and (has_kept_name or not may_remove_unseen))
  }

  // If the link count is right, it's called lost exactly when every name is met and removed.
  claim if gone.size <= links {
    (result == :yes) == (gone.size == links and gone.all(each => each == :yes))
  }

  if gone.count(each => each == :yes) >= links { return :yes }
  if may_remove_unseen and not has_kept_name and not gone.has(:no) { return :maybe }
  if gone.count(each => each != :no) >= links { :maybe } else { :no }
}

// The last two arguments are `has_kept_name` and `may_remove_unseen`.
test loses_last_name {
  1, [Chance.yes], false, false         => :yes
  2, [Chance.yes], false, false         => :no
  2, [Chance.yes], false, true          => :maybe
  2, [Chance.yes], true, true           => :no
  2, [Chance.yes, :no], false, false    => :no
  2, [Chance.yes, :maybe], false, false => :maybe
  2, [Chance.yes, :yes], false, false   => :yes
}
