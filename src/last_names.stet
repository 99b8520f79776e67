// Which files' contents go with their names. Data is lost only when its last hard link is.
import ./chance { Chance }
import ./ledger { Ledger }
import ./tree { Id, Stat }

// A regular file that loses at least one name, or may.
pub data Loss {
  stat: Stat,
  going: List<Id>,    // its names that are removed or uncertain
  staying: List<Id>,  // its other names, as far as the survey has met them
  is_lost: Chance,
}

// The largest files come first.
pub fn losses(ledger: Ledger) -> List<Loss> {
  var files = Map<(Int, Int), (Stat, List<Id>)>()
  for id, entry in ledger.tree.entries {
    if entry.kind is :file and entry.stat is some(stat) {
      files.get_or_insert((stat.device, stat.inode), (stat, [])).1.push(id)
    }
  }

  may_remove_unmet = may_remove_unmet_names(ledger)
  var found = List<Loss>()
  for _, (stat, names) in files {
    going = names.filter(id => ledger.gone[id] is not :no)
    if going.is_empty() { continue }

    staying = names.filter(id => ledger.gone[id] is :no)
    is_lost = loses_last_name(stat.links, names.map(id => ledger.gone[id]), may_remove_unmet)
    found.push(Loss { stat, going, staying, is_lost })
  }

  found.sort_by_int(loss => -loss.stat.bytes)
  found
}

// Whether the tool may remove files that the survey failed to examine. Any could be a hard link.
fn may_remove_unmet_names(ledger: Ledger) -> Bool {
  for id, entry in ledger.tree.entries {
    if entry.kind is :unknown and ledger.gone[id] is not :no { return true }
    if entry.contents is :unreadable | :list_failed and entry.access.list is not :no { return true }
  }

  false
}

// `gone` has an answer for each name that the survey has met, out of `links` in all.
fn loses_last_name(links: Int, gone: [Chance], may_remove_unmet: Bool = false) -> Chance {
  // Data is called safe only if some name is sure to stay, or is out of the targets' reach.
  claim if result == :no {
    gone.has(:no) or (gone.size < links and not may_remove_unmet)
  }

  // If the link count is right, it's called lost exactly when every name is met and removed.
  claim if gone.size <= links {
    (result == :yes) == (gone.size == links and gone.all(each => each == :yes))
  }

  if gone.count(each => each == :yes) >= links { return :yes }
  if may_remove_unmet and not gone.has(:no) { return :maybe }
  if gone.count(each => each != :no) >= links { :maybe } else { :no }
}

expect loses_last_name(1, [Chance.yes]) == :yes
expect loses_last_name(2, [Chance.yes]) == :no
expect loses_last_name(2, [Chance.yes, :no]) == :no
expect loses_last_name(2, [Chance.yes, :maybe]) == :maybe
expect loses_last_name(2, [Chance.yes, :yes]) == :yes
