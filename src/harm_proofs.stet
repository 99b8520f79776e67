// The terms for the claims on `judge` and `staying_names`.
part of harm

// Whether `gone` agrees with the prediction on the survey's entries. A later one is never sure to
// go, and may go if it's in a folder that the tool may enter unseen, or in a later one that may.
// Otherwise it stays, unless a listing has missed it or its folder can't be listed.
spec fn extends_fates(gone: [Chance], tree: Tree, prediction: Prediction) -> Bool {
  surveyed = prediction.ledger.gone.size
  gone.size <= tree.parents.size and every id, chance in gone {
    folder = tree.parents[id]
    is_exposed = if folder < surveyed {
      is_entered_unlisted(prediction, folder)
    } else {
      gone[folder] == :maybe
    }

    may_be_known = prediction.ledger.tree.entries.get(folder) is some(entry)
      and (entry.contents == :listed or tree.entries[folder].access.list != :yes)

    if id < surveyed {
      chance == prediction.ledger.gone[id]
    } else if is_exposed {
      chance == :maybe
    } else {
      chance == :no or (chance == :maybe and may_be_known)
    }
  }
}

spec fn is_entered_unlisted(prediction: Prediction, id: Int) -> Bool {
  any outcome in prediction.outcomes { outcome.entered_unlisted.any(folder => folder == id) }
}

spec fn is_staying_name(verdict: Verdict, file: FileId, id: Id) -> Bool {
  verdict.kept.is_kept.get(id) == true
    and verdict.gone.get(id) == :no
    and verdict.kept.tree.entries.get(id) is some(entry)
    and entry.stat is some(stat)
    and file_of(stat) == file
}

// The rules for the four harms, in order.
spec fn harm_due(kept: Kept, prediction: Prediction, gone: [Chance], id: Id) -> Harm? {
  if gone.get(id) == :yes { return :gone }
  if steps_of(kept, id).any(step => gone.get(step) == :yes) { return :broken }
  if any other, chance in gone { chance == :yes and is_behind(kept, id, other) } { return :thinned }

  may_happen = gone.get(id) == :maybe
    or steps_of(kept, id).any(step => gone.get(step) == :maybe)
    or any other, chance in gone {
      is_behind(kept, id, other) and (chance == :maybe or is_entered_unlisted(prediction, other))
    }

  if may_happen or is_obscure(kept, id) { :at_risk } else { none }
}

spec fn lead_of(kept: Kept, id: Id) -> Lead? {
  if kept.tree.entries.get(id)?.kind == :link { kept.leads.get(id) } else { none }
}

spec fn steps_of(kept: Kept, id: Id) -> [Id] {
  if lead_of(kept, id) is some(:to(_, steps)) { steps } else { [] }
}

// Whether `other` is where the link leads, or is below there.
spec fn is_behind(kept: Kept, link: Id, other: Int) -> Bool {
  lead_of(kept, link) is some(:to(end, _)) and kept.tree.is_within(end, other)
}

// Whether the survey couldn't examine the entry or what it holds, or couldn't follow it.
spec fn is_obscure(kept: Kept, id: Id) -> Bool {
  entries = kept.tree.entries
  entry = entries.get(id) else return true
  hides_contents = entry.contents != :listed
    or any child in kept.tree.children[id] { entries[child].kind == :unknown }

  entry.kind == :unknown
    or (entry.kind == :folder and hides_contents)
    or lead_of(kept, id) is some(:forbidden | :unknown)
}
