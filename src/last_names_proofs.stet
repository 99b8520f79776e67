// The terms for the claims on `losses`, and a lemma.
part of last_names

spec fn has_each_file_once(losses: [Loss]) -> Bool {
  every i in 0..losses.size {
    every j in 0..i { file_of(losses[i].stat) != file_of(losses[j].stat) }
  }
}

spec fn file_named(tree: Tree, id: Int) -> FileId? {
  entry = try tree.entries.get(id)
  if entry.kind == :file and entry.stat is some(stat) { file_of(stat) } else { none }
}

spec fn has_its_names(ledger: Ledger, loss: Loss) -> Bool {
  any entry in ledger.tree.entries { entry.kind == :file and entry.stat == loss.stat }
    and not loss.going.is_empty()
    and lists_once(loss.going, ledger.gone.size)
    and lists_once(loss.staying, ledger.gone.size)
    and every id, gone in ledger.gone {
      is_name = file_named(ledger.tree, id) == file_of(loss.stat)
      loss.going.has(id) == (is_name and gone != :no)
        and loss.staying.has(id) == (is_name and gone == :no)
    }
}

spec fn lists_once(ids: [Id], size: Int) -> Bool {
  every i, id in ids {
    id < size and every j in 0..i { ids[j] < id }
  }
}

// Data is called lost just when as many names are removed as it has. It's called safe only if a
// name stays, or if it has another that the tool can't come across.
spec fn has_its_fate(ledger: Ledger, loss: Loss, may_remove_unseen: Bool) -> Bool {
  removed = loss.going.count(id => ledger.gone.get(id) == :yes)
  one_stays = not loss.staying.is_empty() or loss.kept_name is not none
  has_safe_name = loss.going.size < loss.stat.links and (one_stays or not may_remove_unseen)
  (loss.is_lost == :yes) == (removed >= loss.stat.links) and (loss.is_lost == :no) == has_safe_name
}

spec fn groups_names(tree: Tree, files: Map<FileId, (Stat, List<Id>)>, end: Int) -> Bool {
  every file, (stat, names) in files { file == file_of(stat) and is_group(tree, stat, names, end) }
    and every id in 0..end {
      if file_named(tree, id) is some(file) { files.has(file) }
    }
}

// Whether these are all of one file's names, among the entries before `end`.
spec fn is_group(tree: Tree, stat: Stat, names: [Id], end: Int) -> Bool {
  any entry in tree.entries { entry.kind == :file and entry.stat == stat }
    and lists_once(names, end)
    and every id in 0..end { names.has(id) == (file_named(tree, id) == file_of(stat)) }
}

proof fn counts_agree(gone: [Chance], names: [Id]) {
  require every id in names { id < gone.size }
  decreases names.size

  spec going = names.filter(id => gone[id] is not :no)
  spec fates = names.map(id => gone[id])
  claim fates.count(each => each != :no) == going.size
  claim fates.count(each => each == :yes) == going.count(id => gone.get(id) == :yes)

  if not names.is_empty() { counts_agree(gone, names[..names.size - 1]) }
}
