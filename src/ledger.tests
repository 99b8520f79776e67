import ./tree { Access, Contents, Entry, Stat, root }

// The entries are /, /d and /d/f, with the ids 0, 1 and 2.
fn folder_with_file(contents: Contents, links: Int = 2) -> Tree {
  var tree = Tree.new(Entry { name: "", kind: :folder })
  stat = Stat { mode: 0o755, owner: 1, group: 1, device: 1, inode: 1, links }
  access = Access { list: Chance.of(contents is :listed) }
  folder = tree.add(root, Entry { name: "d", kind: :folder, stat, access, contents, is_seen: true })
  _ = tree.add(folder, Entry { name: "f", kind: :file, is_seen: true })
  tree
}

test "a folder goes only after what's in it" {
  tree = folder_with_file(:listed)
  var ledger = Ledger.new(tree)
  ledger.remove(1, :yes)
  expect ledger.tally() == Tally { remaining: 2 }

  ledger.remove(2, :maybe)
  ledger.remove(1, :yes)
  expect ledger.tally() == Tally { uncertain: 2 }

  ledger.remove(2, :yes)
  ledger.remove(1, :yes)
  expect ledger.tally() == Tally { removed: 2 }
}

test "an unreadable folder is uncertain, unless its link count shows a subfolder" {
  (links, fate) = each((1, Fate.uncertain), (2, Fate.uncertain), (3, Fate.remaining))
  tree = folder_with_file(:unreadable, links)
  var ledger = Ledger.new(tree)
  ledger.remove(2, :yes)
  ledger.remove(1, :yes)
  expect ledger.fate(1) == fate
}

test "a failed attempt doesn't bring an entry back" {
  tree = folder_with_file(:listed)
  var ledger = Ledger.new(tree)
  ledger.remove(2, :yes)
  ledger.remove(2, each(Chance.all))
  expect ledger.fate(2) == :removed
}
