// The fate of each entry. Every removal is recorded here, so that the rule about folders holds
// however the targets are worked through.
import ./chance { Chance, both, either }
import ./tree { Id, Tree }

pub type Fate = remaining | uncertain | removed

pub type Ledger { pub readonly tree: read Tree, pub readonly gone: List<Chance> }
  claim @gone.size == @tree.entries.size
  // A folder is removed only if everything in it is, and it remains if anything in it does.
  claim every id in 1..@gone.size {
    if @gone[@tree.parents[id]] == :yes { @gone[id] == :yes }
  }
  claim every id in 1..@gone.size {
    if @gone[id] == :no { @gone[@tree.parents[id]] == :no }
  }
  // A folder that may hold more than was seen is never called removed.
  claim every id, entry in @tree.entries {
    if entry.kind is :folder | :unknown and @gone[id] == :yes { entry.contents == :listed }
  }

pub fn Ledger.new(tree: Tree) -> Ledger {
  Ledger { tree, gone: List.filled(tree.entries.size, Chance.no) }
}

// Records an attempt to remove an entry, where `works` is its chance if the entry is empty.
pub fn Ledger.remove(edit self, id: Id, works: Chance) {
  require id < @gone.size
  claim @gone[id] == either((old self).gone[id], both(works, (old self).is_empty(id)))
  claim every other in 0..@gone.size { other == id or @gone[other] == (old self).gone[other] }

  @gone[id] = either(@gone[id], both(works, @is_empty(id)))
}

// Whether nothing is left inside an entry by now.
pub fn Ledger.is_empty(self, id: Id) -> Chance {
  children = @tree.children[id]
  if children.any(child => @gone[child] == :no) { return :no }
  is_doubtful = children.any(child => @gone[child] == :maybe)
  both(if is_doubtful { :maybe } else { :yes }, hides_nothing(@tree, id))
}

// Whether the tree shows all that an entry holds.
fn hides_nothing(tree: Tree, id: Id) -> Chance {
  entry = tree.entries[id]
  if entry.kind is :file | :link | :special or entry.contents is :listed { return :yes }

  if entry.access.list is not :no { return :maybe }  // The tool may see what the survey didn't.

  // Even an unreadable folder gives its subfolders away, since each one's `..` is a link to it.
  known_folders = tree.children[id].count(child => tree.entries[child].kind is :folder | :unknown)
  if entry.stat is some(stat) and stat.links > 2 + known_folders { :no } else { :maybe }
}

pub fn Ledger.fate(self, id: Id) -> Fate {
  match @gone[id] {
    :no => :remaining
    :maybe => :uncertain
    :yes => :removed
  }
}

pub data Tally { removed: Int = 0, remaining: Int = 0, uncertain: Int = 0 }

pub Tally is Shown {
  fn text(self) -> Text {
    "{@removed.with_commas()} removed, {@remaining.with_commas()} remaining, "
      + "{@uncertain.with_commas()} uncertain"
  }
}

pub fn Ledger.tally(self) -> Tally {
  // Every seen entry is counted once, and under its own fate.
  claim result.removed + result.remaining + result.uncertain
    == @tree.entries.count(entry => entry.is_seen)
  claim result.removed == @seen_count(@gone.size, :yes)
  claim result.remaining == @seen_count(@gone.size, :no)
  claim result.uncertain == @seen_count(@gone.size, :maybe)

  var tally = Tally {}
  for id, entry in @tree.entries {
    if not entry.is_seen { continue }
    match @fate(id) {
      :removed => tally.removed += 1
      :remaining => tally.remaining += 1
      :uncertain => tally.uncertain += 1
    }
  }

  tally
}

spec fn Ledger.seen_count(self, end: Int, gone: Chance) -> Int {
  if end <= 0 or end > @gone.size { return 0 }
  is_counted = @tree.entries[end - 1].is_seen and @gone[end - 1] == gone
  @seen_count(end - 1, gone) + if is_counted { 1 } else { 0 }
}
