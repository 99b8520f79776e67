// All that a prediction is made from. Each path is resolved once, before anything is removed. A
// removal can only take names away, so later the path either leads to the same place or has lost
// one of its steps.
import ./habits { Habits }
import ./permission { User }
import ./tree { Id, Tree }

pub data Survey {
  tree: Tree,
  working_folder: Id,
  user: User,
  habits: Habits,
  targets: List<Target>,
}

// Whether the survey has seen every target, and all that it has found in the folders that it
// entered.
pub spec fn Survey.is_complete(self) -> Bool {
  every target in @targets { target.aim.is_seen_in(@tree) }
    and every id in 0..@tree.entries.size { not @tree.is_pending(id, @habits.stays_on_disk) }
}

// The entries that the targets' paths need, which were all looked up by name.
pub fn Survey.entries_on_ways(self) -> Set<Id> {
  var ids = Set<Id>()
  for target in @targets {
    ids.extend(target.way.filter_map(step => step.entry))
    if target.aim is :empty_behind(_, onward, _) {
      ids.extend(onward.filter_map(step => step.entry))
    }
  }

  ids
}

pub data Target { typed: Text, way: Way, aim: Aim }

pub type Way = List<Step>

// One name of a path, which has to be searched for in `folder`. It has no `entry` if it's `.` or
// `..`, which work even in a removed folder, or if nothing was found.
pub data Step { folder: Id, entry: Id? = none }

// What the removal tool sets out to do, if it gets to the end of the way.
pub type Aim =
  | remove(Id)
  | empty(Id)                                      // for `.` or `..`
  | empty_behind(link: Id, onward: Way, end: End)  // for `link/`
  | refuse(Id, Objection)
  | stuck(DeadEnd)

// The entry that the tool would remove or empty.
pub fn Aim.top(self) -> Id? {
  match self {
    :remove(id) | :empty(id) | :empty_behind(_, _, :folder(id)) => id
    :empty_behind(_, _, :stuck(_)) | :refuse(_, _) | :stuck(_) => none
  }
}

pub spec fn Aim.is_seen_in(self, tree: Tree) -> Bool {
  is_named_seen = match self {
    :remove(id) | :empty(id) | :empty_behind(id, _, _) | :refuse(id, _) =>
      id < tree.entries.size and tree.entries[id].is_seen
    :stuck(_) => true
  }

  is_named_seen
    and if @top() is some(id) {
      id < tree.entries.size and tree.entries[id].is_explored()
    } else {
      true
    }
}

pub type End = folder(Id) | stuck(DeadEnd)
pub type DeadEnd = missing | not_folder | link_loop | too_long | link_forbidden | unknown
pub type Objection = dots | root | slash_after_file | slash_after_link
