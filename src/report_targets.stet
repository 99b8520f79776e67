// The part of the report that goes through the targets, with each one's surprises and refusals.
import ./chance { Chance }
import ./page { Page, counted, left_out }
import ./predict { Outcome, Reason, Refusal, looks_missing }
import ./reasons { explain }
import ./path_text { path_of, quote }
import ./survey { Survey, Target }
import ./tree { Id, Tree }

pub fn write(edit page: Page, survey: Survey, outcomes: [Outcome]) {
  page.heading("Targets, in order")
  var plain_count = 0
  room = page.room_for(outcomes.size)

  for index, outcome in outcomes {
    target = survey.targets[index]
    notes = surprises(survey, target, outcome)

    // However many targets there are, one with something to tell is shown.
    if index >= room and notes.is_empty() and outcome.refusals.is_empty() {
      plain_count += 1
      continue
    }

    page.line("  {index + 1}. {quote(target.typed)}: {summary(outcome)}")
    for note in notes { page.line("       note: {note}") }
    write_refusals(edit page, "       ", survey, outcome.refusals)
  }

  if plain_count > 0 { page.line("  {left_out(plain_count)}") }
}

fn summary(outcome: Outcome) -> Text {
  if outcome.starts is :no { return "not reached, since the tool has stopped" }

  var text = if outcome.removed.is_empty() { "nothing" } else { outcome.removed.size.with_commas() }
  text.add(" removed")
  if not outcome.doubted.is_empty() { text.add(", {outcome.doubted.size.with_commas()} uncertain") }
  if outcome.starts is :maybe { text.add(" (the tool may have stopped before it)") }
  text
}

fn surprises(survey: Survey, target: Target, outcome: Outcome) -> List<Text> {
  tree = survey.tree
  var notes = if outcome.arrives is :no { List<Text>() } else { link_surprises(survey, target) }

  read_only = outcome.removed.count(id => is_read_only_file(tree.entries[id]))
  if read_only > 0 {
    notes.push(
      "{counted(read_only, "read-only file goes", "read-only files go")} too, since only the folder's permissions count"
    )
  }

  for id in mounts_above(tree, outcome.removed + outcome.doubted) {
    notes.push("it removes from the disk that's mounted at {path_of(survey, id)}")
  }

  if outcome.may_remove_unseen() {
    notes.push("it may remove more than the survey could see, even what's shown as remaining")
  }

  if outcome.removed.has(survey.working_folder) {
    notes.push("it removes the folder that you're in")
  }

  notes
}

// Returns the mount points of the disks that hold these entries, if they're among what's seen.
fn mounts_above(tree: Tree, ids: [Id]) -> List<Id> {
  var passed = Set<Id>(), mount_points = List<Id>()
  for id in ids {
    var at = tree.parents[id]
    while tree.entries[at].is_seen and passed.add(at) {
      if tree.entries[at].is_mount_point {
        mount_points.push(at)
        break
      }

      at = tree.parents[at]
    }
  }

  mount_points
}

fn is_read_only_file(entry: tree.Entry) -> Bool {
  entry.kind is :file
    and entry.stat is some(stat)
    and (entry.access.write is :no or (stat.mode & 0o222) == 0)
}

fn link_surprises(survey: Survey, target: Target) -> List<Text> {
  entries = survey.tree.entries
  var notes = List<Text>()
  id = match target.aim {
    :remove(named) | :empty(named) | :empty_behind(named, _, _) => named
    :refuse(_, _) | :stuck(_) => return notes
  }

  on_the_way = target.way.filter_map(step => step.entry)
  if on_the_way.first_where(each => each != id and entries[each].kind is :link) is some(link) {
    notes.push(
      "the path goes through the link {path_of(survey, link)}, so this is really {path_of(survey, id)}"
    )
  }

  if target.aim is :empty_behind(_, _, :folder(folder)) {
    notes.push("the slash sends the tool through the link, to empty {path_of(survey, folder)}")
  } else if target.aim is :remove(_) and entries[id].link_text is some(text) {
    notes.push("this is only a link, and the tool doesn't follow it to {quote(text)}")
  }

  notes
}

// Entries that are refused for one reason in one folder share a line.
pub fn write_refusals(edit page: Page, indent: Str, survey: Survey, refusals: [Refusal]) {
  var groups = Map<(Reason, Chance, Id?), (Refusal, Set<Id?>)>()
  for refusal in refusals {
    key = (refusal.reason, refusal.chance, refusal.entry.map(id => survey.tree.parents[id]))
    _ = groups.get_or_insert(key, (refusal, Set())).1.add(refusal.entry)
  }

  page.list(
    indent,
    groups.values(),
    ((first, entries)) => refusal_line(survey, first, entries.size - 1),
  )
}

fn refusal_line(survey: Survey, refusal: Refusal, others: Int) -> Text {
  var line = if refusal.chance is :yes { "refused: " } else { "may be refused: " }
  if refusal.entry is some(id) {
    line.add(path_of(survey, id))
    line.add(if others > 0 { " and {others.with_commas()} more beside it: " } else { ": " })
  }

  line.add(explain(refusal.reason))
  if survey.habits.ignores_missing and looks_missing(refusal.reason) {
    line.add(" (the tool says nothing)")
  }

  line
}
