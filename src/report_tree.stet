// The part of the report that draws the tree that would remain.
import ./ledger { Ledger }
import ./page { Page, left_out }
import ./predict { Prediction, Reason }
import ./reasons { explain }
import ./path_text { path_of, quote }
import ./survey { Survey }
import ./tree { Id, root }

pub fn write(edit page: Page, survey: Survey, prediction: Prediction) {
  var drawing = Drawing { survey, ledger: prediction.ledger }
  for outcome in prediction.outcomes {
    for refusal in outcome.refusals {
      is_about_path = refusal.reason is :closed | :already_removed
      if refusal.entry is some(id) and not is_about_path { drawing.reasons[id] = refusal.reason }
    }
  }

  var tops = List<Id>()
  for id in 0..survey.tree.entries.size {
    is_top = id == root or not drawing.is_drawn(survey.tree.parents[id])
    if is_top and drawing.is_drawn(id) { tops.push(id) }
  }

  page.heading("What would remain")
  if tops.is_empty() { page.line("  Nothing that was seen.") }
  shown = page.room_for(tops.size)
  for id in tops[..shown] {
    page.line("  {drawing.label(id, path_of(survey, id))}")
    drawing.draw_contents(edit page, id, "  ")
  }

  if shown < tops.size { page.line("  {left_out(tops.size - shown)}") }
}

type Drawing { survey: read Survey, ledger: read Ledger, reasons: Map<Id, Reason> = Map() }

fn Drawing.is_drawn(self, id: Id) -> Bool {
  @survey.tree.entries[id].is_seen and @ledger.fate(id) is not :removed
}

fn Drawing.draw_contents(self, edit page: Page, folder: Id, indent: Str) {
  entries = @survey.tree.entries
  var children = @survey.tree.children[folder].filter(id => @is_drawn(id))
  children.sort_by(id => (entries[id].kind is not :folder, entries[id].name[..]))

  shown = page.room_for(children.size)
  for index, id in children[..shown] {
    is_last = index == children.size - 1
    page.line(
      "{indent}{if is_last { "└── " } else { "├── " }}{@label(id, quote(entries[id].name))}"
    )
    @draw_contents(edit page, id, "{indent}{if is_last { "    " } else { "│   " }}")
  }

  if shown < children.size { page.line("{indent}└── {left_out(children.size - shown)}") }
}

fn Drawing.label(self, id: Id, name: Str) -> Text {
  entry = @survey.tree.entries[id]
  var label = Text(name), remarks = List<Text>()
  if entry.kind is :folder and id != root { label.add("/") }
  if entry.link_text is some(text) { label.add(" -> {quote(text)}") }

  if @ledger.fate(id) is :uncertain { remarks.push("uncertain") }
  if entry.kind is :folder {
    access = entry.access
    is_restricted = [access.list, access.write, access.search].has(:no) or access.is_split is :yes
    if entry.stat is some(stat) and (is_restricted or stat.is_sticky()) {
      remarks.push("mode {stat.mode.to_radix(8, 3)}")
    }

    if entry.contents is not :listed { remarks.push("contents not seen") }
  }

  if @reasons.get(id) is some(reason) { remarks.push(explain(reason)) }
  if remarks.is_empty() { label } else { "{label}  [{remarks.join("; ")}]" }
}
