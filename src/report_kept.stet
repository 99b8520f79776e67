// The part of the report about what the user keeps: each harm, and its cause.
import ./harm { Cause, Harm, Verdict }
import ./page { Page }
import ./predict { Outcome }
import ./survey { Survey }
import ./tree { Id, root }

pub fn write(edit page: Page, verdict: Verdict, survey: Survey, outcomes: [Outcome]) {
  page.heading("What you keep: {counts(verdict)}")
  ids: List<Id> = List.filled_by(verdict.findings.size, id => id)
  write_harms(edit page, "  ", verdict, Culprits.new(survey, outcomes), ids)
}

// For the advice. It writes nothing unless the mode changes would change some entry's harm.
pub fn write_changes(
  edit page: Page,
  now: Verdict,
  then: Verdict,
  survey: Survey,
  outcomes: [Outcome],
) {
  var changed = List<Id>()
  for id, finding in then.findings {
    if finding?.harm != now.findings[id]?.harm { changed.push(id) }
  }

  if changed.is_empty() { return }
  page.line("  What you keep then: {counts(then)}")
  write_harms(edit page, "    ", then, Culprits.new(survey, outcomes), changed)

  spared = changed.filter(id => then.findings[id] is none).map(id => then.kept.path_of(id))
  page.list("    ", spared.sorted(), path => "unharmed: {path}")
}

fn counts(verdict: Verdict) -> Text {
  Harm.all
    .map(harm => {
      count = verdict.findings.count(finding => finding?.harm == harm)
      "{count.with_commas()} {harm.label.replace("-", " ")}"
    })
    .join(", ")
}

// Writes the lines for those of `ids` that are harmed.
fn write_harms(edit page: Page, indent: Str, verdict: Verdict, culprits: Culprits, ids: [Id]) {
  for harm in Harm.all {
    var lines = List<(Text, Cause)>()
    for id in ids {
      finding = verdict.findings[id] else continue
      if finding.harm == harm and not is_in_gone_folder(verdict, id) {
        lines.push((verdict.kept.path_of(id), finding.cause))
      }
    }

    lines.sort_by(line => line.0[..])
    page.list(
      indent,
      lines,
      ((path, cause)) => "{harm.label}: {path}, since {explain(verdict, culprits, cause)}",
    )
  }
}

// Whether its folder's line stands for it.
fn is_in_gone_folder(verdict: Verdict, id: Id) -> Bool {
  id != root
    and verdict.findings[id]?.harm == :gone
    and verdict.findings[verdict.kept.tree.parents[id]]?.harm == :gone
}

fn explain(verdict: Verdict, culprits: Culprits, cause: Cause) -> Text {
  kept = verdict.kept
  match cause {
    :removes(id) => "{named(culprits.removing[id])} removes {kept.path_of(id)}"
    :may_remove(_) if verdict.unfollowed is some(index) =>
      "the survey can't follow {named(index)} to its end"
    :may_remove(id) => "{named(culprits.endangering(verdict, id))} may remove {kept.path_of(id)}"
    :may_empty(id) =>
      "{named(culprits.entering.get(id))} may remove more from {kept.path_of(id)} than was seen"
    :contents_unknown => "the survey can't examine its contents"
    :kind_unknown => "the survey can't examine it"
    :link_forbidden => "the system won't let the survey follow the link"
    :link_unknown => "the survey can't follow the link to its end"
  }
}

fn named(target: Size?) -> Text {
  if target is some(index) { "target {index + 1}" } else { "the tool" }
}

// The targets, by their indexes.
type Culprits {
  removing: List<Size?>,  // for each of the survey's entries, the one that removes it, or else may
  entering: Map<Id, Size> = Map(),  // the first that may enter each folder that wasn't listed
}

fn Culprits.new(survey: Survey, outcomes: [Outcome]) -> Culprits {
  var culprits = Culprits { removing: List.filled(survey.tree.entries.size, none) }
  for index, outcome in outcomes {
    for id in outcome.doubted { culprits.removing[id] = index }
    for id in outcome.removed { culprits.removing[id] = index }
    for id in outcome.entered_unlisted { _ = culprits.entering.get_or_insert(id, index) }
  }

  culprits
}

// An entry that the survey didn't meet is in danger from a target that enters the folder above.
fn Culprits.endangering(self, verdict: Verdict, id: Id) -> Size? {
  var at = id
  while at >= @removing.size { at = verdict.kept.tree.parents[at] }

  if at == id { @removing[id] } else { @entering.get(at) }
}
