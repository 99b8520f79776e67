// The output for scripts: each seen entry's fate and path, with a tab between them. A file that
// loses its name has a third column, which says what becomes of its data. The kept entries that
// are harmed follow.
import io
import ./chance { Chance }
import ./harm { Harm, Verdict }
import ./last_names
import ./predict { Prediction }
import ./path_text
import ./survey { Survey }

pub fn write(
  survey: Survey,
  prediction: Prediction,
  verdict: Verdict?,
  add: fn([u8]) fails io.Error,
) {
  var is_lost = List<Chance?>.filled(survey.tree.entries.size, none)
  for loss in last_names.losses(prediction, harm.staying_names(verdict)) {
    for id in loss.going { is_lost[id] = loss.is_lost }
  }

  for id, entry in survey.tree.entries {
    if not entry.is_seen { continue }
    add("{prediction.ledger.fate(id).name}\t{path_text.path_of(survey, id)}")
    add(if is_lost[id] is some(chance) { "\t{data_column(chance)}\n" } else { "\n" })
  }

  if verdict is some(given) { write_harms(given, add) }
}

fn write_harms(verdict: Verdict, add: fn([u8]) fails io.Error) {
  var lines = List<(Text, Harm)>()
  for id, finding in verdict.findings {
    if finding is some(found) { lines.push((verdict.kept.path_of(id), found.harm)) }
  }

  lines.sort_by(line => line.0[..])
  for (path, kind) in lines { add("kept-{kind.label}\t{path}\n") }
}

table data_column(is_lost: Chance) -> Str {
  :yes   => "data-lost"
  :maybe => "data-uncertain"
  :no    => "data-kept"
}
