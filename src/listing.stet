// The output for scripts: each seen entry's fate and path, with a tab between them. A file that
// loses its name has a third column, which says what becomes of its data.
import io
import ./chance { Chance }
import ./last_names
import ./predict { Prediction }
import ./spelling
import ./survey { Survey }

pub fn write(survey: Survey, prediction: Prediction, add: fn([u8]) fails io.Error) {
  var is_lost = List<Chance?>.filled(survey.tree.entries.size, none)
  for loss in last_names.losses(prediction) {
    for id in loss.going { is_lost[id] = loss.is_lost }
  }

  for id, entry in survey.tree.entries {
    if not entry.is_seen { continue }
    add("{prediction.ledger.fate(id).name}\t{spelling.path_of(survey, id)}")
    add(if is_lost[id] is some(chance) { "\t{data_column(chance)}\n" } else { "\n" })
  }
}

table data_column(is_lost: Chance) -> Str {
  :yes   => "data-lost"
  :maybe => "data-uncertain"
  :no    => "data-kept"
}
