// The output of --list: each seen entry's fate and path, with a tab between them.
import io
import ./ledger { Ledger }
import ./spelling
import ./survey { Survey }

pub fn write(survey: Survey, ledger: Ledger, add: fn([u8]) fails io.Error) {
  for id, entry in survey.tree.entries {
    if entry.is_seen {
      add("{ledger.fate(id).name}\t{spelling.path_of(survey, id)}\n")
    }
  }
}
