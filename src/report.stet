// The report that a person reads.
import ./advice
import ./chance { Chance }
import ./habits { Habits }
import ./harm { Verdict }
import ./page { Page, counted }
import ./predict { Prediction }
import ./report_data
import ./report_kept
import ./report_remedy
import ./report_targets
import ./report_tree
import ./survey { Survey }

pub fn write(
  survey: Survey,
  prediction: Prediction,
  shows_all: Bool,
  verdict: Verdict? = none,
) -> Text {
  var page = Page.new(shows_all)
  write_habits(edit page, survey.habits)
  report_targets.write(edit page, survey, prediction.outcomes)
  if verdict is some(given) {
    report_kept.write(edit page, given, survey, prediction.outcomes)
  }

  report_tree.write(edit page, survey, prediction)
  report_data.write(edit page, survey, prediction, verdict)
  report_remedy.write(edit page, survey, verdict, advice.work_out(survey, prediction, verdict))

  tally = prediction.ledger.tally()
  seen = tally.removed + tally.remaining + tally.uncertain
  page.heading("{counted(seen, "entry", "entries")} seen: {tally}.")
  page.line("{error_outlook(prediction.complains())} This survey has changed nothing.")
  page.text
}

fn write_habits(edit page: Page, habits: Habits) {
  missing = if habits.ignores_missing { "ignores" } else { "complains of" }
  disks = if habits.stays_on_disk { "stays on one disk" } else { "enters mounted disks" }
  root = if habits.protects_root { "protects /" } else { "doesn't protect /" }
  page.line(
    "For a tool that {habits.trailing_slash.description}, {habits.dots.description}, {root},"
  )
  page.line("{disks}, {missing} missing targets and {habits.on_error.description}.")
}

table error_outlook(complains: Chance) -> Str {
  :no    => "The tool would report no error."
  :maybe => "The tool might report an error."
  :yes   => "The tool would report an error."
}
