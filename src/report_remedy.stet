// The part of the report that gives the mode changes, and what would come of them.
import ./chmods { Chmod }
import ./harm { Verdict }
import ./last_names { Loss }
import ./page { Page }
import ./predict { Prediction, predict }
import ./remedy
import ./report_data
import ./report_kept
import ./report_targets
import ./path_text { command_on, quote }
import ./survey { Survey }

pub fn write(edit page: Page, survey: Survey, prediction: Prediction, verdict: Verdict?) {
  changes = remedy.changes_needed(survey)
  if changes.is_empty() {
    tally = prediction.ledger.tally()
    is_finished = tally.remaining == 0 and tally.uncertain == 0 and prediction.complains() is :no
    return page.heading(
      "Mode changes to finish the job: {if is_finished { "none needed" } else { "none that you can make would help" }}"
    )
  }

  changed = remedy.after(survey, changes)
  outcome = predict(changed)

  // This list is never cut short, since it's there to be pasted.
  page.heading("Mode changes to finish the job")
  for chmod in chmods.for_changes(survey, changes, remedy.outlook(survey, changes, outcome)) {
    page.line("  {command_on(survey, program(chmod), chmod.change.folder)}")
  }

  page.line("  With these: {outcome.ledger.tally()}.")
  if verdict is some(now) {
    then = harm.judge(now.kept, outcome, remedy.first_unforeseen(survey, changes, outcome))
    write_losses(edit page, last_names.losses(outcome, harm.staying_names(then)))
    report_kept.write_changes(edit page, now, then, outcome)
  } else {
    write_losses(edit page, last_names.losses(outcome))
  }

  if remedy.uncovers_more(survey, changes) {
    page.line("  They open folders that couldn't be seen into, so survey again before you remove.")
  } else if outcome.may_remove_unseen() {
    page.line("  More data may be lost then, where the survey couldn't see.")
    if outcome.first_unfollowed() is some(index) {
      typed = quote(survey.targets[index].typed)
      page.line("  These figures may be wrong, since the survey can't follow {typed} to its end.")
    }
  }

  refusals =
    outcome.outcomes.flat_map(each => each.refusals.filter(refusal => refusal.chance is :yes))
  report_targets.write_refusals(edit page, "  Then ", changed, refusals)
}

fn write_losses(edit page: Page, losses: [Loss]) {
  lost = losses.filter(loss => loss.is_lost is :yes)
  page.line("  Data losing its last name then: {report_data.amount(lost)}")

  doubtful = losses.filter(loss => loss.is_lost is :maybe)
  if not doubtful.is_empty() {
    page.line("  Data that may lose its last name then: {report_data.amount(doubtful)}")
  }
}

fn program(chmod: Chmod) -> Text {
  var text = if chmod.is_recursive { "chmod -R u+" } else { "chmod u+" }
  if chmod.change.rights.list { text.push('r') }
  if chmod.change.rights.write { text.push('w') }
  if chmod.change.rights.search { text.push('x') }
  text
}
