// The part of the report that gives the mode changes, and what would come of them.
import ./advice { Advice, Caveat, Plan }
import ./chmods { Chmod }
import ./harm { Verdict }
import ./last_names { Loss }
import ./page { Page }
import ./path_text { command_on, quote }
import ./report_data
import ./report_kept
import ./report_targets
import ./survey { Survey }

const title = "Mode changes to finish the job"

// `survey` and `verdict` are from before the changes.
pub fn write(edit page: Page, survey: Survey, verdict: Verdict?, advice: Advice) {
  match advice {
    :none_needed => page.heading("{title}: none needed")
    :none_helps => page.heading("{title}: none that you can make would help")
    :changes(plan) => write_plan(edit page, survey, verdict, plan)
  }
}

fn write_plan(edit page: Page, survey: Survey, verdict: Verdict?, plan: Plan) {
  // This list is never cut short, since it's there to be pasted.
  page.heading(title)
  for chmod in plan.chmods {
    page.line("  {command_on(survey, program(chmod), chmod.change.folder)}")
  }

  page.line("  With these: {plan.tally}.")
  write_losses(edit page, plan.losses)
  if verdict is some(now) and plan.verdict is some(then) {
    report_kept.write_changes(edit page, now, then, plan.survey, plan.outcomes)
  }

  if plan.caveat is some(caveat) { write_caveat(edit page, survey, caveat) }

  refusals =
    plan.outcomes.flat_map(outcome => outcome.refusals.filter(refusal => refusal.chance is :yes))
  report_targets.write_refusals(edit page, "  Then ", plan.survey, refusals)
}

fn write_caveat(edit page: Page, survey: Survey, caveat: Caveat) {
  match caveat {
    :uncovers_more => page.line(
      "  They open folders that couldn't be seen into, so survey again before you remove."
    )
    :may_remove_unseen(unpredictable) => {
      page.line("  More data may be lost then, where the survey couldn't see.")
      if unpredictable is some(index) {
        typed = quote(survey.targets[index].typed)
        page.line("  These figures may be wrong, since the survey can't follow {typed} to its end.")
      }
    }
  }
}

fn write_losses(edit page: Page, losses: [Loss]) {
  lost = losses.filter(loss => loss.is_lost is :yes)
  page.line("  Data losing its last name then: {report_data.amount(lost)}")

  doubtful = losses.filter(loss => loss.is_lost is :maybe)
  if not doubtful.is_empty() {
    page.line("  Data that may lose its last name then: {report_data.amount(doubtful)}")
  }
}

fn program(chmod: Chmod) -> Text {
  var text = if chmod.is_recursive { "chmod -R u+" } else { "chmod u+" }
  if chmod.change.rights.list { text.push('r') }
  if chmod.change.rights.write { text.push('w') }
  if chmod.change.rights.search { text.push('x') }
  text
}
