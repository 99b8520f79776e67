// Works out the mode changes to suggest, and what would come of them. report_remedy.stet prints it.
import ./chmods { Chmod }
import ./harm { Verdict }
import ./last_names { Loss }
import ./ledger { Tally }
import ./predict { Outcome, Prediction, predict }
import ./remedy { Change }
import ./survey { Survey }

pub type Advice = none_needed | none_helps | changes(Plan)

// All but `chmods` is for after the changes.
pub data Plan {
  chmods: List<Chmod>,
  survey: Survey,
  outcomes: List<Outcome>,
  tally: Tally,
  losses: List<Loss>,
  verdict: Verdict?,  // none if nothing is kept
  caveat: Caveat?,
}

// Why a plan's figures may not be the whole story.
pub type Caveat =
  | uncovers_more                            // The changes open folders that couldn't be seen into.
  | may_remove_unseen(unpredictable: Size?)  // See `remedy.first_unpredictable`.

// `prediction` and `verdict` are for the survey as it is.
pub fn work_out(survey: Survey, prediction: Prediction, verdict: Verdict?) -> Advice {
  changes = remedy.changes_needed(survey)
  if not changes.is_empty() { return :changes(plan_for(survey, changes, verdict)) }

  tally = prediction.ledger.tally()
  is_finished = tally.remaining == 0 and tally.uncertain == 0 and prediction.complains() is :no
  if is_finished { :none_needed } else { :none_helps }
}

fn plan_for(survey: Survey, changes: [Change], verdict_now: Verdict?) -> Plan {
  changed = remedy.after(survey, changes)
  prediction = predict(changed)
  unpredictable = remedy.first_unpredictable(survey, changes, prediction)
  lines = chmods.for_changes(survey, changes, remedy.outlook(survey, prediction, unpredictable))
  verdict = if verdict_now is some(now) {
    harm.judge(now.kept, prediction, unpredictable)
  } else {
    none
  }

  caveat: Caveat? = if remedy.uncovers_more(survey, changes) {
    :uncovers_more
  } else if prediction.may_remove_unseen() {
    :may_remove_unseen(unpredictable)
  } else {
    none
  }

  tally = prediction.ledger.tally()
  losses = last_names.losses(prediction, harm.staying_names(verdict))
  outcomes = take prediction.outcomes
  Plan { chmods: lines, survey: changed, outcomes, tally, losses, verdict, caveat }
}
