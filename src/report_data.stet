// The part of the report about data that loses its last name, and data that keeps another.
import printf
import ./harm { Verdict }
import ./last_names { Loss }
import ./page { Page, counted }
import ./predict { Prediction }
import ./path_text { path_of }
import ./survey { Survey }

const block_bytes = 512

pub fn write(edit page: Page, survey: Survey, prediction: Prediction, verdict: Verdict?) {
  losses = last_names.losses(prediction, harm.staying_names(verdict))
  lost = losses.filter(loss => loss.is_lost is :yes)
  page.heading("Data losing its last name: {amount(lost)}")
  page.list("  ", lost, loss => file_line(survey, loss))

  doubtful = losses.filter(loss => loss.is_lost is :maybe)
  if not doubtful.is_empty() {
    page.heading("Data that may lose its last name: {amount(doubtful)}")
    page.list("  ", doubtful, loss => file_line(survey, loss))
  }

  if unseen_warning(prediction) is some(warning) { page.heading(warning) }

  kept = losses.filter(loss => loss.is_lost is :no)
  if not kept.is_empty() {
    page.heading("Data that keeps another name, and frees no space: {amount(kept)}")
    page.list("  ", kept, loss => "{file_line(survey, loss)}, {other_names(survey, verdict, loss)}")
  }
}

// `--list` gives this warning too.
pub fn unseen_warning(prediction: Prediction) -> Text? {
  if not prediction.may_remove_unseen() { return none }
  "More data may be lost, since the tool may go where the survey couldn't see."
}

pub fn amount(losses: [Loss]) -> Text {
  if losses.is_empty() { return "none" }
  bytes = losses.sum(loss => i128(loss.stat.bytes))
  on_disk = losses.sum(loss => i128(loss.stat.blocks) * block_bytes)
  "{counted(losses.size, "file", "files")}, {size_text(bytes)} ({size_text(on_disk)} on disk)"
}

// A few sparse files can add up to more than an Int holds.
fn size_text(bytes: i128) -> Text {
  if Int.of(bytes) is some(size) { printf.format_size(size, :decimal) } else { "over 9 EB" }
}

expect size_text(1500) == "1.5 kB" and size_text(i128(Int.max_value()) + 1) == "over 9 EB"

fn file_line(survey: Survey, loss: Loss) -> Text {
  var line = "{size_text(loss.stat.bytes).pad_start(8)}  {path_of(survey, loss.going[0])}"
  if loss.going.size > 1 {
    line.add(" (and {counted(loss.going.size - 1, "more name", "more names")})")
  }

  line
}

fn other_names(survey: Survey, verdict: Verdict?, loss: Loss) -> Text {
  if verdict is some(given) and loss.kept_name is some(id) {
    return "still named {given.kept.path_of(id)}"
  }

  if loss.staying.first() is some(id) { return "still named {path_of(survey, id)}" }
  "with {counted(loss.stat.links - loss.going.size, "name", "names")} elsewhere"
}
