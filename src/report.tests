import ./fixture { survey_of }
import ./predict { predict }

// Returns the paragraph of the report that begins with `title`, without its first line.
pub fn section(
  title: Str,
  typed: Str,
  habits: Habits = Habits {},
  shows_all: Bool = false,
) -> Text {
  survey = survey_of(typed, habits)
  report = write(survey, predict(survey), shows_all)
  paragraph = report.split_text("\n\n").first_where(each => each.starts_with(title)) else ""
  paragraph.cut('\n').1 else ""
}
