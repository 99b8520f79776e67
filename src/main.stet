import cli
import io
import ./chance { Chance }
import ./habits { Dots, Habits, OnError, TrailingSlash }
import ./harm
import ./keeping { Kept }
import ./listing
import ./machine { Machine }
import ./predict { predict }
import ./reasons { explain_unreached }
import ./report
import ./report_data { unseen_warning }
import ./resolve { take_survey }
import ./path_text { path_of, quote }
import ./survey { Survey }
import ./twins

// Nothing is removed or changed, and no other program is asked to do it.
claim never uses files except [files.read]
claim never uses programs

// There's no list or report beside a target that can't be followed.
claim before listing.write(_, prediction, _, _) {
  prediction.outcomes.all(each => not each.loses_track)
}

claim before report.write(_, prediction, _, _) {
  prediction.outcomes.all(each => not each.loses_track)
}

type Paths = List<Text> where it.size > 0
type Ending = Text where not it.is_empty(), "can't be empty"

// Predicts what a recursive removal would delete, refuse and leave behind. It changes nothing.
data Options {
  paths: Paths,  // the targets, exactly as you would type them
  recursive: Bool,  // always assumed, and accepted so that you can paste rm's options
  force: Bool,  // the tool says nothing of a target that seems to be missing
  one_file_system: Bool,  // the tool keeps out of other disks that are mounted inside a target
  no_preserve_root: Bool,  // the tool doesn't refuse /
  trailing_slash: TrailingSlash = :follow,  // what the tool does with link/
  dots: Dots = :refuse,  // what the tool does with a target that ends in . or ..
  on_error: OnError = :skip,  // whether the tool skips an entry that it can't remove, or stops
  keep: List<Text>,  // check that this entry and all that's below it come to no harm
  keep_ending: List<Ending>,  // check the same of every seen entry whose name ends in END
  all: Bool,  // don't cut the report's long lists short
  list: Bool,  // print only each entry's fate and path, a line for each
}

Options is cli.Cli {
  paths as "PATH",
  recursive as "-r -R --recursive",
  force as "-f --force",
  trailing_slash as "--trailing-slash",
  dots as "--dots",
  on_error as "--on-error",
  keep as "--keep PATH",
  keep_ending as "--keep-ending END"
}

fn Options.habits(self) -> Habits {
  Habits {
    ignores_missing: @force,
    stays_on_disk: @one_file_system,
    protects_root: not @no_preserve_root,
    trailing_slash: @trailing_slash,
    dots: @dots,
    on_error: @on_error,
  }
}

// std/cli takes an argument such as -1 for a path, but to rm it's an option unless it follows `--`.
// The first `--` is never an option's value, and all that follow it are paths.
fn Options.first_mistaken_path(self, arguments: [Text]) -> Text? {
  after_dashes = if arguments.find("--") is some(at) { arguments.size - at - 1 } else { 0 }
  @paths[..@paths.size - after_dashes].first_where(path => path.starts_with("-") and path != "-")
}

fn Options.find_kept(self, here: Machine, survey: Survey) -> Kept? {
  if @keep.is_empty() and @keep_ending.is_empty() { return none }
  keeping.find(here, survey, @keep, @keep_ending)
}

const trouble: u8 = 2
const harm_found: u8 = 4

table exit_code(tool_complains: Chance) -> u8 {
  :no    => 0
  :yes   => 1
  :maybe => 3
}

pub fn main() -> u8 {
  options = cli.read<Options>("before-rm") catch e { return cli.report(e) }
  if options.first_mistaken_path(Env.args().map(argument => "{argument}")) is some(path) {
    io.print_error(
      "before-rm: unknown option {quote(path)}. If it's a target, put ./ or -- before it"
    )
    return trouble
  }

  here = machine.current() else return io.report(
    trouble,
    "before-rm: can't find the working folder. Enter it again by its path",
  )

  survey = take_survey(here, options.habits(), options.paths)
  kept = options.find_kept(here, survey) catch e {
    io.print_error("before-rm: can't keep {quote(e.path)}: {explain_unreached(e.reason)}")
    return trouble
  }

  if twins.find(survey) is some((one, other)) {
    io.print_error(
      "before-rm: {path_of(survey, one)} and {path_of(survey, other)} are one entry, "
        + "in a folder that's mounted twice. Give the targets through one mount"
    )
    return trouble
  }

  if kept is some(found) and twins.find_kept(survey, found) is some((one, other)) {
    io.print_error(
      "before-rm: {found.path_of(one)} and {found.path_of(other)} are one folder, "
        + "which is mounted twice. Give the targets through the same mount as what you keep"
    )
    return trouble
  }

  prediction = predict(survey)

  // Such a target could lead anywhere, so no fate is sure beside it.
  if prediction.first_unfollowed() is some(index) {
    io.print_error(
      "before-rm: can't follow {quote(survey.targets[index].typed)} to its end. "
        + "Give it by another path, or leave it out"
    )
    return trouble
  }

  verdict = if kept is some(found) { harm.judge(found, prediction) } else { none }

  // This comes before the list, since a closed pipe would end the program there.
  if options.list and unseen_warning(prediction) is some(warning) { io.print_error(warning) }

  io.with_stdout(add => {
    if options.list { return listing.write(survey, prediction, verdict, add) }
    add(report.write(survey, prediction, options.all, verdict))
  }) catch e {
    return io.report(trouble, "before-rm: the output is incomplete: {e}")
  }

  if verdict is some(given) and given.finds_harm() { return harm_found }
  exit_code(prediction.complains())
}
