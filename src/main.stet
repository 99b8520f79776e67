import cli
import io
import ./chance { Chance }
import ./listing
import ./machine
import ./predict { predict }
import ./probe
import ./resolve { take_survey }

// Nothing is removed or changed, and no other program is asked to do it.
claim never uses files except [files.read]
claim never uses programs

type Paths = List<Text> where it.size > 0

// Predicts what a recursive removal would delete, refuse and leave behind. It changes nothing.
data Options {
  paths: Paths,  // the targets, exactly as you would type them
}

Options is cli.Cli { paths as "PATH" }

const trouble: u8 = 2

table exit_code(tool_complains: Chance) -> u8 {
  :no    => 0
  :yes   => 1
  :maybe => 3
}

fn main() -> u8 {
  options = cli.read<Options>("before-rm") catch e { return cli.report(e) }
  working_path = probe.working_folder()
    else return io.report(trouble, "before-rm: can't find the working folder")

  survey = take_survey(working_path, machine.current_user(), options.paths)
  prediction = predict(survey)
  io.with_stdout(add => listing.write(survey, prediction.ledger, add)) catch e {
    return io.report(trouble, "before-rm: the output is incomplete: {e}")
  }

  exit_code(prediction.complains())
}
