import server/scenarios { CommandResult, run_command }
import ./fixture { survey_of, with_tree }
import ./predict { predict }

// Returns the paragraph of the report that begins with `title`, without its first line.
pub fn section(
  title: Str,
  typed: Str,
  habits: Habits = Habits {},
  shows_all: Bool = false,
) -> Text {
  survey = survey_of(typed, habits)
  report = write(survey, predict(survey), shows_all)
  paragraph = report.split_text("\n\n").first_where(each => each.starts_with(title)) else ""
  paragraph.cut('\n').1 else ""
}

const renders = ["renders/fog/frames/1.exr 0", "renders/tex/wood.png 0"]

test "the whole report of a removal that needs no mode change" with scenarios {
  report = """
    For a tool that follows link/ into the folder behind it, refuses . and .., protects /,
    enters mounted disks, complains of missing targets and carries on after an error.

    Targets, in order
      1. renders/fog: 3 removed

    What would remain
      Nothing that was seen.

    Data losing its last name: 1 file, 0 B (0 B on disk)
           0 B  renders/fog/frames/1.exr

    Mode changes to finish the job: none needed

    3 entries seen: 3 removed, 0 remaining, 0 uncertain.
    The tool would report no error. This survey has changed nothing.

    """

  with_tree(renders, () => {
    expect run_command("-r renders/fog") == CommandResult { stdout: report }
  })
}

test "the whole report of one that no mode change would help" with scenarios {
  report = """
    For a tool that follows link/ into the folder behind it, empties . and .., protects /,
    enters mounted disks, complains of missing targets and carries on after an error.

    Targets, in order
      1. renders/fog/.: 2 removed
           refused: renders/fog: a path that ends in . or .. is never removed

    What would remain
      renders/fog/  [a path that ends in . or .. is never removed]

    Data losing its last name: 1 file, 0 B (0 B on disk)
           0 B  renders/fog/frames/1.exr

    Mode changes to finish the job: none that you can make would help

    3 entries seen: 2 removed, 1 remaining, 0 uncertain.
    The tool would report an error. This survey has changed nothing.

    """

  with_tree(renders, () => {
    expect run_command("--all --dots empty renders/fog/.")
      == CommandResult { exit_code: 1, stdout: report }
  })
}

test "the whole report of one that takes something kept" with scenarios {
  report = """
    For a tool that follows link/ into the folder behind it, refuses . and .., protects /,
    enters mounted disks, complains of missing targets and carries on after an error.

    Targets, in order
      1. renders/tex: 2 removed

    What you keep: 1 gone, 0 broken, 0 thinned, 0 at risk
      gone: renders/tex/wood.png, since target 1 removes renders/tex/wood.png

    What would remain
      Nothing that was seen.

    Data losing its last name: 1 file, 0 B (0 B on disk)
           0 B  renders/tex/wood.png

    Mode changes to finish the job: none needed

    2 entries seen: 2 removed, 0 remaining, 0 uncertain.
    The tool would report no error. This survey has changed nothing.

    """

  with_tree(renders, () => {
    expect run_command("--keep-ending .png renders/tex")
      == CommandResult { exit_code: 4, stdout: report }
  })
}

const old_work = ["r/a.exr 0", "r/sub/b.exr 0", "'old work/$1.exr' 0"]

test "the whole report of errors that the tool keeps to itself" with scenarios {
  report = """
    For a tool that follows link/ into the folder behind it, refuses . and .., protects /,
    enters mounted disks, ignores missing targets and carries on after an error.

    Targets, in order
      1. r/a.exr/: nothing removed
           refused: r/a.exr: it's typed with a slash, and isn't a folder (the tool says nothing)
      2. missing: nothing removed
           refused: there's no such file or folder (the tool says nothing)

    What would remain
      r/a.exr  [it's typed with a slash, and isn't a folder]

    Data losing its last name: none

    Mode changes to finish the job: none that you can make would help

    1 entry seen: 0 removed, 1 remaining, 0 uncertain.
    The tool would report no error. This survey has changed nothing.

    """

  with_tree(old_work, () => {
    expect run_command("-rf r/a.exr/ missing") == CommandResult { stdout: report }
  })
}

test "the whole report of a tool that stops at a target that it has already removed"
    with scenarios {
  report = """
    For a tool that follows link/ into the folder behind it, refuses . and .., protects /,
    enters mounted disks, complains of missing targets and stops at its first error.

    Targets, in order
      1. r: 4 removed
      2. r/sub/b.exr: nothing removed
           refused: r: the path needs this, and it's gone by then
      3. 'old work': not reached, since the tool has stopped

    What would remain
      'old work'/
      └── '$1.exr'

    Data losing its last name: 2 files, 0 B (0 B on disk)
           0 B  r/sub/b.exr
           0 B  r/a.exr

    Mode changes to finish the job: none that you can make would help

    6 entries seen: 4 removed, 2 remaining, 0 uncertain.
    The tool would report an error. This survey has changed nothing.

    """

  with_tree(old_work, () => {
    expect run_command("--on-error stop r r/sub/b.exr 'old work'")
      == CommandResult { exit_code: 1, stdout: report }
  })
}

test "the whole report of one whose list of data is cut short" with scenarios {
  report = """
    For a tool that follows link/ into the folder behind it, refuses . and .., protects /,
    enters mounted disks, complains of missing targets and carries on after an error.

    Targets, in order
      1. frames: 13 removed

    What you keep: 13 gone, 0 broken, 0 thinned, 0 at risk
      gone: frames, since target 1 removes frames

    What would remain
      Nothing that was seen.

    Data losing its last name: 12 files, 0 B (0 B on disk)
           0 B  frames/01.exr
           0 B  frames/02.exr
           0 B  frames/03.exr
           0 B  frames/04.exr
           0 B  frames/05.exr
           0 B  frames/06.exr
           0 B  frames/07.exr
           0 B  frames/08.exr
           0 B  frames/09.exr
           0 B  frames/10.exr
      ... and 2 more (--all shows them)

    Mode changes to finish the job: none needed

    13 entries seen: 13 removed, 0 remaining, 0 uncertain.
    The tool would report no error. This survey has changed nothing.

    """

  lines = List.filled_by(12, index => "frames/{(index + 1).zero_pad(2)}.exr 0")
  with_tree(lines.map(line => line[..]), () => {
    expect run_command("--keep frames frames") == CommandResult { exit_code: 4, stdout: report }
  })
}
