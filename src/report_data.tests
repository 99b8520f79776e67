import system { Disk, FakeDisk, Fs }
import unix { FileControl, FileInfo }
import ./fixture { make, survey_of, surveys_on_failing_disk }
import ./habits { Habits }
import ./predict { predict }
import ./report { section }

with Fs, Disk, FileInfo, FileControl = FakeDisk.new()

test "lost data comes largest first, and kept data says where it's kept" {
  make(["a/small 5", "a/big 2500", "a/twin = a/big", "a/shared 9", "backup = a/shared"])
  make(["a/held 7", "a/ro/holder = a/held", "a/ro mode 555"])
  expect section("Data losing its last name: 2 files, 2.5 kB", "a")
    == "    2.5 kB  a/big (and 1 more name)\n       5 B  a/small"
  expect section("Data that keeps another name", "a")
    == "       9 B  a/shared, with 1 name elsewhere\n       7 B  a/held, still named a/ro/holder"
  expect section("Data that may lose", "a", Habits { on_error: :stop }).lines().size == 2
}

// The truth is what's predicted while the disk works, which test/against_real.py checks.
test "whatever the survey fails to see, lost data is never called safe or left without a warning" {
  other_name = each("a/g", "a/in/g", "a/in/sub/g", "b/g", "b/sub/g")
  typed = each("a b", "a l/", "l/g l/sub a", "a/in/sub a/f")
  make(["a/f 7", "a/in/sub/own 3", "b/sub/own 5", "{other_name} = a/f", "l -> b"])
  make(["{each("a/in", "b", "a/in/sub")} mode 555"])

  lost = last_names.losses(predict(survey_of(typed))).filter(loss => loss.is_lost is :yes)
  for survey in surveys_on_failing_disk(typed) {
    prediction = predict(survey)
    losses = last_names.losses(prediction)
    for file in lost {
      if losses.first_where(loss => loss.stat.is_same_file(file.stat)) is some(loss) {
        expect loss.is_lost != :no
      } else {
        expect report.write(survey, prediction, false).contains("\nMore data may be lost")
      }
    }
  }
}
