import system { Disk, FakeDisk, Fs }
import unix { FileControl, FileInfo }
import ./fixture { make, survey_of, surveys_on_failing_disk }
import ./predict { predict }

with Fs, Disk, FileInfo, FileControl = FakeDisk.new()

// Gives each file's size, and whether it's lost.
fn lost_by(typed: Str) -> List<(Int, Chance)> {
  losses(predict(survey_of(typed))).map(loss => (loss.stat.bytes, loss.is_lost))
}

test "a file with several names is lost once, when all the targets together take them all" {
  make(["a/one 1", "a/two 20", "a/again = a/two", "b/backup = a/two", "a/l -> one"])
  expect lost_by("a") == [(20, Chance.no), (1, :yes)]
  expect lost_by("a a a/two") == [(20, Chance.no), (1, :yes)]
  expect lost_by("a b") == [(20, Chance.yes), (1, :yes)]
}

test "a name that's refused keeps the data" {
  make(["a/f 7", "a/ro/g = a/f", "a/ro/h 3", "a/ro mode 555"])
  expect lost_by("a") == [(7, Chance.no)]
}

test "a failing disk never makes lost data look safe" {
  make(["a/f 7", "a/b/g = a/f"])
  for survey in surveys_on_failing_disk("a") {
    expect losses(predict(survey)).all(loss => loss.is_lost != :no)
  }
}

test "a folder that couldn't be examined may hold the other name, even if it can't go itself" {
  make(["a/f 7", "a/ro/sub/g = a/f", "a/ro mode 555"])
  expect lost_by("a") == [(7, Chance.yes)]

  for survey in surveys_on_failing_disk("a") {
    expect losses(predict(survey)).all(loss => loss.is_lost != :no)
  }
}
