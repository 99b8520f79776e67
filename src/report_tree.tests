import system { Disk, FakeDisk, Fs }
import unix { FileControl, FileInfo }
import ./fixture { make }
import ./report { section }

with Fs, Disk, FileInfo, FileControl = FakeDisk.new()

test "the remaining tree shows why each part of it stays" {
  make([
    "a/f", "a/ro/x", "a/ro/l -> x", "a/ro/sub/y", "a/ro mode 555", "a/dark/", "a/dark mode 300",
    "b/g",
  ])
  expect section("What would remain", "a b/.") == """
      a/
      ├── dark/  [uncertain; mode 300; contents not seen; it can't be read, so it goes only if it's already empty]
      └── ro/  [mode 555]
          ├── sub/  [its folder is read-only]
          ├── l -> x  [its folder is read-only]
          └── x  [its folder is read-only]
      b/  [contents not seen; a path that ends in . or .. is never removed]
    """

  expect section("What would remain", "b") == "  Nothing that was seen."
}

test "a crowded folder is cut short, unless all is asked for" {
  for n in 10..30 { make(["a/f{n}"]) }
  make(["a mode 555"])
  expect section("What would remain", "a").ends_with("└── ... and 10 more (--all shows them)")
  expect section("What would remain", "a", shows_all: true).lines().size == 21
}
