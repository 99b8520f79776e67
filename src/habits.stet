// The ways in which removal tools differ. The defaults are those of GNU `rm -r`.

pub data Habits {
  ignores_missing: Bool = false,
  stays_on_disk: Bool = false,
  protects_root: Bool = true,
  trailing_slash: TrailingSlash = :follow,
  dots: Dots = :refuse,
  on_error: OnError = :skip,
}

// What it does with a target such as `link/`.
pub table TrailingSlash | description: Str {
  follow                | "follows link/ into the folder behind it"
  refuse                | "refuses link/"
  strip                 | "ignores a trailing slash"
}

// What it does with a target whose last name is `.` or `..`.
pub table Dots | description: Str {
  refuse       | "refuses . and .."
  empty        | "empties . and .."
}

pub table OnError | description: Str {
  skip            | "carries on after an error"
  stop            | "stops at its first error"
}
