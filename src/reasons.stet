// Why something is refused, in the user's words.
import ./permission { Denial }
import ./predict { Reason }
import ./resolve { Unreached }
import ./survey { DeadEnd, Objection }

pub fn explain(reason: Reason) -> Str {
  match reason {
    :denied(denial) => explain_denial(denial)
    :dead_end(dead_end) => explain_dead_end(dead_end)
    :objection(objection) => explain_objection(objection)
    :closed => "the path goes through this folder, which can't be entered"
    :already_removed => "the path needs this, and it's gone by then"
    :cut_own_path => "the path runs through what's inside, so it's lost once that is emptied"
    :link_with_slash => "a link isn't removed when it's typed with a slash"
    :other_disk => "it's on another disk"
    :seen_twice => "it's a second mount of a folder that was already counted"
    :unreadable => "it can't be read, so it goes only if it's already empty"
    :list_failed => "the survey failed to list it"
    :unknown => "the system didn't say enough about it"
  }
}

pub fn explain_unreached(reason: Unreached) -> Str {
  match reason {
    :closed => "the path goes through a folder that can't be entered"
    :dead_end(dead_end) => explain_dead_end(dead_end)
  }
}

table explain_denial(denial: Denial) -> Str {
  :parent_closed    => "its folder can't be entered"
  :read_only_disk   => "its disk is read-only"
  :parent_immutable => "its folder is immutable (chattr +i)"
  :parent_read_only => "its folder is read-only"
  :parent_split     => "its folder doesn't give you write and search permission together"
  :sticky           => "it's someone else's, in a sticky folder"
  :immutable        => "it's immutable (chattr +i)"
  :mount_point      => "it's a mount point"
}

table explain_dead_end(dead_end: DeadEnd) -> Str {
  :missing        => "there's no such file or folder"
  :not_folder     => "the path goes through something that isn't a folder"
  :link_loop      => "the path goes through too many links"
  :too_long       => "the path or a name in it is too long"
  :link_forbidden => "the system won't follow the link"
  :unknown        => "the survey couldn't follow the path to its end"
}

table explain_objection(objection: Objection) -> Str {
  :dots             => "a path that ends in . or .. is never removed"
  :root             => "the tool protects the root folder"
  :slash_after_file => "it's typed with a slash, and isn't a folder"
  :slash_after_link => "the tool refuses a link that's typed with a slash"
}
