// How paths are shown. Each one is a single line that a shell reads back as the same name.
import shlex
import system
import ./probe
import ./survey { Survey }
import ./tree { Id, Tree, root }

// The path has no link in it. It's relative if the entry is below the working folder, or if a
// closed folder would keep the user from following it from the root.
pub fn path_of(survey: Survey, id: Id) -> Text {
  tree = survey.tree
  path = tree.path_below(survey.working_folder, id)
    else if is_below_closed(tree, id) { climb_to(survey, id) } else { tree.absolute_path(id) }
  quote(if path.starts_with("-") { "./{path}" } else { path })
}

fn is_below_closed(tree: Tree, id: Id) -> Bool {
  var at = id
  while at != root {
    at = tree.parents[at]
    if tree.entries[at].access.search is :no { return true }
  }

  false
}

fn climb_to(survey: Survey, id: Id) -> Text {
  var at = survey.working_folder, names = List<Text>()
  while at != id and not survey.tree.is_below(at, id) {
    at = survey.tree.parents[at]
    names.push("..")
  }

  if survey.tree.path_below(at, id) is some(down) { names.push(down) }
  if not names.is_empty() { return names.join("/") }
  if survey.tree.entries[id].access.search is :no { probe.working_folder_link } else { "." }
}

pub fn quote(name: Str) -> Text {
  if not name.char_list().any(c => c.is_unsafe_to_print()) { return shlex.quote(name) }

  var quoted = "$'"
  for byte in system.raw_name_bytes(name) {
    is_plain = byte is ' '..='~' and byte is not '\'' | '\\'
    if is_plain { quoted.push_char(Char(byte)) } else { quoted.add("\\x{byte.hex(2)}") }
  }

  quoted + "'"
}

expect quote("a.png") == "a.png"
expect quote("old renders") == "'old renders'"
expect quote("it's\n") == `$'it\x27s\x0a'`
expect quote(system.decode_file_name([0x61, 0xff])) == `$'a\xff'`

test "no name can start a line or move the cursor" (bytes: List<u8>) {
  expect quote(system.decode_file_name(bytes)).char_list().all(c => not c.is_unsafe_to_print())
}
