// How paths are shown. Each one is a single line that a shell reads back as the same name.
import shlex
import system
import ./probe
import ./survey { Survey }
import ./tree { Id, Tree, root }

pub fn path_of(survey: Survey, id: Id) -> Text { path_in(survey.tree, survey.working_folder, id) }

pub fn path_in(tree: Tree, working_folder: Id, id: Id) -> Text {
  quote(as_operand(unquoted_path(tree, working_folder, id)))
}

// Returns a shell command that runs `program` on an entry. If the path is too long for the kernel,
// the command goes down it a piece at a time.
pub fn command_on(survey: Survey, program: Str, id: Id) -> Text {
  path = unquoted_path(survey.tree, survey.working_folder, id)
  var pieces = pieces_of(path).map(piece => quote(as_operand(piece)))
  last = pieces.pop() else panic("a path has a piece")
  "{pieces.map(piece => "env -C {piece} ").join("")}{program} {last}"
}

// Cuts a path at slashes, so that the kernel takes each piece, even as an operand.
fn pieces_of(path: Str) -> List<Text> {
  var pieces = List<Text>(), names = List<Str>(), size = 0
  for name in path.split('/') {
    name_size = system.raw_name_bytes(name).size
    if "./".size + size + name_size >= probe.path_max {
      pieces.push(names.join("/"))
      names.clear()
      size = 0
    }

    names.push(name)
    size += name_size + "/".size
  }

  pieces.push(names.join("/"))
  pieces
}

fn as_operand(path: Str) -> Text {
  if path.starts_with("-") { "./{path}" } else { path }
}

// The path has no link in it. It's relative if the entry is below the working folder, or if a
// closed folder would keep the user from following it from the root.
fn unquoted_path(tree: Tree, working_folder: Id, id: Id) -> Text {
  if tree.path_below(working_folder, id) is some(path) { return path }
  if is_below_closed(tree, id) {
    climb_to(tree, working_folder, id)
  } else {
    tree.absolute_path(id)
  }
}

fn is_below_closed(tree: Tree, id: Id) -> Bool {
  var at = id
  while at != root {
    at = tree.parents[at]
    if tree.entries[at].access.search is :no { return true }
  }

  false
}

fn climb_to(tree: Tree, working_folder: Id, id: Id) -> Text {
  var at = working_folder, names = List<Text>()
  while at != id and not tree.is_below(at, id) {
    at = tree.parents[at]
    names.push("..")
  }

  if tree.path_below(at, id) is some(down) { names.push(down) }
  if not names.is_empty() { return names.join("/") }
  if tree.entries[id].access.search is :no { probe.working_folder_link } else { "." }
}

pub fn quote(name: Str) -> Text {
  if not name.char_list().any(c => c.is_unsafe_to_print()) { return shlex.quote(name) }

  var quoted = "$'"
  for byte in system.raw_name_bytes(name) {
    is_plain = byte is ' '..='~' and byte is not '\'' | '\\'
    if is_plain { quoted.push_char(Char(byte)) } else { quoted.add("\\x{byte.hex(2)}") }
  }

  quoted + "'"
}

expect quote("a.png") == "a.png"
expect quote("old renders") == "'old renders'"
expect quote("it's\n") == `$'it\x27s\x0a'`
expect quote(system.decode_file_name([0x61, 0xff])) == `$'a\xff'`

test "no name can start a line or move the cursor" (bytes: List<u8>) {
  expect quote(system.decode_file_name(bytes)).char_list().all(c => not c.is_unsafe_to_print())
}

test "a path is cut only if it's long, and the kernel takes every piece" {
  path = each("", "/", "-") + "-é/".repeat(each(1, 1023, 1024, 3000)) + "x".repeat(each(1..6))
  pieces = pieces_of(path)
  expect pieces.join("/") == path and (pieces.size == 1) == (path.size < 4094)
  expect pieces.all(piece => not piece.is_empty() and as_operand(piece).size < 4096)
}
