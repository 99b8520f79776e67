// How paths are shown. Each one is a single line that a shell reads back as the same name.
import shlex
import system
import ./survey { Survey }
import ./tree { Id }

// The path is relative if the entry is below the working folder, and has no link in it.
pub fn path_of(survey: Survey, id: Id) -> Text {
  below = survey.tree.path_below(survey.working_folder, id)
  path = below else survey.tree.absolute_path(id)
  quote(if path.starts_with("-") { "./{path}" } else { path })
}

pub fn quote(name: Str) -> Text {
  if not name.char_list().any(c => c.is_unsafe_to_print()) { return shlex.quote(name) }

  var quoted = "$'"
  for byte in system.raw_name_bytes(name) {
    is_plain = byte is ' '..='~' and byte is not '\'' | '\\'
    if is_plain { quoted.push_char(Char(byte)) } else { quoted.add("\\x{byte.hex(2)}") }
  }

  quoted + "'"
}

expect quote("a.png") == "a.png"
expect quote("old renders") == "'old renders'"
expect quote("it's\n") == `$'it\x27s\x0a'`
expect quote(system.decode_file_name([0x61, 0xff])) == `$'a\xff'`

test "no name can start a line or move the cursor" (bytes: List<u8>) {
  expect quote(system.decode_file_name(bytes)).char_list().all(c => not c.is_unsafe_to_print())
}
