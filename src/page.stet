// The text of a report, whose long lists may be cut short.

const short_list = 10

pub type Page { pub readonly text: Text = "", shows_all: Bool }

pub fn Page.new(shows_all: Bool) -> Page { Page { shows_all } }

pub fn Page.line(edit self, line: Str) { @text.add("{line}\n") }

pub fn Page.heading(edit self, title: Str) { @text.add("\n{title}\n") }

// How many items to show of a list of this size.
pub fn Page.room_for(self, size: Size) -> Size {
  // One more item takes no more room than a line that says it's left out.
  if @shows_all or size <= short_list + 1 { size } else { short_list }
}

pub fn Page.list<T>(edit self, indent: Str, items: [T], spell: fn(T) -> Text) {
  shown = @room_for(items.size)
  for item in items[..shown] { @line("{indent}{spell(item)}") }
  if shown < items.size { @line("{indent}{left_out(items.size - shown)}") }
}

pub fn left_out(count: Int) -> Text { "... and {count.with_commas()} more (--all shows them)" }

pub fn counted(count: Int, one: Str, many: Str) -> Text {
  "{count.with_commas()} {if count == 1 { one } else { many }}"
}

test "a long list says how much was left out" {
  (shows_all, size, line_count, last) = each(
    (false, 11, 11, "7"),
    (false, 12, 11, "... and 2 more (--all shows them)"),
    (true, 12, 12, "7"),
  )

  var page = Page.new(shows_all)
  page.list("", List.filled(size, 7), item => "{item}")
  expect page.text.lines().size == line_count and page.text.lines().last() == last
}
