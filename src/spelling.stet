// A name is saved as it was typed, but it's compared and sorted as it reads on a page.
import unicode
import extra/text_order

// Two names are the same if they have the same key.
pub fn key(name: Str) -> Text { unicode.name_key(as_read(name)) }

// This puts "Room 9" before "Room 10".
pub fn sort_key(name: Str) -> Text { text_order.sort_key(as_read(name)) }

// Pasted text often has spare spaces, no-break spaces or invisible marks.
fn as_read(name: Str) -> Text {
  visible = unicode.split_where(name, unicode.is_default_ignorable).join("")
  unicode.words(visible).join(" ")
}
