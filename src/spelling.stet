// A name is saved as it was typed, but it's compared and sorted as it reads on a page.
import calls
import unicode
import extra/text_order

// Two names are the same if they have the same key.
pub fn key(name: Str) -> Text { unicode.name_key(as_read(name)) }

// This puts "Room 9" before "Room 10".
pub fn sort_key(name: Str) -> Text { text_order.sort_key(as_read(name)) }

// The types of names can't require this, since an earlier release may have saved one without it.
pub fn is_visible(name: Str) -> Bool { not as_read(name).is_empty() }

// This refuses a name in the words that its type has for an empty one.
pub fn check_is_visible(name: Str, longest: Int = 60, field: Str = "name") {
  if not is_visible(name) {
    fail calls.invalid("Enter a name of up to {longest} characters.", field: field)
  }
}

// Pasted text often has spare spaces, no-break spaces or invisible marks. Braille's blank reads as
// a space.
fn as_read(name: Str) -> Text {
  drawn = unicode.split_where(name, draws_nothing).join("")
  unicode.words(drawn.replace("\u{2800}", " ")).join(" ")
}

// Unicode doesn't class control codes, annotation marks or the stand-in for a lost picture as
// ignorable. Tabs and line breaks are control codes too, but they leave a gap.
fn draws_nothing(character: Char) -> Bool {
  if character is '\t'..='\r' | '\u{85}' { return false }
  unicode.is_default_ignorable(character)
    or character is '\u{0}'..='\u{1f}' | '\u{7f}'..='\u{9f}' | '\u{fff9}'..='\u{fffc}'
}
