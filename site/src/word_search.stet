// How every search field matches what's typed in it.
import text_search

// Spare spaces don't count, since a phone's keyboard adds one after each word that it completes.
pub fn has_all_words(text: Str, typed: Str) -> Bool {
  typed.split(' ').all(word => text_search.contains(text, word))
}
