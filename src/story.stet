// A story that has been filed.
import unicode
import server/store

pub type Line = Text
  where not it.is_blank() and it.char_count() <= 200, "must have 1 to 200 characters"

pub const max_text_size = 100_000

pub type WordCount = Int where 1 <= it <= max_text_size

// Returns none if the text has no words, or is too long.
pub fn count_words(text: Str) -> WordCount? {
  if text.size > max_text_size { return none }
  WordCount.of(unicode.words(text).size)
}

expect count_words(" Dean\u{a0}quits,\n\nagain ") == 3
expect count_words("\u{a0}") is none

// The text is stored apart, since it's long and never changes. `author` is a member's id.
pub type Story {
  pub readonly id: Text,
  pub readonly title: Line,
  pub readonly author: Text,
  pub readonly words: WordCount,
}

pub Story is store.Row

pub fn Story.new(take id: Text, take title: Line, take author: Text, words: WordCount) -> Story {
  Story { id, title, author, words }
}
