// How every search matches what was typed.
import text_search

// Whether the text has each of the words somewhere in it, whatever their case and accents.
pub fn has_words(text: Str, words: [Text]) -> Bool {
  words.all(word => text_search.contains(text, word))
}

expect has_words("#1002 Zoë Park", ["park", "ZOE", "100"])
expect not has_words("#1002 Zoë Park", ["park", "kim"])
expect has_words("#1002 Zoë Park", [])
