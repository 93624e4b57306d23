// Finding typed words in a text, whatever their case, accents and invisible characters.
import text_search
import unicode
import ../share/spacing

pub type Words { folded: List<Text> }

pub fn Words.new(typed: Str) -> Words {
  Words { folded: unicode.words(spacing.drawn(typed)).map(word => text_search.fold(word)) }
}

pub fn Words.are_all_in(self, text: Str) -> Bool {
  // Folding is the costly part, so it's done once, and only if there's something to look for.
  if @folded.is_empty() { return true }
  folded_text = text_search.fold(spacing.drawn(text))
  @folded.all(word => folded_text.contains(word))
}
