// Finding typed words in a text, whatever their case and accents.
import text_search
import unicode

pub type Words { folded: List<Text> }

pub fn Words.new(typed: Str) -> Words {
  Words { folded: unicode.words(typed).map(word => text_search.fold(word)) }
}

pub fn Words.are_all_in(self, text: Str) -> Bool {
  // Folding is the costly part, so it's done once, and only if there's something to look for.
  if @folded.is_empty() { return true }
  folded_text = text_search.fold(text)
  @folded.all(word => folded_text.contains(word))
}
