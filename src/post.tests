// These build each text from its words, so they know the answer without splitting anything.

// All of Unicode's White_Space, and the blank Braille cell.
const spaces: List<Text> = [
  "\t", "\n", "\u{b}", "\u{c}", "\r", " ", "\u{85}", "\u{a0}", "\u{1680}", "\u{2000}", "\u{2001}",
  "\u{2002}", "\u{2003}", "\u{2004}", "\u{2005}", "\u{2006}", "\u{2007}", "\u{2008}", "\u{2009}",
  "\u{200a}", "\u{2028}", "\u{2029}", "\u{202f}", "\u{205f}", "\u{3000}", "\u{2800}",
]

// Some of its default-ignorable characters, of each kind.
const unseen: List<Text> = [
  "\u{ad}", "\u{34f}", "\u{115f}", "\u{200b}", "\u{200d}", "\u{202e}", "\u{2060}", "\u{3164}",
  "\u{fe0f}", "\u{feff}", "\u{e0041}",
]

// With so few, two texts often match, or would if case or the breaks between words were ignored.
table Word | letters: Str {
  a        | "a"
  capital  | "A"
  doubled  | "aa"
  snail    | "🐌"
}

type Words = List<Word> where 1 <= it.size <= 3
type Gaps = List<u8> where it.size <= 3

// The gaps also choose invisible characters, which go before each letter and each run of spaces.
fn spaced(words: Words, gaps: Gaps) -> Text {
  hidden = gaps.map(gap => unseen[Int(gap) % unseen.size]).join("")
  run = hidden + gaps.map(gap => spaces[Int(gap) % spaces.size]).join("")
  padded = words.map(word => word.letters.chars.map(letter => "{hidden}{letter}").join(""))
  "{run}{padded.join(if run.is_empty() { " " } else { run })}{run}"
}

fn written(title: Words, body: Words, gaps: Gaps) -> Wording {
  Wording {
    title: Title.of(spaced(title, gaps)) else panic("three words fit"),
    body: Body.of(spaced(body, gaps)) else panic("three words fit"),
  }
}

test "two texts have the same words just if they differ only in spacing" (
  words: Words,
  others: Words,
  gaps: Gaps,
  other_gaps: Gaps,
) {
  original = written(words, words, gaps)
  expect original.has_same_words(written(words, words, other_gaps))
  expect original.has_same_words(written(others, words, other_gaps)) == (words == others)
  expect original.has_same_words(written(words, others, other_gaps)) == (words == others)
}

test "each kind of space parts two words" {
  (words, gap) = (Words([:a, :snail]), u8(each(0..spaces.size)))
  expect written(words, words, []).has_same_words(written(words, words, [gap]))
}

test "joining two words, or moving one from the title to the body, makes another text" {
  original = written([:a, :a], [:snail], [])
  expect not original.has_same_words(written([:doubled], [:snail], []))
  expect not original.has_same_words(written([:a], [:a, :snail], []))
}
