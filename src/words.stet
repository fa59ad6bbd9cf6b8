// Cuts a normalized text into words, at spaces, punctuation, symbols and invisible characters.
import unicode

pub fn words_in(text: [Char]) -> List<Text> {
  claim result.size == count_words(text)

  var words = List<Text>(), word = ""
  for at, c in text {
    invariant word.is_empty() == (at == 0 or is_separator(text[at - 1]))
    invariant words.size + Int(not word.is_empty())
      == range_list(0, at).count(i => starts_word(text, i))

    if not (c.is_space()
        or unicode.is_punctuation_or_symbol(c)
        or unicode.is_default_ignorable(c)) {
      word.push_char(c)
    } else if not word.is_empty() {
      words.push(replace(edit word, ""))
    }
  }

  if not word.is_empty() { words.push(word) }
  words
}

pub spec fn count_words(text: [Char]) -> Int {
  range_list(0, text.size).count(at => starts_word(text, at))
}

spec fn starts_word(text: [Char], at: Int) -> Bool {
  text.get(at) is some(c) and not is_separator(c) and is_separator(text.get(at - 1) else ' ')
}

spec fn is_separator(c: Char) -> Bool {
  c.is_space() or unicode.is_punctuation_or_symbol(c) or unicode.is_default_ignorable(c)
}

// However many invisible characters an article has, they alone give it no words to be compared by.
pub proof fn invisible_text_has_no_words(text: [Char]) {
  require every c in text { unicode.is_default_ignorable(c) }

  claim words_in(text).is_empty()
}
