// The texts that outlets give in place of their articles, such as a paywall's.
import ./spelling { Spelling }
import ./words { words_in }

// Each text is kept as its normalized words.
pub type StockBodies { texts: Set<List<Text>> }

pub fn StockBodies.new(listed: [Text], spelling: Spelling) -> StockBodies {
  claim every words: List<Text> {
    result.texts.has(words)
      == any text in listed { words_in(spelling.normalize(text.char_list())) == words }
  }

  StockBodies { texts: Set.of(listed.map(text => words_in(spelling.normalize(text.char_list())))) }
}

pub fn StockBodies.has(self, words: List<Text>) -> Bool { @texts.has(words) }

pub spec fn StockBodies.lists(self, body: Str, spelling: Spelling) -> Bool {
  @texts.has(words_in(spelling.normalize(body.char_list())))
}
