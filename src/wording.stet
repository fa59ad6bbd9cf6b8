// What's compared of an article: the overlapping runs of words in its normalized text.
import unicode
import xxh
import ./comparison { Comparison }
import ./spelling { Spelling }
import ./words { count_words, words_in }

pub type RunLength = Int where it >= 1

// `runs` has the hash of each different run, in ascending order.
pub type Wording { pub readonly runs: List<u64>, pub readonly word_count: Size }
  where not runs.is_empty()
  claim is_ascending(@runs)

// A reader would otherwise test the claim, which compares every run with every other.
pub Wording is StandIn {
  fn stand_in(self) -> SavedWording { SavedWording { runs: @runs, word_count: @word_count } }

  fn from_stand_in(take saved: SavedWording) -> Wording? {
    if saved.runs.is_empty() { none } else { Wording.of_runs(take saved.runs, saved.word_count) }
  }
}

pub data SavedWording { runs: List<u64>, word_count: Size }

pub spec fn is_ascending(runs: [u64]) -> Bool {
  every later in 0..runs.size {
    every earlier in 0..later { runs[earlier] < runs[later] }
  }
}

// The texts that outlets give in place of their articles, each as its normalized words.
pub type StockBodies { texts: Set<List<Text>> }

pub fn StockBodies.new(listed: [Text], spelling: Spelling) -> StockBodies {
  claim every words: List<Text> {
    result.texts.has(words)
      == any text in listed { words_in(spelling.normalize(text.char_list())) == words }
  }

  StockBodies { texts: Set.of(listed.map(text => words_in(spelling.normalize(text.char_list())))) }
}

spec fn StockBodies.lists(self, body: Str, spelling: Spelling) -> Bool {
  @texts.has(words_in(spelling.normalize(body.char_list())))
}

// The hash of an article's whole normalized headline and body, which only its copies share.
pub type Fingerprint = u64

// What's worked out from an article's own text, before it's compared with any other.
pub data Reading {
  wording: Wording,
  fingerprint: Fingerprint,
  // What a folder from before there were lists would know a copy by. Only an article with a listed
  // body or an invisible character needs it, since any other still has the wording that was saved.
  old_fingerprint: Fingerprint?,
}

// A news flash may have no body yet, or a short one such as "details to follow", and a paid article
// may have a stock body. Those are compared by their headlines.
pub fn Reading.new(
  headline: Str,
  body: Str,
  stock: StockBodies,
  comparison: Comparison,
) -> Reading {
  spec plain_headline = comparison.spelling.normalize(headline.char_list())
  spec plain_body = comparison.spelling.normalize(body.char_list())
  spec has_own_body =
    count_words(plain_body) >= comparison.min_words and not stock.lists(body, comparison.spelling)

  // Completeness is the number of words in the body, or else in the headline.
  claim result.wording.word_count
    == if has_own_body { count_words(plain_body) } else { count_words(plain_headline) }

  // A body that's long enough, and isn't listed, is compared as if there were no lists.
  claim if has_own_body {
    result.wording == Wording.of_words(words_in(plain_body), comparison.run_length)
  }

  normalized_headline = comparison.spelling.normalize(headline.char_list())
  normalized_body = comparison.spelling.normalize(body.char_list())
  fingerprint = fingerprint_of(normalized_headline, normalized_body)
  body_words = words_in(normalized_body)
  is_listed = stock.texts.has(body_words)
  wording = if body_words.size >= comparison.min_words and not is_listed {
    Wording.of_words(body_words, comparison.run_length)
  } else {
    Wording.of_headline(words_in(normalized_headline), fingerprint, comparison.run_length)
  }

  old_fingerprint = if is_listed
      or has_invisible(normalized_headline)
      or has_invisible(normalized_body) {
    old_wording(normalized_headline, normalized_body, comparison)
      .old_fingerprint(normalized_headline)
  } else {
    none
  }

  Reading { wording, fingerprint, old_fingerprint }
}

// No word has a colon, so this can't be taken for a run of words, and the size marks the headline's
// end.
fn fingerprint_of(headline: [Char], body: [Char]) -> Fingerprint {
  hash(["{headline.size}:", Text.from_chars(headline), Text.from_chars(body)])
}

// Stands in for the fingerprint of an article that was saved without one. Its runs are hashes
// already, so their sum will do for them.
pub fn Wording.old_fingerprint(self, normalized_headline: [Char]) -> Fingerprint {
  var sum: u64 = 0
  for run in @runs { sum = sum +% run }
  hash(["{@word_count}/{sum}", Text.from_chars(normalized_headline)])
}

fn has_invisible(text: [Char]) -> Bool { text.any(c => unicode.is_default_ignorable(c)) }

// The wording that such an article was saved with. No text was listed then, and an invisible
// character was part of a word.
fn old_wording(headline: [Char], body: [Char], comparison: Comparison) -> Wording {
  Comparison { min_words, run_length, .. } = comparison
  body_words = old_words_in(body)
  if body_words.size >= min_words { return Wording.of_words(body_words, run_length) }
  Wording.of_headline(old_words_in(headline), fingerprint_of(headline, body), run_length)
}

fn old_words_in(text: [Char]) -> List<Text> {
  text
    .split_where(c => c.is_space() or unicode.is_punctuation_or_symbol(c))
    .filter(word => not word.is_empty())
    .map(word => Text.from_chars(word))
}

// With no words to go by, the whole article is one run, which only an exact copy has.
fn Wording.of_headline(words: [Text], whole: Fingerprint, run_length: RunLength) -> Wording {
  if words.is_empty() { return Wording { runs: [whole], word_count: 0 } }
  Wording.of_words(words, run_length)
}

// Nothing but the normalized text decides a fingerprint. Under one list, the same goes for a
// wording.
pub proof fn spelling_is_ignored(
  headline: Str,
  body: Str,
  other_headline: Str,
  other_body: Str,
  stock: StockBodies,
  other_stock: StockBodies,
  comparison: Comparison,
) {
  require comparison.spelling.normalize(headline.char_list())
    == comparison.spelling.normalize(other_headline.char_list())
  require comparison.spelling.normalize(body.char_list())
    == comparison.spelling.normalize(other_body.char_list())

  claim Reading(headline, body, stock, comparison)
    == Reading(other_headline, other_body, stock, comparison)
  claim Reading(headline, body, stock, comparison).fingerprint
    == Reading(other_headline, other_body, other_stock, comparison).fingerprint
}

// A short or listed body can't be what makes two articles similar, since it might as well be empty.
pub proof fn a_short_or_listed_body_is_ignored(
  headline: Str,
  body: Str,
  stock: StockBodies,
  comparison: Comparison,
) {
  require count_words(comparison.spelling.normalize(body.char_list())) < comparison.min_words
    or stock.lists(body, comparison.spelling)
  require count_words(comparison.spelling.normalize(headline.char_list())) > 0

  claim Reading(headline, body, stock, comparison).wording
    == Reading(headline, "", stock, comparison).wording
}

// A text that's shorter than a run counts as one run.
pub fn Wording.of_words(words: [Text], run_length: RunLength) -> Wording {
  claim result.word_count == words.size

  length = min(run_length, words.size)
  runs = List.filled_by(words.size - length + 1, start => hash(words[start..start + length]))
  Wording.of_runs(runs, words.size)
}

fn Wording.of_runs(take runs: List<u64>, word_count: Size) -> Wording {
  runs.sort()
  runs.dedup()
  Wording { runs, word_count }
}

pub fn Wording.with_runs_of(self, other: Wording) -> Wording {
  Wording { runs: other.runs, word_count: @word_count }
}

fn hash(run: [Text]) -> u64 { xxh.xxh64(run.join(" ")) }
