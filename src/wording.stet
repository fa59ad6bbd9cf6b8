// What's compared of an article: the overlapping runs of words in its normalized text.
import unicode
import xxh
import ./spelling { Spelling }

pub type RunLength = Int where it >= 1
pub type Percent = Int where 0 <= it < 100

// `runs` has the hash of each different run, in ascending order.
pub type Wording { pub readonly runs: List<u64>, pub readonly word_count: Size }
  where not runs.is_empty()

// A news flash may have no body yet, and then it's compared by its headline.
pub fn Wording.of_article(
  headline: Str,
  body: Str,
  spelling: Spelling,
  run_length: RunLength,
) -> Wording {
  var words = words_in(spelling.normalize(body.char_list()))
  if words.is_empty() { words = words_in(spelling.normalize(headline.char_list())) }
  Wording.of_words(words, run_length)
}

// Nothing but the normalized text decides a wording.
pub proof fn spelling_is_ignored(
  headline: Str,
  body: Str,
  other_headline: Str,
  other_body: Str,
  spelling: Spelling,
  run_length: RunLength,
) {
  require spelling.normalize(headline.char_list()) == spelling.normalize(other_headline.char_list())
  require spelling.normalize(body.char_list()) == spelling.normalize(other_body.char_list())

  claim Wording.of_article(headline, body, spelling, run_length)
    == Wording.of_article(other_headline, other_body, spelling, run_length)
}

// A text that's shorter than a run counts as one run.
pub fn Wording.of_words(words: [Text], run_length: RunLength) -> Wording {
  length = min(run_length, words.size)
  var runs = List.filled_by(words.size - length + 1, start => hash(words[start..start + length]))
  runs.sort()
  runs.dedup()
  Wording { runs, word_count: words.size }
}

fn hash(run: [Text]) -> u64 { xxh.xxh64(run.join(" ")) }

fn words_in(text: [Char]) -> List<Text> {
  var words = List<Text>(), word = ""
  for c in text {
    if not (c.is_space() or unicode.is_punctuation_or_symbol(c)) {
      word.push_char(c)
    } else if not word.is_empty() {
      words.push(replace(edit word, ""))
    }
  }

  if not word.is_empty() { words.push(word) }
  words
}

// Whether both have more than `threshold` percent of the runs that either has. At 50 or more, a
// roundup of two unrelated reports can't be similar to both, and so can't tie their stories
// together.
pub fn Wording.is_similar(self, other: Wording, threshold: Percent) -> Bool {
  in_both = count_common(@runs, other.runs)
  in_either = @runs.size + other.runs.size - in_both
  in_both * 100 > in_either * threshold
}

// Both lists are in ascending order.
fn count_common(first: [u64], second: [u64]) -> Int {
  var common = 0, at = 0
  for run in first {
    while at < second.size and second[at] < run { at += 1 }
    if at < second.size and second[at] == run { common += 1 }
  }

  common
}
