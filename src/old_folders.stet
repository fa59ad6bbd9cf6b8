// Recognizes the copies of articles that were saved before there were fingerprints, so that they
// still join their originals. Only such an article's headline and wording are known, so a hash of
// those stands in for its fingerprint.
//
// The rules here are the ones that those folders were written under, and mustn't follow today's.
import unicode
import ./comparison { Comparison }
import ./fingerprints { Fingerprint, fingerprint_of, hash_texts }
import ./wording { Wording }

// The runs are hashes already, so their sum will do for them.
pub fn fingerprint_of_saved(wording: Wording, normalized_headline: [Char]) -> Fingerprint {
  var sum: u64 = 0
  for run in wording.runs { sum = sum +% run }
  hash_texts(["{wording.word_count}/{sum}", Text.from_chars(normalized_headline)])
}

// What a saved copy of this normalized article would be known by. That's only needed if its body is
// listed or it has an invisible character, since any other still gets the wording that was saved.
pub fn fingerprint_to_look_for(
  headline: [Char],
  body: [Char],
  is_listed: Bool,
  comparison: Comparison,
) -> Fingerprint? {
  if not (is_listed or has_invisible(headline) or has_invisible(body)) { return none }
  fingerprint_of_saved(old_wording(headline, body, comparison), headline)
}

fn has_invisible(text: [Char]) -> Bool { text.any(c => unicode.is_default_ignorable(c)) }

// No text was listed then, and an invisible character was part of a word.
fn old_wording(headline: [Char], body: [Char], comparison: Comparison) -> Wording {
  Comparison { min_words, run_length, .. } = comparison
  body_words = old_words_in(body)
  if body_words.size >= min_words { return Wording.of_words(body_words, run_length) }
  Wording.of_headline(old_words_in(headline), fingerprint_of(headline, body), run_length)
}

fn old_words_in(text: [Char]) -> List<Text> {
  text
    .split_where(c => c.is_space() or unicode.is_punctuation_or_symbol(c))
    .filter(word => not word.is_empty())
    .map(word => Text.from_chars(word))
}
