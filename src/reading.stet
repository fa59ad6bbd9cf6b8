// Decides whether an article is compared by its body or by its headline.
import ./comparison { Comparison }
import ./fingerprints { Fingerprint, fingerprint_of }
import ./old_folders
import ./stock_bodies { StockBodies }
import ./wording { Wording }
import ./words { count_words, words_in }

// What's worked out from an article's own text, before it's compared with any other.
pub data Reading {
  wording: Wording,
  fingerprint: Fingerprint,
  old_fingerprint: Fingerprint?,  // See old_folders.stet.
}

// A news flash may have no body yet, or a short one such as "details to follow", and a paid article
// may have a stock body. Those are compared by their headlines.
pub fn Reading.new(
  headline: Str,
  body: Str,
  stock: StockBodies,
  comparison: Comparison,
) -> Reading {
  spec plain_headline = comparison.spelling.normalize(headline.char_list())
  spec plain_body = comparison.spelling.normalize(body.char_list())
  spec has_own_body =
    count_words(plain_body) >= comparison.min_words and not stock.lists(body, comparison.spelling)

  // Completeness is the number of words in the body, or else in the headline.
  claim result.wording.word_count
    == if has_own_body { count_words(plain_body) } else { count_words(plain_headline) }

  // A body that's long enough, and isn't listed, is compared as if there were no lists.
  claim if has_own_body {
    result.wording == Wording.of_words(words_in(plain_body), comparison.run_length)
  }

  normalized_headline = comparison.spelling.normalize(headline.char_list())
  normalized_body = comparison.spelling.normalize(body.char_list())
  fingerprint = fingerprint_of(normalized_headline, normalized_body)
  body_words = words_in(normalized_body)
  is_listed = stock.has(body_words)
  wording = if body_words.size >= comparison.min_words and not is_listed {
    Wording.of_words(body_words, comparison.run_length)
  } else {
    Wording.of_headline(words_in(normalized_headline), fingerprint, comparison.run_length)
  }

  old_fingerprint =
    old_folders.fingerprint_to_look_for(normalized_headline, normalized_body, is_listed, comparison)
  Reading { wording, fingerprint, old_fingerprint }
}

// Nothing but the normalized text decides a fingerprint. Under one list, the same goes for a
// wording.
pub proof fn spelling_is_ignored(
  headline: Str,
  body: Str,
  other_headline: Str,
  other_body: Str,
  stock: StockBodies,
  other_stock: StockBodies,
  comparison: Comparison,
) {
  require comparison.spelling.normalize(headline.char_list())
    == comparison.spelling.normalize(other_headline.char_list())
  require comparison.spelling.normalize(body.char_list())
    == comparison.spelling.normalize(other_body.char_list())

  claim Reading(headline, body, stock, comparison)
    == Reading(other_headline, other_body, stock, comparison)
  claim Reading(headline, body, stock, comparison).fingerprint
    == Reading(other_headline, other_body, other_stock, comparison).fingerprint
}

// A short or listed body can't be what makes two articles similar, since it might as well be empty.
pub proof fn a_short_or_listed_body_is_ignored(
  headline: Str,
  body: Str,
  stock: StockBodies,
  comparison: Comparison,
) {
  require count_words(comparison.spelling.normalize(body.char_list())) < comparison.min_words
    or stock.lists(body, comparison.spelling)
  require count_words(comparison.spelling.normalize(headline.char_list())) > 0

  claim Reading(headline, body, stock, comparison).wording
    == Reading(headline, "", stock, comparison).wording
}
