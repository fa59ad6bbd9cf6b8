// The hashes that texts are known by. They're saved, so how they're worked out can't change.
import xxh

// The hash of an article's whole normalized headline and body, which only its copies share.
pub type Fingerprint = u64

// No word has a colon, so this can't be taken for a run of words, and the size marks the headline's
// end.
pub fn fingerprint_of(headline: [Char], body: [Char]) -> Fingerprint {
  hash_texts(["{headline.size}:", Text.from_chars(headline), Text.from_chars(body)])
}

pub fn hash_texts(texts: [Text]) -> u64 { xxh.xxh64(texts.join(" ")) }
