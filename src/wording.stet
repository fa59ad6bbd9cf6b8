// What's compared of an article: the overlapping runs of words in its normalized text.
import ./fingerprints { Fingerprint, hash_texts }

pub type RunLength = Int where it >= 1

// Each different wording is numbered in the order that it came, from 0.
pub type WordingId = Size

// `runs` has the hash of each different run, in ascending order.
pub type Wording { pub readonly runs: List<u64>, pub readonly word_count: Size }
  where not runs.is_empty()
  claim is_ascending(@runs)

// A reader would otherwise test the claim, which compares every run with every other.
pub Wording is StandIn {
  fn stand_in(self) -> SavedWording { SavedWording { runs: @runs, word_count: @word_count } }

  fn from_stand_in(take saved: SavedWording) -> Wording? {
    if saved.runs.is_empty() { none } else { Wording.of_runs(take saved.runs, saved.word_count) }
  }
}

pub data SavedWording { runs: List<u64>, word_count: Size }

pub spec fn is_ascending(runs: [u64]) -> Bool {
  every later in 0..runs.size {
    every earlier in 0..later { runs[earlier] < runs[later] }
  }
}

// A text that's shorter than a run counts as one run.
pub fn Wording.of_words(words: [Text], run_length: RunLength) -> Wording {
  claim result.word_count == words.size

  length = min(run_length, words.size)
  runs = List.filled_by(words.size - length + 1, start => hash_texts(words[start..start + length]))
  Wording.of_runs(runs, words.size)
}

// With no words to go by, the whole article is one run, which only an exact copy has.
pub fn Wording.of_headline(words: [Text], whole: Fingerprint, run_length: RunLength) -> Wording {
  if words.is_empty() { return Wording { runs: [whole], word_count: 0 } }
  Wording.of_words(words, run_length)
}

fn Wording.of_runs(take runs: List<u64>, word_count: Size) -> Wording {
  runs.sort()
  runs.dedup()
  Wording { runs, word_count }
}

pub fn Wording.with_runs_of(self, other: Wording) -> Wording {
  Wording { runs: other.runs, word_count: @word_count }
}
