// The settings that decide which articles share a story. They're fixed for a state folder's life.
import ./similarity { Percent }
import ./spelling { Spelling }
import ./wording { RunLength }

pub type MinWords = Int where it >= 1

pub data Comparison {
  run_length: RunLength,
  similarity: Percent,
  min_words: MinWords,
  spelling: Spelling,
}
