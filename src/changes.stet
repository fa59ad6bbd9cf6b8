// The changes to what the worker knows, from when they take effect until they're saved.
import bytes { Bytes }
import tasks
import ./clusters { StoryId }
import ./spelling { Spelling }
import ./stories { Article, ArticleKey, Rank }
import ./wording { MinWords, Percent, RunLength, Wording }

pub type Change =
  | started(Start)
  | announced(Article)
  | dropped(ArticleKey)
  | placed(Article, Wording)
  | retracted(ArticleKey)
  | corrected(ArticleKey, headline: Text)
  // Stories left the front page's queues. There's an update for `story`, and the rest needed none.
  | advanced(had_turn: Bool, story: StoryId?)
  // The latest update is no longer in doubt.
  | delivered

// What a run was started with.
pub data Start { comparison: Comparison, ranks: Map<Text, Rank>, resends: Bool = false }

// The settings that decide which articles share a story.
pub data Comparison {
  run_length: RunLength,
  similarity: Percent,
  min_words: MinWords,
  spelling: Spelling,
}

// The changes that are saved together, as one record of the journal.
pub data Batch { changes: List<Change> }

pub Batch is Bytes { is_saved = true }

pub const changes_moved = tasks.Notify.new()

pub shared port Changes = ChangeQueue { record, take_batch }

// Without --state, no change is kept.
pub type ChangeQueue { keeps_changes: Bool, waiting: List<Change> = [] }

pub fn ChangeQueue.new(keeps_changes: Bool) -> ChangeQueue { ChangeQueue { keeps_changes } }

pub fn ChangeQueue.record(edit self, take change: Change) {
  claim if @keeps_changes { identical(@waiting, old @waiting + [old change]) }

  if not @keeps_changes { return }
  @waiting.push(change)
  changes_moved.wake_all()
}

pub fn ChangeQueue.take_batch(edit self) -> Batch? {
  claim if result is some(batch) {
    identical(batch.changes, old @waiting)
  } else {
    (old @waiting).is_empty()
  }

  claim @waiting.is_empty()

  if @waiting.is_empty() { none } else { Batch { changes: replace(edit @waiting, []) } }
}
