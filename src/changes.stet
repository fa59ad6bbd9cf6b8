// The changes to what the worker knows, from when they take effect until they're saved.
import bytes { Bytes }
import tasks
import ./clusters { StoryId }
import ./comparison { Comparison }
import ./fingerprints { Fingerprint }
import ./kept_notices { KeptNotice }
import ./stories { Article, ArticleKey, Rank }
import ./wording { Wording }

pub type Change =
  | started(Start)
  | announced(Article)
  // A fetch gave up its slot with no body to show for it. A kept url may be fetched next.
  | fetch_abandoned(ArticleKey)
  // Folders from before there were fingerprints have this in place of `added`.
  | placed(Article, Wording)
  | retracted(ArticleKey)
  | corrected(ArticleKey, headline: Text)
  // Stories left the front page's queues. There's an update for `story`, and the rest needed none.
  | advanced(had_turn: Bool, story: StoryId?)
  // The latest update is no longer in doubt.
  | delivered
  | paused(outlet: Text, end: Moment)
  | added(Article, Wording, Fingerprint)
  | kept(ArticleKey, KeptNotice)

pub Change is Bytes { fetch_abandoned as "dropped" }

// What a run was started with.
pub data Start { comparison: Comparison, ranks: Map<Text, Rank>, resends: Bool = false }

// The changes that are saved together, as one record of the journal.
pub data Batch { changes: List<Change> }

pub Batch is Bytes { is_saved = true }

pub const changes_moved = tasks.Notify.new()

pub shared port Changes = ChangeQueue {
  record,
  take_batch,
  count_saved,
  recorded_count,
  saved_count,
  end,
  has_ended,
}

// Without --state, no change is kept.
pub type ChangeQueue {
  keeps_changes: Bool,
  waiting: List<Change> = [],
  recorded: Int = 0,
  saved: Int = 0,
  is_ended: Bool = false,
}

pub fn ChangeQueue.new(keeps_changes: Bool) -> ChangeQueue { ChangeQueue { keeps_changes } }

pub fn ChangeQueue.record(edit self, take change: Change) {
  claim if @keeps_changes {
    identical(@waiting, old @waiting + [old change]) and @recorded == old @recorded + 1
  }

  if not @keeps_changes { return }
  @waiting.push(change)
  @recorded += 1
  changes_moved.wake_all()
}

pub fn ChangeQueue.take_batch(edit self) -> Batch? {
  claim if result is some(batch) {
    identical(batch.changes, old @waiting)
  } else {
    (old @waiting).is_empty()
  }

  claim @waiting.is_empty()

  if @waiting.is_empty() { none } else { Batch { changes: replace(edit @waiting, []) } }
}

pub fn ChangeQueue.count_saved(edit self, count: Size) {
  @saved += count
  changes_moved.wake_all()
}

pub fn ChangeQueue.recorded_count(self) -> Int { @recorded }

pub fn ChangeQueue.saved_count(self) -> Int { @saved }

pub fn ChangeQueue.end(edit self) {
  @is_ended = true
  changes_moved.wake_all()
}

pub fn ChangeQueue.has_ended(self) -> Bool { @is_ended }

// Waits for the changes so far, and not for later ones, so a busy feed can't keep it waiting.
// Returns false if the task is canceled first.
pub fn wait_until_saved() -> Bool {
  claim Changes.recorded_count.calls.size == 1
  claim if result {
    last Changes.recorded_count returned recorded
      and last Changes.saved_count returned saved
      and saved >= recorded
  }

  wanted = Changes.recorded_count()
  while Changes.saved_count() < wanted {
    if tasks.is_canceled() { return false }
    _ = changes_moved.wait()
  }

  true
}
