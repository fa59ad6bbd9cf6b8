// Restores what the --state folder holds, and saves each change there.
import bytes
import error
import io
import tasks
import ./changes { Batch, Changes, Start, changes_moved }
import ./comparison { Comparison }
import ./history { History }
import ./journal { Journal, damaged }

pub data SaveFailed { cause: io.Error }

// Returns what the worker knows as this run begins, and the journal to save to, if there's a
// folder. Nothing is saved until the folder has passed every check.
pub fn restore(folder: Path?, start: Start) -> (History, Journal?) {
  claim if fails { save never called or save failed }
  claim if folder is none { Journal.open never called }

  var history = History(start.comparison, Clock.monotonic())
  var journal = Journal.open(folder else return (history, none))
  journal.each_record(record => {
    batch = bytes.try_decode<Batch>(record) else fail damaged()
    for change in take batch.changes {
      if change is :started(earlier)
          and changed_option(earlier.comparison, start.comparison) is some(option) {
        fail error.other("{option} differs from what was saved")
      }

      history.apply(change)
    }
  })

  if history.unlisted_outlet(start.ranks) is some(outlet) {
    fail error.other("the outlet {outlet} has saved articles, but isn't listed")
  }

  history.apply(:started(start))
  save(edit journal, Batch { changes: [:started(start)] })
  (history, journal)
}

fn changed_option(saved: Comparison, given: Comparison) -> LogLine? {
  claim (result is none) == (saved == given)

  if saved.run_length != given.run_length { return "--run-length" }
  if saved.similarity != given.similarity { return "--similarity" }
  if saved.min_words != given.min_words { return "--min-words" }
  if saved.spelling != given.spelling { return "the --spelling table" }
  none
}

// Saves changes as they come, until they have ended. Those that come during a save share the next.
pub fn save_changes(edit journal: Journal) {
  // Changes only count as saved once their own batch is, and no batch is passed over.
  claim before Changes.count_saved(count) {
    last Changes.take_batch returned some(taken)
      and last save(_, batch) returned _
      and identical(batch, taken)
      and count == batch.changes.size
  }

  claim after Changes.take_batch() returned some(_) { save called }

  // A run that fails cancels its fetches, and that mustn't be saved as if they had failed.
  while not tasks.is_canceled() {
    if Changes.take_batch() is some(batch) {
      save(edit journal, batch)
      Changes.count_saved(batch.changes.size)
    } else if Changes.has_ended() {
      return
    } else {
      _ = changes_moved.wait()
    }
  }
}

fn save(edit journal: Journal, batch: Batch) {
  claim if succeeds { Journal.save(_, bytes.encode(batch)) returned _ }

  journal.save(bytes.encode(batch)) catch cause { fail SaveFailed { cause } }
}
