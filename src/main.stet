// storyfold --outlets FILE --spelling FILE [OPTIONS] [FEED...]
//
// Reads the command line and the operator's two files, and runs the worker.
import cli
import io
import settings
import ./changes { Start }
import ./comparison { Comparison, MinWords }
import ./desk
import ./journal
import ./outlets
import ./similarity { Percent }
import ./spelling { Spelling, Table }
import ./state_folder { SaveFailed }
import ./wording { RunLength }
import ./worker

// The desk takes every update that it makes to be on the page, so one task has to write them all.
claim never uses Stdout except [worker.publish_updates, cli.read, cli.report]
claim never uses desk.Desk.next_update except [worker.publish_updates]
claim never uses desk.Desk.release_update except [worker.publish]

// Only a save can make changes count as saved.
claim never uses changes.Changes.count_saved except [state_folder.save_changes]
claim never uses changes.Changes.take_batch except [state_folder.save_changes]
claim never uses journal.Journal.save except [state_folder.save]

// A fetch that held no slot wouldn't count against its outlet's limit.
claim never uses network except [worker.fetch_article]

// Nor would one that went another way wait for its outlet's pause.
claim never uses network except [outlets.Outlet.try_once]

// Notices and fetches only pass through the functions whose claims cover them.
claim never uses desk.Desk.accept except [worker.accept_line]
claim never uses desk.Desk.offer_body except [worker.place_article]
claim never uses desk.Desk.place except [worker.place_article]
claim never uses desk.Desk.next_fetch except [worker.wait_for_fetch]
claim never uses desk.Desk.finish_fetch except [worker.fetch_article]
claim never uses worker.use_kept_notices except [worker.fetch_article]
claim never uses desk.Desk.fall_back except [worker.use_kept_notices]

claim never uses desk.Desk.finish_fetch_as except [
  worker.use_kept_notices,
  desk.DeskState.finish_fetch,
]

// Folds near-identical articles into stories, and prints updates for a front page.
data Options {
  feeds: List<cli.File>,  // files or named pipes of notices, in place of standard input
  outlets: cli.File,  // each outlet's address, rank and limit on fetches
  spelling: cli.File,  // the table of letter variants and removable marks
  pace: Pace = 1s,  // the time between updates that aren't urgent
  run_length: RunLength = 3,  // how many words are in a run
  min_words: MinWords = 10,  // an article whose body has fewer words is compared by its headline
  similarity: Percent = 50,  // articles are similar if they share more than this much of their runs
  timeout: Timeout = 10s,  // the time limit for each try at a fetch
  // a folder to keep what the worker knows in, so that it can carry on after a restart
  state: cli.File?,
  resend: Bool,  // send every story again, for a front page that has lost its copy
} where not resend or state is not none, "--resend needs --state"

Options is cli.Cli {
  feeds as "FEED"
  outlets as "--outlets FILE"
  spelling as "--spelling FILE"
  similarity as "--similarity PERCENT"
  state as "--state FOLDER"
}

type Pace = Duration where it >= 0s
type Timeout = Duration where it > 0s

fn load_setup(options: Options) -> worker.Setup {
  listings = settings.load(() => {
    settings.read_json<Map<Text, outlets.Listing>>(cli.given<Options>().outlets.path())
  })

  spelling = Spelling(settings.json_file<Table>(options.spelling.path()))
  worker.Setup {
    feeds: options.feeds.map(feed => feed.path()),
    outlets: outlets.from_listings(listings, options.timeout),
    stock_bodies: outlets.stock_bodies(listings, spelling),
    comparison: Comparison {
      run_length: options.run_length,
      similarity: options.similarity,
      min_words: options.min_words,
      spelling,
    },
    pace: options.pace,
  }
}

fn start_of(setup: worker.Setup, resends: Bool) -> Start {
  Start {
    comparison: setup.comparison,
    ranks: Map.of_pairs(setup.outlets.map((name, outlet) => (copy name, outlet.rank))),
    resends,
  }
}

fn report_failed_save(failure: SaveFailed) -> u8 {
  io.report(4, "storyfold: saving failed: {failure.cause}")
}

pub fn main() -> u8 {
  options = cli.read<Options>("storyfold") catch e { return cli.report(e) }
  setup = load_setup(options) catch e { return io.report(2, "storyfold: {e}") }
  start = start_of(setup, options.resend)
  (history, journal) = state_folder.restore(options.state?.path(), start) catch e {
    if e is SaveFailed(failure) { return report_failed_save(failure) }
    return io.report(2, "storyfold: --state can't be used: {e}")
  }

  skipped = worker.run(setup, history, journal) catch e {
    return match e {
      SaveFailed(failure) => report_failed_save(failure)
      io.Error(cause) => io.report(3, "storyfold: an update was lost: {cause}")
    }
  }

  if skipped == 0 { 0 } else { 1 }
}
