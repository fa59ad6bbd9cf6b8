// Reads notices, fetches articles and publishes updates, all at once. The tasks share one Desk,
// whose methods can't wait, so an article is compared and placed in a single step.
import cores
import error
import io
import tasks
import ./changes { ChangeQueue, Changes }
import ./comparison { Comparison }
import ./desk { Desk, DeskState, desk_changed }
import ./front_page { Update }
import ./history { History }
import ./journal { Journal }
import ./messages
import ./outlets { Outlet }
import ./pauses { PauseEnds, Pauses }
import ./reading { Reading }
import ./state_folder
import ./stock_bodies { StockBodies }
import ./stories { Article, ArticleKey }

pub data Setup {
  feeds: List<Path>,  // If there are none, standard input is read.
  outlets: Map<Text, Outlet>,
  stock_bodies: StockBodies,
  comparison: Comparison,
  pace: Duration,
}

// Returns once the feeds have ended and every update has left, with the number of things that had
// to be skipped. Fails if an update can't be written, or a change can't be saved.
pub fn run(setup: Setup, take history: History, take journal: Journal?) -> Int {
  proved require history.ledger.page.stories.clusters.threshold == setup.comparison.similarity

  // The desk gets what earlier runs left, and the operator's own settings.
  claim before DeskState.new(restored, limits, pace, _) {
    identical(restored, old history)
      and restored.ledger.page.stories.clusters.threshold == setup.comparison.similarity
      and pace == setup.pace
      and every name: Text { limits.get(name) == setup.outlets.get(name)?.max_fetches }
  }

  // Two publishers could write their updates out of order, and leave an older one on the page.
  claim publish_updates.calls.size <= 1

  // The worker could otherwise stop with a retraction still to come from another feed.
  claim before Desk.end_input() { read_feeds returned _ }

  // A resend and the story in doubt go out before anything new can take effect.
  claim before read_feeds(_) { wait_to_catch_up returned true }
  claim before fetch_articles(_) { wait_to_catch_up returned true }

  limits = Map.of_pairs(setup.outlets.map((name, outlet) => (copy name, outlet.max_fetches)))
  pause_ends = PauseEnds.restored(history.pause_ends, Clock.now(), Clock.monotonic())
  with Changes = ChangeQueue(keeps_changes: journal is not none),
      Desk = DeskState(history, limits, setup.pace, Clock.monotonic()),
      Pauses = take pause_ends {
    _ = tasks.all(
      () => if edit journal is some(open) { state_folder.save_changes(edit open) },
      () => {
        publish_updates()
        Changes.end()
      },
      () => if wait_to_catch_up() { fetch_articles(setup) },
      () => if wait_to_catch_up() {
        read_feeds(setup)
        Desk.end_input()
      },
    )
    Desk.skip_count()
  }
}

// Returns false if the task is canceled first.
fn wait_to_catch_up() -> Bool {
  claim if result { Desk.is_catching_up returned false }

  while Desk.is_catching_up() {
    if tasks.is_canceled() { return false }
    _ = desk_changed.wait()
  }

  true
}

fn read_feeds(setup: Setup) {
  tasks.each_index(max(setup.feeds.size, 1), i => {
    read_feed(io.reader_or_stdin(setup.feeds.get(i)), setup) catch e { skip("feed {e}") }
  })
}

// This never waits for a fetch, or a retraction could be stuck behind a backlog of articles.
fn read_feed(take feed: io.Reader, setup: Setup) {
  name = feed.name
  var line_number = 0
  feed.each_line(line => {
    line_number += 1
    accept_line(line, setup) catch e { skip("line {line_number} of {name}: {e}") }
  })
}

fn accept_line(line: [u8], setup: Setup) {
  // The desk gets the line's own notice, with its outlet's rank, unless the line is refused.
  claim before Desk.accept(notice, rank) {
    messages.parse_notice(line) returned notice
      and setup.outlets.get(notice.key().outlet)?.rank == rank
      and not (notice is :article(about) and about.body is not none)
  }

  claim before place_article(article, body, _) {
    last messages.parse_notice(line) returned :article(about)
      and (article.key.outlet, article.key.id) == (about.outlet, about.id)
      and (article.url, article.headline) == (about.url, about.headline)
      and setup.outlets.get(about.outlet)?.rank == article.rank
      and about.body == body
  }

  claim if succeeds and not line.trim().is_empty() { Desk.accept called or place_article called }

  if line.trim().is_empty() { return }
  notice = messages.parse_notice(line)
  key = notice.key()
  outlet = setup.outlets.get(key.outlet) else fail error.other("{key.outlet} isn't a listed outlet")
  if notice is :article(about) and about.body is some(body) {
    article = Article { key, url: about.url, headline: about.headline, rank: outlet.rank }
    place_article(article, body, setup) catch e { skip_article(key, "{e}") }
  } else {
    Desk.accept(notice, outlet.rank)
  }
}

// This is for an article that came with its body. Its feed waits until it's in a story, or is kept.
fn place_article(article: Article, body: Str, setup: Setup) {
  claim before Desk.place(placed, carried, reading) {
    placed == article
      and carried == body
      and last Outlet.carried_body(_, article.url, body) returned text
      and last compute_reading(article, text, _) returned some(computed)
      and reading == computed
  }

  // It's only left out if it's a repeat, which the desk may keep, it's retracted, its url or its
  // body is refused, or the task is canceled.
  claim if succeeds {
    Desk.offer_body(article, body) returned false or compute_reading called
  }

  claim after compute_reading(_, _, _) returned some(_) { Desk.place called }
  claim never uses network

  if not Desk.offer_body(article, body) { return }
  text = setup.outlets[article.key.outlet].carried_body(article.url, body)
  if compute_reading(article, text, setup) is some(reading) { Desk.place(article, body, reading) }
}

fn fetch_articles(setup: Setup) {
  tasks.workers(
    max_tasks: tasks.unlimited,
    next: wait_for_fetch,
    work: article => fetch_article(article, setup),
  )
}

fn fetch_article(article: Article, setup: Setup) {
  // However the fetch ends, the desk is told once, and gets the reading that was fetched.
  claim Desk.finish_fetch.calls.size + use_kept_notices.calls.size == 1
  claim before Desk.finish_fetch(key, reading) {
    key == article.key and fetch_reading(article, _) returned some(reading)
  }

  claim before use_kept_notices(key, _) {
    key == article.key and (fetch_reading(article, _) returned none or skip called)
  }

  // The desk has to be told even after a panic, or the outlet would lose a slot for good.
  reading = tasks.isolated(() => fetch_reading(article, setup)) catch e {
    skip_article(article.key, "{e}")
    none
  }

  if reading is some(fetched) {
    Desk.finish_fetch(article.key, fetched)
  } else {
    use_kept_notices(article.key, setup)
  }
}

// Ends a fetch that got no body. Its kept bodies are tried in turn, until one is accepted or the
// desk frees the slot.
fn use_kept_notices(key: ArticleKey, setup: Setup) {
  // The slot is freed once.
  claim last Desk.fall_back returned fallback
    and Desk.finish_fetch_as.calls.size == Int(fallback is :read_body(_, _))

  // The desk gets each kept body's own article and reading, and one is only passed over if it
  // couldn't be read.
  claim before Desk.finish_fetch_as(article, reading) {
    last Desk.fall_back returned :read_body(mended, body)
      and last read_kept_body(mended, body, _) returned some(computed)
      and (article, reading) == (mended, computed)
  }

  claim before Desk.fall_back(failed) {
    failed == key
      and (Desk.fall_back never called
        or (last Desk.fall_back returned :read_body(mended, body)
          and last read_kept_body(mended, body, _) returned none))
  }

  while Desk.fall_back(key) is :read_body(article, body) {
    if read_kept_body(article, body, setup) is some(reading) {
      return Desk.finish_fetch_as(article, reading)
    }
  }
}

// Reads a body as if its notice had just come. Returns none if it's refused, or the task is
// canceled.
fn read_kept_body(article: Article, body: Str, setup: Setup) -> Reading? {
  claim if result is not none {
    last Outlet.carried_body(_, article.url, body) returned text
      and last compute_reading(article, text, _) returned computed
      and result == computed
  }

  claim compute_reading called or skip called
  claim never uses network

  outlet = setup.outlets[article.key.outlet]
  compute_reading(article, outlet.carried_body(article.url, body), setup) catch e {
    skip_article(article.key, "{e}")
    none
  }
}

fn wait_for_fetch() -> tasks.Next<Article> {
  // Whatever the desk hands out is passed on to be fetched.
  claim every Desk.next_fetch() returned next {
    if next is some(article) { result is :ok(passed) and passed == article }
  }

  claim if result is :ok(article) { last Desk.next_fetch returned some(next) and next == article }

  while not tasks.is_canceled() {
    if Desk.next_fetch() is some(article) { return :ok(article) }
    if Desk.is_all_fetched() { break }
    _ = desk_changed.wait()
  }

  :done
}

// Returns none if the task is canceled, or the article is retracted before its first try.
fn fetch_reading(article: Article, setup: Setup) -> Reading? {
  claim before Outlet.fetch_body(_, url) { url == article.url }
  claim Outlet.fetch_body.calls.size <= 1
  claim if succeeds {
    compute_reading called
      or pauses.wait_out returned false
      or Desk.is_retracted(article.key) returned true
  }

  claim before compute_reading(fetched, body, settings) {
    Outlet.fetch_body returned body and fetched == article and identical(settings, setup)
  }

  if not pauses.wait_out(article.key.outlet) or Desk.is_retracted(article.key) { return none }
  body = setup.outlets[article.key.outlet].fetch_body(article.url)
  compute_reading(article, body, setup)
}

// Returns none if the task is canceled. The text is worked on by another thread, so that a long
// body doesn't delay a retraction.
fn compute_reading(article: Article, body: Str, setup: Setup) -> Reading? {
  claim before Reading.new(headline, text, stock, comparison) {
    text == body
      and headline == article.headline
      and identical(stock, setup.stock_bodies)
      and identical(comparison, setup.comparison)
  }

  cores.compute(() => Reading(article.headline, body, setup.stock_bodies, setup.comparison))
}

fn publish_updates() {
  // Each update that the desk makes is passed on once, before the next is made.
  claim before publish(update) {
    last Desk.next_update returned some(made)
      and update == made
      and publish.calls.size == updates_made() - 1
  }

  claim publish.calls.size == updates_made()
  claim never uses Stdout except [publish]
  claim before Desk.next_update(now) { last Clock.monotonic returned time and time == now }

  while not tasks.is_canceled() {
    if Desk.next_update(Clock.monotonic()) is some(update) {
      publish(update)
    } else if Desk.is_all_published() {
      return
    } else if Desk.waiting_until() is some(turn) {
      _ = desk_changed.wait(turn - Clock.monotonic())
    } else {
      _ = desk_changed.wait()
    }
  }
}

spec fn updates_made() -> Int {
  Desk.next_update.calls.count(call => call.result is some(some(_)))
}

fn publish(update: Update) {
  // The update's line is written once, unless the desk holds it back or the task is canceled.
  claim before io.write_stdout(line) {
    line == "{messages.encode_update(update)}\n".bytes
      and last Desk.release_update(update, _) returned true
  }

  claim io.write_stdout.calls.size <= 1
  claim io.write_stdout called
    or Desk.release_update(update, _) returned false
    or changes.wait_until_saved returned false

  // It's saved first, and it stays in doubt unless the write succeeds.
  claim before Desk.release_update(_, now) {
    (changes.wait_until_saved returned true or Desk.is_catching_up returned true)
      and last Clock.monotonic returned time
      and time == now
  }

  claim before Changes.record(_) {
    io.write_stdout returned _ or Desk.release_update returned false
  }

  // A long resend needn't wait for the disk at each line. Its cause is saved already, and a restart
  // would send any line that isn't known to have been written.
  if not Desk.is_catching_up() and not changes.wait_until_saved() { return }

  if Desk.release_update(update, Clock.monotonic()) {
    io.write_stdout("{messages.encode_update(update)}\n") catch e {
      _ = changes.wait_until_saved()  // The failure is about to stop the saving too.
      fail e
    }
  }

  Changes.record(:delivered)
}

fn skip_article(key: ArticleKey, why: LogLine) { skip("article {key.id} of {key.outlet}: {why}") }

// A task is only canceled when the whole run has failed, and that's reported by itself.
fn skip(what: LogLine) {
  if tasks.is_canceled() { return }
  Log.line("storyfold: skipped {what}")
  Desk.count_skip()
}
