import bytes
import ./changes { Batch, ChangeQueue, Changes }
import ./desk { DeskState }
import ./front_page { Update }
import ./messages { Announcement, Correction, Retraction }
import ./samples { arabic_comparison, article, key, reading_of, twenty_words, wording_of }

with Changes = ChangeQueue(keeps_changes: true)

fn start(rank: Rank = 1) -> Change {
  :started(Start { comparison: arabic_comparison(), ranks: Map.of_pairs([("wam", rank)]) })
}

// The changes go by way of their saved form.
fn replay(changes: [Change]) -> History {
  batch = bytes.try_decode<Batch>(bytes.encode(Batch { changes })) else panic("a batch reads back")
  var history = History(arabic_comparison(), Clock.monotonic())
  for change in batch.changes { history.apply(change) }
  history
}

fn placed(id: Str) -> Change { :placed(article(id), wording_of(id)) }

test "unfinished fetches come back in their order, with the new rank" {
  announced = ["a", "b", "c", "d", "e"].map(id => Change.announced(article(id)))
  later = [placed("a"), :fetch_abandoned(key("b")), :retracted(key("c")), :announced(article("b"))]
  expect replay([start()] + announced + later + [start(7)]).unfinished_fetches()
    == ["d", "e", "b"].map(id => article(id, 7))
}

test "changes that no run could have made are damage" {
  odd = each(placed("a"), :advanced(true, 2), :advanced(true, none), :advanced(false, 1))
  expect replay([start(), placed("a"), odd]) fails e and "{e}" == "what's saved is damaged"
}

// ## Any run, stopped at any point

// Each link is similar to the ones next to it, so they start stories and merge them.
type Link = Int where 1 <= it <= 7

type Step =
  | carried(Link)
  | announced(Link, is_mended: Bool)
  | fetched(has_body: Bool, accepts_kept: Bool)
  | retracted(Link)
  | corrected(Link, Bool)
  | published(is_later: Bool)

type Run { desk: DeskState, now: MonotonicTime, updates: List<Update> = [] }

fn Run.new(take history: History) -> Run {
  now = Clock.monotonic()
  Run { desk: DeskState(history, Map.of_pairs([("wam", 1)]), 10s, now), now }
}

fn Run.take_steps(edit self, steps: [Step]) {
  for step in steps {
    match step {
      :carried(link) => {
        body = twenty_words(4 * link)
        @desk.place(article("{link}"), body, reading_of(body))
      }
      :announced(link, is_mended) => {
        // The url stands in for the body that's fetched from it.
        url = twenty_words(4 * link + Int(is_mended))
        @desk.accept(:article(Announcement { outlet: "wam", id: "{link}", url, headline: "" }), 1)
      }
      :fetched(has_body, accepts_kept) => if @desk.next_fetch() is some(next) {
        if has_body {
          @desk.finish_fetch(next.key, reading_of(next.url))
        } else {
          @fail_fetch(next.key, accepts_kept)
        }
      }
      :retracted(link) => @desk.accept(:retraction(Retraction { outlet: "wam", id: "{link}" }), 1)
      :corrected(link, version) => @desk.accept(
        :correction(Correction { outlet: "wam", id: "{link}", headline: "{version}" }),
        1,
      )
      :published(is_later) => {
        if is_later { @now += 10s }
        if @desk.next_update(@now) is some(update) {
          @updates.push(update)
          Changes.record(:delivered)
        }
      }
    }
  }
}

fn Run.fail_fetch(edit self, failed: ArticleKey, accepts_kept: Bool) {
  while @desk.fall_back(failed) is :read_body(mended, body) {
    if accepts_kept { return @desk.finish_fetch_as(mended, reading_of(body)) }
  }
}

test "a desk that's restarted publishes what one that never stopped does" (
  before: List<Step>,
  after: List<Step>,
) {
  var unstopped = Run(replay([start()]))
  unstopped.take_steps([:carried(1), :carried(5), :carried(3), :published(false)] + before)
  changes = Changes.take_batch()?.changes else []
  var restarted = Run(replay([start()] + changes + [start()]))

  // The pace starts afresh, so both first get the time to send all that's waiting.
  rest = List.filled(16, Step.published(true))
  ending = rest + after + List.filled(7, Step.fetched(true, true)) + rest
  unstopped.updates = []
  unstopped.take_steps(ending)
  restarted.take_steps(ending)
  expect restarted.updates == unstopped.updates
}
