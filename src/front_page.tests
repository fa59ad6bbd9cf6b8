import ./samples {
  article, first_words, key, metro, metro_respelled, rain, twenty_words, wording_of,
}

// A page whose pace is 10 s, with its own clock.
type Trial { page: FrontPage, now: MonotonicTime }

fn Trial.new() -> Trial {
  now = Clock.monotonic()
  Trial { page: FrontPage(50, 10s, now), now }
}

fn Trial.add(edit self, id: Str, body: Str, rank: stories.Rank = 1) {
  @page.add(article(id, rank), wording_of(body))
}

// Lets the time pass, and describes all the updates that are then due.
fn Trial.after(edit self, time: Duration) -> Text {
  @now += time
  var sent = List<Text>()
  while @page.next_update(@now) is some(update) {
    change = if update.card is some(card) {
      "{card.headline} x{card.article_count}"
    } else {
      "removed"
    }

    sent.push("{update.story}: {change}{if update.is_urgent { "!" } else { "" }}")
  }

  sent.join(", ")
}

test "updates leave one at a time, and a burst of copies makes only one" {
  var trial = Trial()
  trial.add("a", metro, rank: 2)
  expect trial.after(0s) == "1: عُنوان a x1"

  trial.add("b", metro, rank: 3)
  trial.add("rain", rain)
  trial.add("c", metro_respelled, rank: 1)
  expect trial.after(9999ms) == ""
  expect trial.after(1ms) == "1: عُنوان c x3"

  trial.add("d", metro)
  expect trial.after(1h) == "2: عُنوان rain x1"  // A quiet hour doesn't earn extra turns.
  expect trial.after(10s) == "1: عُنوان c x4"
  expect trial.page.waiting_until() is none
}

test "retracting a lead jumps the queue, and uses no turn" {
  var trial = Trial()
  trial.add("a", metro, rank: 1)
  trial.add("b", metro, rank: 2)
  expect trial.after(0s) == "1: عُنوان a x2"

  trial.add("rain", rain)
  trial.page.retract(key("a"))
  expect trial.after(1s) == "1: عُنوان b x1!"
  trial.page.retract(key("b"))
  expect trial.after(1s) == "1: removed!"
  expect trial.after(8s) == "2: عُنوان rain x1"
  expect trial.after(10s) == ""
}

test "retracting any other article waits its turn" {
  var trial = Trial()
  trial.add("a", metro)
  trial.add("b", metro)
  expect trial.after(0s) == "1: عُنوان a x2"
  trial.page.retract(key("b"))
  expect trial.after(1s) == ""
  expect trial.after(9s) == "1: عُنوان a x1"
}

test "a story that's retracted before its turn is never mentioned" {
  var trial = Trial()
  trial.add("a", metro)
  trial.page.retract(key("a"))
  expect trial.after(1h) == ""
}

test "correcting a lead's headline jumps the queue, unless nothing changes" {
  var trial = Trial()
  trial.add("a", metro)
  trial.add("rain", rain)
  expect trial.after(0s) == "1: عُنوان a x1"
  trial.page.correct(key("a"), "عنوان a")
  expect trial.after(1s) == "1: عنوان a x1!"
  trial.page.correct(key("a"), "عنوان a")
  trial.page.correct(key("rain"), "أمطار")
  expect trial.after(1s) == ""
  expect trial.after(8s) == "2: أمطار x1"
}

test "a retraction isn't overtaken by the corrections that come after it" {
  var trial = Trial()
  trial.add("a", metro)
  trial.add("rain", rain)
  expect trial.after(0s) == "1: عُنوان a x1" and trial.after(10s) == "2: عُنوان rain x1"

  // The reader is slow, and only takes one update in the time that each correction takes to come.
  trial.page.retract(key("a"))
  var sent = List<StoryId?>()
  for version in 0..4 {
    trial.page.correct(key("rain"), "{version}")
    sent.push(trial.page.next_update(trial.now)?.story)
  }

  expect sent == [1, 2, 2, 2]
}

test "an absorbed story is removed in its turn, or at once if its lead is retracted" {
  var trial = Trial()
  trial.add("short", first_words(metro, 10))
  trial.add("full", metro)
  expect trial.after(0s) == "1: عُنوان short x1" and trial.after(10s) == "2: عُنوان full x1"

  trial.add("middle", first_words(metro, 15))
  if each(true, false) {
    expect trial.after(10s) == "2: removed" and trial.after(10s) == "1: عُنوان full x3"
  } else {
    trial.page.retract(key("full"))
    expect trial.after(0s) == "2: removed!" and trial.after(10s) == "1: عُنوان middle x2"
  }
}

// The stories start at these words. All were published, and all but the last are retracted.
// Another story has just used a turn.
fn Trial.with_one_live(starts: [Int]) -> Trial {
  var trial = Trial()
  for start in starts {
    trial.add("{start}", twenty_words(start))
    _ = trial.after(10s)
  }

  for start in starts[..starts.size - 1] { trial.page.retract(key("{start}")) }
  _ = trial.after(10s)
  trial.add("metro", metro)
  _ = trial.after(0s)
  trial
}

test "a story that's off the page follows the removal of one that it absorbed, and uses no turn" {
  var trial = Trial.with_one_live([1, 9])
  trial.add("link", twenty_words(5))
  trial.add("rain", rain)
  expect trial.after(9s) == ""
  expect trial.after(1s) == "2: removed, 1: عُنوان 9 x2!"
  expect trial.after(10s) == "4: عُنوان rain x1"
  expect trial.page.is_up_to_date()
}

test "a merged story's removal hurries nothing if no article is left to lead" {
  var trial = Trial.with_one_live([1, 9])
  trial.add("link", twenty_words(5))
  for id in ["9", "link"] { trial.page.retract(key(id)) }
  expect trial.page.next_update(trial.now) == Update { story: 2, card: none, is_urgent: true }
  trial.add("late", twenty_words(5))
  expect trial.after(0s) == "" and trial.after(10s) == "1: عُنوان late x1"
}

test "the story that follows a removal is the oldest, even after a second merge" {
  var trial = Trial.with_one_live([1, 9, 17])
  trial.add("first link", twenty_words(13))
  trial.page.correct(key("17"), "تصحيح")
  is_reader_slow = each(true, false)
  if not is_reader_slow { trial.add("second link", twenty_words(5)) }
  expect trial.page.next_update(trial.now) == Update { story: 3, card: none, is_urgent: true }
  if is_reader_slow { trial.add("second link", twenty_words(5)) }
  expect trial.after(0s) == "1: تصحيح x3!" and trial.after(10s) == ""
}

// ## Restarts

test "a restart sends the story in doubt, then the urgent ones, and then the rest in their order" {
  var trial = Trial()
  for start in [0, 100, 200, 300] { trial.add("{start}", twenty_words(start)) }
  expect trial.after(0s) == "1: عُنوان 0 x1" and trial.after(10s) == "2: عُنوان 100 x1"
  trial.page.correct(key("0"), "تصحيح")

  trial.page.restart(unconfirmed: 2)
  if each(true, false) { trial.page.restart(unconfirmed: none) }
  trial.page.start_pace(1m, trial.now)
  expect trial.after(0s) == "2: عُنوان 100 x1!, 1: تصحيح x1!, 3: عُنوان 200 x1"
  expect trial.after(59s) == "" and trial.after(1s) == "4: عُنوان 300 x1"
}

test "the story in doubt is sent as it stands, even if that removes it again" {
  var trial = Trial()
  trial.add("a", metro)
  _ = trial.after(0s)
  trial.page.retract(key("a"))
  if each(true, false) { expect trial.after(0s) == "1: removed!" }

  trial.page.restart(unconfirmed: 1)
  expect not trial.page.is_up_to_date()
  expect trial.after(0s) == "1: removed!" and trial.page.is_up_to_date()
}

// Three stories, each with an article from wam that leads, and all but the second with one from
// gulf.
fn Trial.with_three_stories() -> Trial {
  var trial = Trial()
  for start in [0, 100, 200] {
    trial.add("w{start}", twenty_words(start))
    rival = Article { ..article("g{start}", 2), key: ArticleKey { outlet: "gulf", id: "{start}" } }
    if start != 100 { trial.page.add(rival, wording_of(twenty_words(start))) }
    _ = trial.after(10s)
  }

  trial
}

test "new ranks queue just the stories whose lead changes, in number order" {
  var trial = Trial.with_three_stories()

  // This leaves the third story in the queue, with nothing new.
  trial.add("brief", twenty_words(200))
  trial.page.retract(key("brief"))
  trial.add("rain", rain)

  trial.page.restart(unconfirmed: none)
  trial.page.rerank(Map.of_pairs([("wam", 3), ("gulf", 2)]))
  expect List.filled_by(4, _ => trial.after(10s))
    == ["4: عُنوان rain x1", "1: عُنوان g0 x2", "3: عُنوان g200 x2", ""]
}

test "a resend has every story with a lead once, in place of all that was waiting" {
  var trial = Trial.with_three_stories()
  trial.add("rain", rain)
  trial.page.correct(key("w200"), "تصحيح")
  trial.page.retract(key("w100"))
  trial.page.restart(unconfirmed: each(2, 3))
  trial.page.resend()
  expect trial.after(0s) == "1: عُنوان w0 x2!, 3: تصحيح x2!, 4: عُنوان rain x1!"
  expect trial.after(1h) == ""
}

// ## Any sequence of events

// `middle` is similar to both `short` and `full`, which aren't similar to each other.
table Source | rank: stories.Rank | body: Str {
  short      | 1                  | "a b c d e"
  middle     | 2                  | "a b c d e f g"
  full       | 2                  | "a b c d e f g h i j"
  full_again | 1                  | "a b c d e f g h i j"
  other      | 3                  | "x y z"
}

type Event = fetched(Source) | retracted(Source) | corrected(Source, Bool) | seconds(u8)

test "a reader never sees a retracted lead, and ends up with every story" (events: List<Event>) {
  var trial = Trial(), seen = Map<StoryId, Card>(), last_paced: MonotonicTime? = none
  var fetched = Set<Source>(), retracted = Set<Text>(), corrected = Map<Text, Text>()
  for event in events + List.filled(5, Event.seconds(10)) {
    match event {
      :fetched(source) => if fetched.add(source) {
        trial.add(source.name, source.body, source.rank)
      }
      :retracted(source) => {
        retracted.add(source.name)
        trial.page.retract(key(source.name))
      }
      :corrected(source, version) => {
        corrected[source.name] = "{version}"
        trial.page.correct(key(source.name), "{version}")
      }
      :seconds(count) => trial.now += 1s * count
    }

    while trial.page.next_update(trial.now) is some(update) {
      if update.card is some(card) {
        seen[update.story] = card
      } else {
        expect seen.swap_remove(update.story) is not none
      }

      if update.is_urgent { continue }
      if last_paced is some(last) { expect trial.now - last >= 10s }
      last_paced = trial.now
    }

    for _, card in seen {
      expect not retracted.has(card.lead.id)
      expect card.headline == (corrected.get(card.lead.id) else "عُنوان {card.lead.id}")
    }
  }

  for story in 1..=Source.all.size { expect seen.get(story) == trial.page.stories.card(story) }
  expect seen.values().sum(card => card.article_count)
    == fetched.count(source => not retracted.has(source.name))
}

// ## Any sequence of merges

// Each link is similar to the ones next to it, so the odd ones start three stories, and the even
// ones merge them.
type Link = Int where 1 <= it <= 5
type Step = linked(Link) | withdrawn(Link) | reworded(Link) | read_one | turn

fn Trial.add_link(edit self, link: Link) { @add("{link}", twenty_words(4 * link)) }

// The links that aren't retracted, and whose stories have a card on the page under any number.
fn Trial.links_on_page(self) -> Set<Int> {
  Set.of([1, 2, 3, 4, 5].filter(link => {
    story = @page.stories.story_of(key("{link}"))
    not @page.stories.retracted.has(key("{link}"))
      and @page.shown.any((_, card) => @page.stories.story_of(card.lead) == story)
  }))
}

test "no paced update leaves while a published, live story is off the page" (steps: List<Step>) {
  var trial = Trial(), published = Set<Int>()
  for link in each([1, 3, 5], [3, 1, 5], [1, 5, 3]) {
    trial.add_link(link)
    _ = trial.after(10s)
  }

  // The reader is slow, and takes one update at a time.
  for number, step in steps + List.filled(8, Step.turn) {
    published.add_all(trial.links_on_page())
    match step {
      :linked(link) => if trial.page.stories.story_of(key("{link}")) is none {
        trial.add_link(link)
      }
      :withdrawn(link) => trial.page.retract(key("{link}"))
      :reworded(link) => trial.page.correct(key("{link}"), "{number}")
      :read_one | :turn => {
        if step is :turn { trial.now += 10s }
        published.retain(link => not trial.page.stories.retracted.has(key("{link}")))
        was_all_on_page = trial.links_on_page().has_all(published)
        expect trial.page.next_update(trial.now)?.is_urgent == true or was_all_on_page
      }
    }
  }
}
