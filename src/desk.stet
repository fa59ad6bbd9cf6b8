// The state that the worker's tasks share. Its methods can't wait, so each is a single step.
// Each records what it changes in that same step, so that a History can repeat it.
import tasks
import ./changes { Changes }
import ./clusters { StoryId, the_same_runs_have_one_story }
import ./fetch_queue { FetchQueue, Stage }
import ./front_page { Update, is_outdated }
import ./history { History }
import ./kept_notices { Fallback, KeptNotice }
import ./ledger { Ledger }
import ./messages { Notice }
import ./outlets { FetchLimit }
import ./reading { Reading }
import ./stories { Article, ArticleKey, Rank }

pub const desk_changed = tasks.Notify.new()

pub shared port Desk = DeskState {
  accept,
  offer_body,
  place,
  end_input,
  next_fetch,
  finish_fetch,
  finish_fetch_as,
  fall_back,
  next_update,
  release_update,
  waiting_until,
  is_catching_up,
  is_retracted,
  is_all_fetched,
  is_all_published,
  count_skip,
  skip_count,
}

pub type DeskState {
  ledger: Ledger,
  fetches: FetchQueue,
  released: Set<StoryId>,  // The stories that the reader may have a card for.
  has_caught_up: Bool,
  has_input_ended: Bool = false,
  skipped: Int = 0,
}
  // An article is in a story just if it has been fetched, or came with its body.
  claim every member in @ledger.page.stories.members {
    @fetches.stages.get(member.article.key) is some(:fetched)
  }
  claim every key, stage in @fetches.stages {
    if stage is :fetched { @ledger.page.stories.has_article(key) }
  }
  // A retraction is final, a fetched article is never changed or dropped, and no story is split.
  claim every method {
    every key in old @ledger.page.stories.retracted { @ledger.page.stories.retracted.has(key) }
  }
  claim every method {
    @ledger.page.stories.has_grown_from(old @ledger.page.stories)
  }
  claim every method {
    @ledger.page.stories.clusters.has_kept_numbers_of(old @ledger.page.stories.clusters)
  }
  claim every method { @ledger.originals.has_kept(old @ledger.originals) }
  // No story is joined, started or merged, except by an article that isn't retracted.
  claim every method {
    @ledger.page.stories.has_only_gained_live_articles(old @ledger.page.stories)
  }
  // A published, live story stays on the page through any merge, or is about to return to it.
  claim every method { @ledger.page.has_kept_live_news_of(old @ledger.page) }
  // The operator's settings last for the whole run.
  claim every method {
    @ledger.page.pace == old @ledger.page.pace
      and @ledger.page.stories.clusters.threshold == old @ledger.page.stories.clusters.threshold
      and @fetches.has_limits_of(old @fetches)
  }
  // Each part has its own methods, and any other leaves it alone.
  claim every method except [accept] {
    @ledger.page.stories.has_notices_of(old @ledger.page.stories)
  }
  claim every method except [place, finish_fetch, finish_fetch_as] {
    @ledger.page.stories.has_articles_of(old @ledger.page.stories)
  }
  claim every method except [accept, place, next_fetch, finish_fetch, finish_fetch_as, fall_back] {
    identical(@fetches, old @fetches)
  }
  claim every method except [
    accept,
    keep,
    offer_body,
    place,
    finish_fetch,
    finish_fetch_as,
    fall_back,
  ] { identical(@ledger.kept, old @ledger.kept) }
  claim every method except [next_update, release_update] {
    @ledger.page.has_sent_nothing_since(old @ledger.page)
  }
  claim every method except [release_update] { identical(@released, old @released) }
  claim every method except [next_update] {
    @ledger.page.has_kept_places_of(old @ledger.page)
      and @ledger.page.has_no_new_returns_since(old @ledger.page)
  }
  claim every method except [next_update] { @has_caught_up == old @has_caught_up }
  claim every method except [end_input] { @has_input_ended == old @has_input_ended }

// Carries on from what earlier runs left, if there were any.
pub fn DeskState.new(
  take history: History,
  limits: Map<Text, FetchLimit>,
  pace: Duration,
  now: MonotonicTime,
) -> DeskState {
  spec left = (old history).ledger
  spec unfinished = (old history).unfinished_fetches()
  claim identical(result.ledger.page.stories, left.page.stories)
    and identical(result.ledger.page.shown, left.page.shown)
  claim identical(result.ledger.originals, left.originals)
    and identical(result.ledger.kept, left.kept)
  claim result.ledger.page.pace == pace and not result.has_input_ended
  claim every story: StoryId {
    result.released.has(story)
      == (result.ledger.page.shown.has(story) or result.ledger.page.in_doubt == story)
  }

  claim if result.has_caught_up {
    every story: StoryId { not result.ledger.page.is_urgent(story) }
  }

  claim every key: ArticleKey {
    result.fetches.stages.has(key)
      == (result.ledger.page.stories.has_article(key)
        or any article in unfinished { article.key == key })
  }

  claim every outlet: Text {
    result.fetches.lanes.get(outlet)?.limit == limits.get(outlet)
  }

  var fetches = FetchQueue(limits)
  for member in history.ledger.page.stories.members { fetches.add_fetched(member.article.key) }
  for article in history.unfinished_fetches() { fetches.add(article) }

  var ledger = history.into_ledger()
  ledger.page.start_pace(pace, now)
  var released = Set.of(ledger.page.shown.keys())
  if ledger.page.in_doubt is some(story) { released.add(story) }
  has_caught_up = not ledger.page.has_urgent()
  DeskState { ledger, fetches, released, has_caught_up }
}

// `rank` is that of the notice's outlet.
pub fn DeskState.accept(edit self, notice: Notice, rank: Rank) {
  // A retraction takes effect at once, whatever stage its article is at, and on no other article.
  claim every key: ArticleKey {
    @ledger.page.stories.retracted.has(key)
      == ((old @ledger.page.stories.retracted).has(key)
        or (notice is :retraction(about) and (about.outlet, about.id) == (key.outlet, key.id)))
  }

  // So does a correction, with exactly its headline.
  claim every key: ArticleKey {
    if notice is :correction(about) and (about.outlet, about.id) == (key.outlet, key.id) {
      @ledger.page.stories.corrected.get(key) == about.headline
    } else {
      @ledger.page.stories.corrected.get(key) == (old @ledger.page.stories.corrected).get(key)
    }
  }

  // A new article waits to be fetched, with exactly what was announced.
  claim every key: ArticleKey {
    if notice is :article(about)
        and (about.outlet, about.id) == (key.outlet, key.id)
        and not (old @fetches.stages).has(key) {
      @fetches.stages.get(key)
        == Stage.waiting(Article { key, url: about.url, headline: about.headline, rank })
    } else {
      @fetches.stages.get(key) == (old @fetches.stages).get(key)
    }
  }

  // One that's announced again is kept, and only its own retraction takes away what's kept.
  claim match notice {
    :article(about) => @has_kept_if_needed(old self, notice.key(), about.url, about.headline, none)
    :retraction(_) => @ledger.kept.has_only_changed(old @ledger.kept, notice.key())
    :correction(_) => identical(@ledger.kept, old @ledger.kept)
  }

  // A retraction or a correction is recorded just as it came.
  claim if notice is :retraction(_) {
    last Changes.record(change) returned _ and change is :retracted(key) and key == notice.key()
  }

  claim if notice is :correction(about) {
    last Changes.record(change) returned _
      and change is :corrected(key, headline)
      and (key, headline) == (notice.key(), about.headline)
  }

  key = notice.key()
  match notice {
    :article(announced) => {
      article = Article { key, url: announced.url, headline: announced.headline, rank }
      if @is_wanted(key) { Changes.record(:announced(article)) }
      @keep(article, body: none)
      @fetches.add(article)
    }
    :retraction(_) => {
      Changes.record(:retracted(key))
      @ledger.retract(key)
    }
    :correction(correction) => {
      Changes.record(:corrected(key, correction.headline))
      @ledger.page.correct(key, correction.headline)
    }
  }

  desk_changed.wake_all()
}

// Whether the article is neither a repeat nor retracted.
fn DeskState.is_wanted(self, key: ArticleKey) -> Bool {
  claim result == not (@fetches.stages.has(key) or @ledger.page.stories.retracted.has(key))

  not @fetches.stages.has(key) and not @is_retracted(key)
}

// Keeps the article's notice if it's already waiting or being fetched, and the notice has a body or
// another url to offer.
fn DeskState.keep(edit self, article: Article, body: Str?) {
  claim @has_kept_if_needed(old self, article.key, article.url, article.headline, body)
  claim @has_only_changed_kept(old self)

  some(:waiting(first) | :open(first)) = @fetches.stages.get(article.key) else return
  if @is_retracted(article.key) or (body is none and article.url == first.url) { return }
  notice = KeptNotice { url: article.url, headline: article.headline, body }
  if @ledger.kept.add(article.key, notice) { Changes.record(:kept(article.key, notice)) }
}

spec fn DeskState.has_only_changed_kept(self, before: DeskState) -> Bool {
  identical(self, DeskState { ..before, ledger: Ledger { ..before.ledger, kept: @ledger.kept } })
}

spec fn DeskState.has_kept_if_needed(
  self,
  before: DeskState,
  key: ArticleKey,
  url: Text,
  headline: Text,
  body: Str?,
) -> Bool {
  if before.fetches.stages.get(key) is some(:waiting(first) | :open(first))
      and not before.ledger.page.stories.retracted.has(key)
      and (body is not none or url != first.url) {
    @ledger.kept.has_gained(before.ledger.kept, key, KeptNotice { url, headline, body })
  } else {
    identical(@ledger.kept, before.ledger.kept)
  }
}

// Returns whether an article that came with its body is wanted now. If it's waiting or being
// fetched, the notice is kept in this same step, before that fetch can fail.
pub fn DeskState.offer_body(edit self, article: Article, body: Str) -> Bool {
  claim result == (old self).is_wanted(article.key)
  claim @has_kept_if_needed(old self, article.key, article.url, article.headline, body)
  claim @has_only_changed_kept(old self)

  if @is_wanted(article.key) { return true }
  @keep(article, body)
  false
}

// Takes an article that came with its body. Another feed may have announced or retracted it while
// its reading was worked out.
pub fn DeskState.place(edit self, article: Article, body: Str, reading: Reading) {
  // It joins a story at once, as it was announced, and no fetch is affected.
  claim if (old self).is_wanted(article.key) {
    @ledger.page.stories.has_gained(
      old @ledger.page.stories,
      article,
      (old @ledger.originals).wording_for(reading, old @ledger.page.stories),
    )
      and @fetches.has_only_changed(old @fetches, article.key, :fetched)
      and identical(@fetches.lanes, old @fetches.lanes)
  } else {
    @has_only_changed_kept(old self)
  }

  claim @has_kept_if_needed(old self, article.key, article.url, article.headline, body)

  // A copy joins its original, whatever is listed now.
  claim if (old self).is_wanted(article.key) {
    @ledger.originals.has_kept_together(old @ledger.originals, reading, @ledger.page.stories)
  }

  if not @offer_body(article, body) { return }
  @fetches.add_fetched(article.key)
  join_story(edit @ledger, article, reading)
  desk_changed.wake_all()
}

// What's recorded is the wording that was used, so a restart doesn't have to choose it again.
fn join_story(edit ledger: Ledger, article: Article, reading: Reading) {
  proved require not ledger.page.stories.has_article(article.key)
  claim every key: ArticleKey {
    if key == article.key or (old ledger).page.stories.has_article(key) {
      ledger.page.stories.has_article(key)
    }
  }

  spec original = ledger.originals.find(reading) else ledger.page.stories.members.size
  wording = ledger.originals.wording_for(reading, ledger.page.stories)
  Changes.record(:added(article, wording, reading.fingerprint))
  ledger.add_article(article, wording, reading.fingerprint)

  spec members = ledger.page.stories.members
  proof the_same_runs_have_one_story(
    ledger.page.stories.clusters,
    members[members.size - 1].wording,
    members[original].wording,
  )
}

pub fn DeskState.end_input(edit self) {
  claim @has_input_ended

  @has_input_ended = true
  desk_changed.wake_all()
}

pub fn DeskState.next_fetch(edit self) -> Article? {
  // What's fetched is an article that was waiting, and isn't retracted.
  claim if result is some(article) {
    (old @fetches.stages).get(article.key) == Stage.waiting(article)
      and @fetches.stages.get(article.key) == Stage.open(article)
      and not @ledger.page.stories.retracted.has(article.key)
  }

  // Any other article is left alone, unless it's dropped from the line because it's retracted.
  claim every key: ArticleKey { result?.key == key or @has_kept_or_dropped(old self, key) }

  // An article only has to wait for its own outlet.
  claim if result is none {
    every _, lane in @fetches.lanes { lane.waiting.is_empty() or lane.open.size == lane.limit }
  }

  while @fetches.start_next() is some(article) {
    if not @ledger.page.stories.retracted.has(article.key) { return article }
    _ = @fetches.finish(article.key, was_fetched: false)
    desk_changed.wake_all()  // That may have been the last article that the publisher waited for.
  }

  none
}

spec fn DeskState.has_kept_or_dropped(self, before: DeskState, key: ArticleKey) -> Bool {
  @fetches.stages.get(key) == before.fetches.stages.get(key)
    or (@ledger.page.stories.retracted.has(key)
      and before.fetches.stages.get(key) is some(:waiting(_))
      and not @fetches.stages.has(key))
}

// Ends a fetch that got its body.
pub fn DeskState.finish_fetch(edit self, key: ArticleKey, reading: Reading) {
  // The article is as it was announced, whatever the task that fetched it does.
  claim (old @fetches.stages).get(key) is some(:open(article))
    and @has_finished(old self, article, reading)

  @finish_fetch_as(@fetches.open_article(key), reading)
}

// Ends a fetch with this url and headline, which for a kept body are those of its own notice. An
// article that has been retracted meanwhile is left out, or its wording could tie live stories
// together.
pub fn DeskState.finish_fetch_as(edit self, article: Article, reading: Reading) {
  claim @has_finished(old self, article, reading)

  @ledger.kept.forget(article.key)
  if @is_retracted(article.key) {
    abandon_fetch(edit @fetches, article.key)
  } else {
    _ = @fetches.finish(article.key, was_fetched: true)
    join_story(edit @ledger, article, reading)
  }

  desk_changed.wake_all()
}

// Whether the fetch is over, and unless the article is retracted, it has joined a story under its
// own wording or its original's.
spec fn DeskState.has_finished(
  self,
  before: DeskState,
  article: Article,
  reading: Reading,
) -> Bool {
  @ledger.kept.has_only_changed(before.ledger.kept, article.key)
    and if @ledger.page.stories.retracted.has(article.key) {
      @fetches.has_only_changed(before.fetches, article.key, none)
        and identical(@ledger.page, before.ledger.page)
    } else {
      @fetches.has_only_changed(before.fetches, article.key, :fetched)
        and @ledger.page.stories.has_gained(
          before.ledger.page.stories,
          article,
          before.ledger.originals.wording_for(reading, before.ledger.page.stories),
        )
        and @ledger.originals.has_kept_together(
          before.ledger.originals, reading, @ledger.page.stories,
        )
    }
}

// Puts the first kept notice in the place of a fetch that failed, or of a kept body that was
// refused. A body holds on to the slot while it's read, and anything else frees it.
pub fn DeskState.fall_back(edit self, key: ArticleKey) -> Fallback {
  claim identical(self, DeskState {
    ..old self,
    ledger: Ledger { ..old @ledger, kept: @ledger.kept },
    fetches: @fetches,
  })

  claim (old @fetches.stages).get(key) is some(:open(failed))
    and @ledger.kept.has_given(old @ledger.kept, failed, result)
  claim match result {
    :read_body(_, _) => identical(@fetches, old @fetches)
    :fetch_url(article) => @fetches.has_only_changed(old @fetches, key, :waiting(article))
    :give_up => @fetches.has_only_changed(old @fetches, key, none)
  }

  fallback = @ledger.kept.take_fallback(@fetches.open_article(key))
  if fallback is :read_body(_, _) { return fallback }

  abandon_fetch(edit @fetches, key)
  if fallback is :fetch_url(article) { @fetches.add(article) }
  desk_changed.wake_all()
  fallback
}

fn abandon_fetch(edit fetches: FetchQueue, key: ArticleKey) {
  Changes.record(:fetch_abandoned(key))
  _ = fetches.finish(key, was_fetched: false)
}

pub fn DeskState.next_update(edit self, now: MonotonicTime) -> Update? {
  // What's published is the story as it stands, and is never led by a retracted article.
  claim if result is some(update) { update.card == @ledger.page.stories.card(update.story) }
  claim if result is some(update) and update.card is some(card) {
    not @ledger.page.stories.retracted.has(card.lead)
  }

  // While the page has a retracted lead or an old headline, or a live story has to return to it,
  // every update mends one, at any time.
  claim if result is some(update) and update.is_urgent {
    (old @ledger.page).is_urgent(update.story)
  } else {
    every story: StoryId { not (old @ledger.page).is_urgent(story) }
  }

  // A merged story's removal makes the story that it's part of urgent, if that's off the page.
  claim every story: StoryId {
    if @ledger.page.has_to_follow(old @ledger.page, result, story) {
      @ledger.page.is_urgent(story)
    } else {
      (old @ledger.page).is_returning(story) or not @ledger.page.is_returning(story)
    }
  }

  // Any other update waits for its turn, and puts off the next one by the pace.
  claim if result is some(update) and not update.is_urgent {
    now >= old @ledger.page.next_turn and @ledger.page.next_turn == now + @ledger.page.pace
  } else {
    @ledger.page.next_turn == old @ledger.page.next_turn
  }

  // Nothing is taken to be on the page unless it has been handed out.
  claim every story: StoryId {
    @ledger.page.shown.get(story)
      == if result is some(update) and update.story == story {
        update.card
      } else {
        (old @ledger.page.shown).get(story)
      }
  }

  // Once its turn has come, there's an update unless the page is right.
  claim if result is none and now >= @ledger.page.next_turn { @ledger.page.is_right() }
  claim if result is none { @ledger.page.is_up_to_date() == @ledger.page.is_right() }

  // Each update moves every story in its queue up, so none is overtaken by one that came later.
  claim @ledger.page.has_moved_up_from(old @ledger.page, result)

  // The run has caught up for good as soon as nothing is urgent.
  claim @has_caught_up == (old @has_caught_up or not (result is some(update) and update.is_urgent))

  claim if result is some(update) {
    last Changes.record(change) returned _
      and change is :advanced(_, story)
      and story == update.story
  }

  had_turn = now >= @ledger.page.next_turn
  queued = @ledger.page.queued_count()
  update = @ledger.page.next_update(now)

  // Even with no update, a story may have lost its place, which changes the order of later ones.
  if update is not none or @ledger.page.queued_count() != queued {
    Changes.record(:advanced(had_turn, update?.story))
  }

  if not @has_caught_up and update?.is_urgent != true {
    @has_caught_up = true
    desk_changed.wake_all()
  }

  update
}

// Time passes while an update is saved. Returns whether it should still be written.
pub fn DeskState.release_update(edit self, update: Update, now: MonotonicTime) -> Bool {
  // A card is only held back if its lead has been retracted, which makes its story urgent. A
  // removal is only held back if the reader has no card to remove.
  claim result
    == if update.card is some(card) {
      not @ledger.page.stories.retracted.has(card.lead)
    } else {
      (old @released).has(update.story)
    }

  claim every story: StoryId {
    @released.has(story)
      == if result and story == update.story {
        update.card is not none
      } else {
        (old @released).has(story)
      }
  }

  // However long the save took, the next paced update waits for a whole pace.
  claim @ledger.page.next_turn
    == if update.is_urgent {
      old @ledger.page.next_turn
    } else {
      max(old @ledger.page.next_turn, now + @ledger.page.pace)
    }

  claim identical(@ledger.page.shown, old @ledger.page.shown)
    and @ledger.page.in_doubt == old @ledger.page.in_doubt

  if not update.is_urgent { @ledger.page.count_pace_from(now) }
  card = update.card else return @released.swap_remove(update.story)
  if @is_retracted(card.lead) { return false }
  @released.add(update.story)
  true
}

pub fn DeskState.waiting_until(self) -> MonotonicTime? {
  claim if result is some(turn) {
    turn == @ledger.page.next_turn
  } else {
    @ledger.page.is_right()
      or @ledger.page.shown.any((_, card) => is_outdated(card, @ledger.page.stories))
  }

  @ledger.page.waiting_until()
}

// Whether the urgent updates that the run began with are still going out.
pub fn DeskState.is_catching_up(self) -> Bool { not @has_caught_up }

pub fn DeskState.is_retracted(self, key: ArticleKey) -> Bool {
  @ledger.page.stories.retracted.has(key)
}

pub fn DeskState.is_all_fetched(self) -> Bool {
  claim result == (@has_input_ended and every _, stage in @fetches.stages { stage is :fetched })

  @has_input_ended and @fetches.is_idle()
}

pub fn DeskState.is_all_published(self) -> Bool {
  claim if @is_all_fetched() and @ledger.page.is_up_to_date() { result }

  // The worker never stops with an article still to fetch, or with anything wrong on the page.
  claim if result {
    @has_input_ended
      and @ledger.page.is_right()
      and every key, _ in @fetches.stages { @ledger.page.stories.has_article(key) }
  }

  @is_all_fetched() and @ledger.page.is_up_to_date()
}

pub fn DeskState.count_skip(edit self) { @skipped += 1 }

pub fn DeskState.skip_count(self) -> Int { @skipped }
