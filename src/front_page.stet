// What the front page shows, and the updates that it's waiting for. The queues hold stories, and an
// update is only made as it leaves, so it can't have gone stale while it waited.
import ./clusters { StoryId }
import ./similarity { Percent }
import ./stories { Article, ArticleKey, Card, Rank, Stories, an_untouched_story_keeps_its_card }
import ./wording { Wording }

// A card of none removes the story from the page.
pub data Update { story: StoryId, card: Card?, is_urgent: Bool }

// The stories whose cards an article leads, or once did.
type LeadIndex = Map<ArticleKey, List<StoryId>>

pub type FrontPage {
  pub readonly stories: Stories,
  pub readonly shown: Map<StoryId, Card> = Map(),
  stories_by_lead: LeadIndex = Map(),
  pub readonly in_doubt: StoryId? = none,  // The last run may not have written this one's update.
  urgent: StoryQueue = StoryQueue {},
  waiting: StoryQueue = StoryQueue {},
  pub readonly pace: Duration,
  pub readonly next_turn: MonotonicTime,
}
  claim every story, card in @shown {
    if is_outdated(card, @stories) { @urgent.members.has(story) }
  }
  claim if @in_doubt is some(story) { @urgent.order.first() == story }
  claim lists_every_lead(@stories_by_lead, @shown)
  // A card's lead stays in the card's story, until that's absorbed.
  claim every story, card in @shown {
    @stories.story_of(card.lead) is some(current)
      and (current == story or @stories.clusters.is_absorbed(story))
  }
  // No update is lost: a story that isn't waiting is shown as it stands, unless its headline has
  // been corrected, and then it's urgent.
  claim every story: StoryId {
    @waiting.members.has(story) or @stories.is_card_but_for_corrections(@shown.get(story), story)
  }
  // A retraction is final, an article is never changed or dropped, and a story is never split.
  claim every method {
    every key in old @stories.retracted { @stories.retracted.has(key) }
  }
  claim every method except [rerank] { @stories.has_grown_from(old @stories) }
  claim every method { @stories.clusters.has_kept_numbers_of(old @stories.clusters) }
  // A merge never loses a published, live story, and only a merged story's removal hurries one.
  claim every method { @has_kept_live_news_of(old self) }
  claim every method except [next_update, restart, resend] { @has_no_new_returns_since(old self) }
  claim every method except [next_update, restart, resend] { @has_kept_places_of(old self) }
  claim every method except [start_pace] { @pace == old @pace }
  claim every method {
    @stories.clusters.threshold == old @stories.clusters.threshold
  }

spec fn lists_every_lead(index: LeadIndex, shown: Map<StoryId, Card>) -> Bool {
  every story, card in shown { index.get(card.lead) is some(led) and led.has(story) }
}

pub fn FrontPage.new(threshold: Percent, pace: Duration, now: MonotonicTime) -> FrontPage {
  claim result.stories.is_blank() and result.shown.is_empty()
  claim result.stories.clusters.threshold == threshold
    and result.pace == pace
    and result.next_turn == now

  FrontPage { stories: Stories(threshold), pace, next_turn: now }
}

// The first turn comes at once.
pub fn FrontPage.start_pace(edit self, pace: Duration, now: MonotonicTime) {
  claim identical(self, FrontPage { ..old self, pace, next_turn: now })

  @pace = pace
  @next_turn = now
}

pub fn FrontPage.count_pace_from(edit self, now: MonotonicTime) {
  claim identical(self, FrontPage { ..old self, next_turn: max(old @next_turn, now + @pace) })

  @next_turn = max(@next_turn, now + @pace)
}

// Begins a new run. `unconfirmed` is the story of the last update, unless that's known to have been
// written.
pub fn FrontPage.restart(edit self, unconfirmed: StoryId?) {
  claim identical(@stories, old @stories) and identical(@shown, old @shown)
  claim @in_doubt == (unconfirmed else old @in_doubt)

  // Waiting updates keep their order, behind the story in doubt.
  claim @urgent.order.items()
    == if unconfirmed is some(first) {
      [first] + (old @urgent).order.items().filter(story => story != first)
    } else {
      (old @urgent).order.items()
    }

  claim @waiting.order.items()
    == (old @waiting).order.items().filter(story => @stories.card(story) != @shown.get(story))

  if unconfirmed is some(story) {
    @in_doubt = story
    @urgent = @urgent.with_first(story)
  }

  // A story with nothing new loses its place, or new ranks could bring it out ahead of its number.
  @waiting = only_changed(@waiting, @shown, @stories)
}

fn only_changed(waiting: StoryQueue, shown: Map<StoryId, Card>, stories: Stories) -> StoryQueue {
  claim result.order.items()
    == waiting.order.items().filter(story => stories.card(story) != shown.get(story))
  claim every story in waiting.members {
    result.members.has(story) or stories.card(story) == shown.get(story)
  }

  var changed = StoryQueue {}
  for at, story in waiting.order {
    invariant changed.order.items()
      == waiting.order.items()[..at].filter(done => stories.card(done) != shown.get(done))

    if stories.card(story) != shown.get(story) { changed.add(story) }
  }

  changed
}

// Stories whose lead changes join the paced queue, in number order.
pub fn FrontPage.rerank(edit self, ranks: Map<Text, Rank>) {
  claim @stories.is_reranked(old @stories, ranks)
  claim @has_sent_nothing_since(old self)

  @stories.rerank(ranks)
  queue_changed(edit @waiting, @shown, @stories)
}

fn queue_changed(edit waiting: StoryQueue, shown: Map<StoryId, Card>, stories: Stories) {
  claim (old waiting).order.items().is_prefix_of(waiting.order.items())
  claim every story in (old waiting).members { waiting.members.has(story) }
  claim every member in stories.members {
    story = stories.clusters.story(member.wording)
    waiting.members.has(story) or stories.is_card_but_for_corrections(shown.get(story), story)
  }

  numbers = stories.numbers()
  for at, story in numbers {
    invariant every done in numbers[..at] {
      waiting.members.has(done) or stories.card(done) == shown.get(done)
    }

    if stories.card(story) != shown.get(story) { waiting.add(story) }
  }
}

// Takes the page to be empty. Every story that has a lead returns to it, in number order.
pub fn FrontPage.resend(edit self) {
  claim identical(@stories, old @stories)
  claim @shown.is_empty() and @in_doubt is none
  claim every story: StoryId { @is_urgent(story) == (@stories.card(story) is not none) }

  var all = StoryQueue {}
  for story in @stories.numbers() { all.add(story) }

  @shown = Map()
  @in_doubt = none
  @urgent = all

  // Like any story that returns, each also has a turn, and will have nothing new by then.
  @waiting = all
}

// During a run, only `next_update` may change the record of what's shown, or use a turn.
pub spec fn FrontPage.has_sent_nothing_since(self, before: FrontPage) -> Bool {
  identical(@shown, before.shown)
    and @in_doubt == before.in_doubt
    and @next_turn == before.next_turn
}

// Whether every story that was in a queue has the same place there.
pub spec fn FrontPage.has_kept_places_of(self, before: FrontPage) -> Bool {
  before.urgent.order.items().is_prefix_of(@urgent.order.items())
    and before.waiting.order.items().is_prefix_of(@waiting.order.items())
}

// Whether the page has a card for the story, under its own number or one that it has absorbed.
pub spec fn FrontPage.is_on_page(self, story: StoryId) -> Bool {
  any _, card in @shown { @stories.story_of(card.lead) == story }
}

// Whether the story is waiting to be put on the page by an urgent update.
pub spec fn FrontPage.is_returning(self, story: StoryId) -> Bool {
  @urgent.members.has(story) and not @shown.has(story)
}

// Whether each article whose story was on the page or returning still has one that is, unless the
// article is retracted.
pub spec fn FrontPage.has_kept_live_news_of(self, before: FrontPage) -> Bool {
  every member in before.stories.members {
    was = before.stories.clusters.story(member.wording)
    story = @stories.clusters.story(member.wording)
    if (before.is_on_page(was) or before.is_returning(was))
        and not @stories.retracted.has(member.article.key) {
      @is_on_page(story) or @is_returning(story)
    }
  }
}

// Whether each story that's returning already was, or has absorbed one that was.
pub spec fn FrontPage.has_no_new_returns_since(self, before: FrontPage) -> Bool {
  every story: StoryId {
    if @is_returning(story) and not before.is_returning(story) {
      any id in 0..before.stories.clusters.size() {
        @stories.clusters.story(id) == story
          and before.is_returning(before.stories.clusters.story(id))
      }
    }
  }
}

// Whether the page shows a retracted lead or an old headline for the story, or it's returning and
// still has a lead, or nobody knows what the page shows of it.
pub spec fn FrontPage.is_urgent(self, story: StoryId) -> Bool {
  if @in_doubt == story {
    true
  } else if @shown.get(story) is some(card) {
    is_outdated(card, @stories)
  } else {
    @is_returning(story) and @stories.card(story) is not none
  }
}

// Whether the update removed a card whose lead is now in this story, which has a lead but isn't
// shown.
pub spec fn FrontPage.has_to_follow(
  self,
  before: FrontPage,
  sent: Update?,
  story: StoryId,
) -> Bool {
  sent is some(update)
    and update.card is none
    and before.shown.get(update.story) is some(removed)
    and @stories.story_of(removed.lead) == story
    and @stories.card(story) is not none
    and not @shown.has(story)
}

// Whether stories have only left the fronts of the queues, and joined at the back, and the update
// has taken at least one from its queue.
pub spec fn FrontPage.has_moved_up_from(self, before: FrontPage, sent: Update?) -> Bool {
  @urgent.has_moved_up_or_grown_from(before.urgent, Int(sent is some(update) and update.is_urgent))
    and @waiting.has_moved_up_from(
      before.waiting,
      Int(sent is some(update) and not update.is_urgent),
    )
}

pub fn FrontPage.add(edit self, take article: Article, take wording: Wording) {
  proved require not @stories.has_article(article.key)
  claim @stories.members.last() is some(added)
    and added.article == old article
    and @stories.clusters.wording(added.wording) == old wording
    and added.word_count == (old wording).word_count
  claim @stories.members.size == old @stories.members.size + 1
  claim @stories.has_notices_of(old @stories)
  claim @has_sent_nothing_since(old self)

  spec before = self
  placement = @stories.add(article, wording)
  for at, story in placement.absorbed {
    invariant every done in placement.absorbed[..at] { @waiting.members.has(done) }
    invariant every waiting in before.waiting.members { @waiting.members.has(waiting) }

    @waiting.add(story)
  }

  @waiting.add(placement.story)

  // If a story is absorbed on its way back to the page, the other has to come in its place.
  if not @shown.has(placement.story)
      and placement.absorbed.any(story => @urgent.members.has(story) and not @shown.has(story)) {
    @urgent.add(placement.story)
  }

  // Each card's lead goes wherever its story went, so what was on the page still is.
  prove every _, card in @shown {
    before.stories.story_of(card.lead) is some(was)
      and @stories.story_of(card.lead)
        == if placement.absorbed.has(was) { placement.story } else { was }
  }

  prove every story: StoryId {
    if before.is_on_page(story) {
      @is_on_page(if placement.absorbed.has(story) { placement.story } else { story })
    }
  }

  // Every story that was touched is now waiting, and the others keep their cards.
  prove every story: StoryId {
    if not @waiting.members.has(story) {
      @stories.is_card_but_for_corrections(@shown.get(story), story)
    }
  } by {
    an_untouched_story_keeps_its_card(before.stories, @stories, story, @shown.get(story))
  }
}

pub fn FrontPage.retract(edit self, key: ArticleKey) {
  claim every other: ArticleKey {
    @stories.retracted.has(other) == (other == key or (old @stories.retracted).has(other))
  }

  claim identical(@stories.corrected, old @stories.corrected)
  claim @stories.has_articles_of(old @stories)
  claim @has_sent_nothing_since(old self)

  spec before = self
  hurry_cards_led_by(key, @shown, @stories_by_lead, edit @urgent)
  @stories.retract(key)

  // Even if it isn't the lead, its story now has one article fewer.
  if @stories.story_of(key) is some(story) { @waiting.add(story) }

  // Every story that was touched is now waiting, and the others keep their cards.
  prove every story: StoryId {
    if not @waiting.members.has(story) {
      @stories.is_card_but_for_corrections(@shown.get(story), story)
    }
  } by {
    // A retraction changes no story but its own article's.
    an_untouched_story_keeps_its_card(before.stories, @stories, story, @shown.get(story))
  }
}

pub fn FrontPage.correct(edit self, key: ArticleKey, headline: Str) {
  claim every other: ArticleKey {
    if other == key {
      @stories.corrected.get(key) == headline
    } else {
      @stories.corrected.get(other) == (old @stories.corrected).get(other)
    }
  }

  claim identical(@stories.retracted, old @stories.retracted)
  claim @stories.has_articles_of(old @stories)
  claim @has_sent_nothing_since(old self)

  hurry_cards_led_by(key, @shown, @stories_by_lead, edit @urgent)
  @stories.correct(key, headline)
}

// This looks at the cards, and not at the article's story, because a story that has been absorbed
// stays on the page until its turn comes.
fn hurry_cards_led_by(
  key: ArticleKey,
  shown: Map<StoryId, Card>,
  index: LeadIndex,
  edit urgent: StoryQueue,
) {
  proved require lists_every_lead(index, shown)
  claim (old urgent).order.items().is_prefix_of(urgent.order.items())
  claim every story, card in shown {
    if card.lead == key { urgent.members.has(story) }
  }

  led = index.get(key) else return
  for at, story in led {
    invariant every done in led[..at] {
      if shown.get(done)?.lead == key { urgent.members.has(done) }
    }

    if shown.get(story)?.lead == key { urgent.add(story) }
  }
}

// Returns the update to send now, if there is one, and from then on takes it to be on the page.
pub fn FrontPage.next_update(edit self, now: MonotonicTime) -> Update? {
  // What's published is the story as it stands at that moment.
  claim identical(@stories, old @stories)
  claim if result is some(update) { update.card == @stories.card(update.story) }
  claim if result is some(update) and update.card is some(card) {
    not @stories.retracted.has(card.lead)
  }

  // The story in doubt goes first, and only once.
  claim @in_doubt is none
  claim if old @in_doubt is some(story) {
    result is some(update) and update.story == story and update.is_urgent
  }

  // While any story is urgent, every update is for one that is, at any time.
  claim if result is some(update) and update.is_urgent {
    (old self).is_urgent(update.story)
  } else {
    every story: StoryId { not (old self).is_urgent(story) }
  }

  // A merged story's removal makes the story that it's part of urgent, if that's off the page.
  claim every story: StoryId {
    if @has_to_follow(old self, result, story) {
      @is_urgent(story)
    } else {
      (old self).is_returning(story) or not @is_returning(story)
    }
  }

  // Unless there's an urgent update, nothing on the page misleads a reader.
  claim (result is some(update) and update.is_urgent) or every _, card in @shown {
    not @stories.retracted.has(card.lead)
      and (@stories.corrected.get(card.lead) else card.headline) == card.headline
  }

  // The record of what's shown changes by just the update.
  claim every story: StoryId {
    @shown.get(story)
      == if result is some(update) and update.story == story {
        update.card
      } else {
        (old @shown).get(story)
      }
  }

  // Any other update waits for its turn, and puts off the next one by the pace.
  claim if result is some(update) and not update.is_urgent {
    now >= old @next_turn and @next_turn == now + @pace
  } else {
    @next_turn == old @next_turn
  }

  // Once its turn has come, there's an update unless the page is right.
  claim if result is none and now >= @next_turn { @is_right() }
  claim if result is none { @is_up_to_date() == @is_right() }

  // Each update moves every story in its queue up, so none is overtaken by one that came later.
  claim @has_moved_up_from(old self, result)

  spec before = self
  update = if take_urgent(edit @urgent, @in_doubt.take(), @shown, @stories) is some(story) {
    Update { story, card: @stories.card(story), is_urgent: true }
  } else {
    if now < @next_turn { return none }
    paced = try take_changed(edit @waiting, @shown, @stories)
    @next_turn = now + @pace
    paced
  }

  // Every other card that's outdated is still in the queue.
  prove every story, card in @shown {
    story == update.story or not is_outdated(card, @stories) or @urgent.members.has(story)
  }

  // Readers of a merged story would otherwise lose its news until the other's turn.
  if update.card is none and @shown.get(update.story) is some(removed) {
    merged = @stories.story_of(removed.lead) else panic("a lead is in a story")
    if not @shown.has(merged) and @stories.card(merged) is not none { @urgent.add(merged) }
  }

  sent = show(edit @shown, edit @stories_by_lead, update)

  // A story with a lead hasn't been absorbed, so its card is its own.
  prove every story: StoryId {
    if @shown.has(story) and @stories.card(story) is not none { @is_on_page(story) }
  }

  // One that was returning only leaves the queue to be shown.
  prove every story: StoryId {
    if before.is_returning(story) and @stories.card(story) is not none {
      @shown.has(story) or @is_returning(story)
    }
  }

  sent
}

// Drops the stories at the front that no longer need an urgent update, and takes the next.
fn take_urgent(
  edit urgent: StoryQueue,
  in_doubt: StoryId?,
  shown: Map<StoryId, Card>,
  stories: Stories,
) -> StoryId? {
  proved require in_doubt is none or urgent.order.first() == in_doubt
  claim in_doubt is none or result == in_doubt
  claim urgent.has_moved_up_from(old urgent, Int(result is not none))
  claim if result is some(story) {
    (old urgent).members.has(story)
      and not urgent.members.has(story)
      and (story == in_doubt or needs_hurrying(story, shown, stories))
  } else {
    urgent.is_empty()
  }

  claim every story in urgent.members { (old urgent).members.has(story) }
  claim every story in (old urgent).members {
    urgent.members.has(story) or result == story or not needs_hurrying(story, shown, stories)
  }

  if in_doubt is not none { return urgent.take_first() }
  while urgent.take_first() is some(story) {
    if needs_hurrying(story, shown, stories) { return story }
  }

  none
}

// A story that isn't shown is only in the urgent queue if it's returning.
fn needs_hurrying(story: StoryId, shown: Map<StoryId, Card>, stories: Stories) -> Bool {
  if shown.get(story) is some(card) {
    is_outdated(card, stories)
  } else {
    stories.card(story) is not none
  }
}

// Drops the stories at the front that have nothing new, and makes an update for the next.
fn take_changed(edit waiting: StoryQueue, shown: Map<StoryId, Card>, stories: Stories) -> Update? {
  claim waiting.has_moved_up_from(old waiting, Int(result is not none))
  claim if result is some(update) {
    update.card == stories.card(update.story) and not update.is_urgent
  } else {
    waiting.is_empty()
  }

  claim every story in (old waiting).members {
    waiting.members.has(story) or result?.story == story or stories.card(story) == shown.get(story)
  }

  while waiting.take_first() is some(story) {
    card = stories.card(story)
    if card != shown.get(story) { return Update { story, card, is_urgent: false } }
  }

  none
}

// When `next_update` may next have something to send, or none if no story is waiting.
pub fn FrontPage.waiting_until(self) -> MonotonicTime? {
  claim if result is some(turn) {
    turn == @next_turn
  } else {
    @is_right() or @shown.any((_, card) => is_outdated(card, @stories))
  }

  if @waiting.is_empty() { none } else { @next_turn }
}

pub fn FrontPage.queued_count(self) -> Int { @urgent.order.size + @waiting.order.size }

pub fn FrontPage.has_urgent(self) -> Bool { not @urgent.is_empty() }

// A story in the queue may have nothing new by now, as when an urgent update has overtaken it.
pub fn FrontPage.is_up_to_date(self) -> Bool {
  claim result == (@is_right() and @urgent.is_empty())

  @urgent.is_empty() and @waiting.order.all(story => @stories.card(story) == @shown.get(story))
}

// Whether the page shows every story as it stands, and nothing else.
pub spec fn FrontPage.is_right(self) -> Bool {
  every story: StoryId { @shown.get(story) == @stories.card(story) }
}

fn show(edit shown: Map<StoryId, Card>, edit index: LeadIndex, take update: Update) -> Update {
  claim result == old update
  claim every story: StoryId {
    shown.get(story) == if story == result.story { result.card } else { (old shown).get(story) }
  }

  if update.card is some(card) {
    shown[update.story] = card
    index.get_or_insert(card.lead, []).push_unique(update.story)
  } else {
    shown.swap_remove(update.story)
  }

  update
}

// Whether the card's lead has been retracted, or its headline corrected, since it was made.
pub fn is_outdated(card: Card, stories: Stories) -> Bool {
  claim result == (stories.retracted.has(card.lead) or stories.has_old_headline(card))

  stories.retracted.has(card.lead)
    or (stories.corrected.get(card.lead) is some(headline) and headline != card.headline)
}

// First in, first out. A story that's added again keeps its place, so a busy one can neither crowd
// out the others nor be put off itself.
type StoryQueue { order: Deque<StoryId> = Deque(), members: Set<StoryId> = Set() }
  claim every story: StoryId { @members.has(story) == @order.items().has(story) }
  claim @order.items().all_distinct(story => story)

// Whether at least this many stories have left the front, and nothing else has changed.
spec fn StoryQueue.has_moved_up_from(self, before: StoryQueue, places: Int) -> Bool {
  has_lost_front(@order.items(), before.order.items(), places)
}

// The same, except that a new story may have joined at the back.
spec fn StoryQueue.has_moved_up_or_grown_from(self, before: StoryQueue, places: Int) -> Bool {
  @has_moved_up_from(before, places)
    or (@order.last() is some(last)
      and not before.members.has(last)
      and has_lost_front(@order.items()[..@order.size - 1], before.order.items(), places))
}

spec fn has_lost_front(order: [StoryId], before: [StoryId], places: Int) -> Bool {
  gone = before.size - order.size
  gone >= max(places, 0) and order == before[gone..]
}

fn StoryQueue.is_empty(self) -> Bool { @order.is_empty() }

fn StoryQueue.add(edit self, story: StoryId) {
  claim every other: StoryId {
    @members.has(other) == (other == story or (old @members).has(other))
  }

  claim @order.items()
    == if (old @members).has(story) { (old @order).items() } else { (old @order).items() + [story] }

  if @members.add(story) { @order.push_back(story) }
}

fn StoryQueue.with_first(self, first: StoryId) -> StoryQueue {
  claim result.order.items() == [first] + @order.items().filter(story => story != first)
  claim every story in @members { result.members.has(story) }

  var queue = StoryQueue {}
  queue.add(first)
  for at, story in @order {
    invariant queue.order.items() == [first] + @order.items()[..at].filter(done => done != first)

    queue.add(story)
  }

  queue
}

fn StoryQueue.take_first(edit self) -> StoryId? {
  story = try @order.pop_front()
  @members.swap_remove(story)
  story
}
