// Rebuilds what earlier runs knew, by making their changes again in the same order. So a new rule
// for joining stories or for the front page's queues needs a new kind of Change, or old folders
// break.
import ./changes { Change, Start }
import ./clusters { StoryId }
import ./comparison { Comparison }
import ./fingerprints { Fingerprint }
import ./front_page { FrontPage }
import ./journal { damaged }
import ./ledger { Ledger }
import ./old_folders
import ./spelling { Spelling }
import ./stories { Article, ArticleKey, Rank }
import ./wording { Wording }

pub type History {
  pub readonly ledger: Ledger,  // Its page's clock stands still, and its pace is zero.
  pub readonly pause_ends: Map<Text, Moment> = Map(),
  spelling: Spelling,
  unconfirmed: StoryId? = none,
  unfetched: Map<ArticleKey, Announced> = Map(),
  announcement_count: Int = 0,
  ranks: Map<Text, Rank> = Map(),
}
  // A retraction is final, whatever the later runs' settings.
  claim every method {
    every key in old @ledger.page.stories.retracted { @ledger.page.stories.retracted.has(key) }
  }
  claim every method {
    @ledger.page.stories.clusters.has_kept_numbers_of(old @ledger.page.stories.clusters)
  }
  claim every method {
    every member in old @ledger.page.stories.members {
      @ledger.page.stories.has_article(member.article.key)
    }
  }
  claim every method { @ledger.originals.has_kept(old @ledger.originals) }

data Announced { number: Int, article: Article }

pub fn History.new(comparison: Comparison, now: MonotonicTime) -> History {
  claim result.ledger.page.stories.is_blank() and result.ledger.page.shown.is_empty()
  claim result.ledger.page.stories.clusters.threshold == comparison.similarity

  page = FrontPage(comparison.similarity, 0s, now)
  History { ledger: Ledger { page }, spelling: comparison.spelling }
}

// Fails if no run could have made the change at this point.
pub fn History.apply(edit self, take change: Change) {
  claim match old change {
    :retracted(key) => succeeds and @ledger.page.stories.retracted.has(key)
    :corrected(key, headline) => succeeds and @ledger.page.stories.corrected.get(key) == headline
    :placed(article, wording) | :added(article, wording, _) =>
      (old @ledger.page.stories).has_article(article.key)
        or (succeeds
          and @ledger.page.stories.has_gained(old @ledger.page.stories, article, wording))
    :started(start) =>
      start.resends or old @unconfirmed is none or @ledger.page.in_doubt == old @unconfirmed
    :advanced(_, story) => fails or @unconfirmed == story
    :delivered => @unconfirmed is none
    :announced(_) | :kept(_, _) | :fetch_abandoned(_) | :paused(_, _) =>
      identical(@ledger.page, old @ledger.page)
  }

  match take change {
    :started(start) => @start_run(start)
    :announced(article) => @announce(article)
    :kept(key, notice) => _ = @ledger.kept.add(key, notice)
    :fetch_abandoned(key) => @abandon_fetch(key)
    :placed(article, wording) => {
      headline = @spelling.normalize(article.headline.char_list())
      @restore_article(article, wording, old_folders.fingerprint_of_saved(wording, headline))
    }
    :added(article, wording, fingerprint) => @restore_article(article, wording, fingerprint)
    :retracted(key) => @ledger.retract(key)
    :corrected(key, headline) => @ledger.page.correct(key, headline)
    :advanced(had_turn, story) => {
      now = if had_turn { @ledger.page.next_turn } else { @ledger.page.next_turn - 1s }
      if @ledger.page.next_update(now)?.story != story { fail damaged() }
      @unconfirmed = story
    }
    :delivered => @unconfirmed = none
    :paused(outlet, end) => @pause_ends[outlet] = max(end, @pause_ends.get(outlet) else end)
  }
}

fn History.announce(edit self, take article: Article) {
  @announcement_count += 1
  @unfetched[article.key] = Announced { number: @announcement_count, article }
}

fn History.abandon_fetch(edit self, key: ArticleKey) {
  failed = @unfetched.swap_remove(key) else return
  loop {
    match @ledger.kept.take_fallback(failed.article) {
      :read_body(_, _) => {}  // It was refused, or the fetch wouldn't have been abandoned.
      :fetch_url(article) => return @announce(article)
      :give_up => return
    }
  }
}

fn History.restore_article(
  edit self,
  take article: Article,
  take wording: Wording,
  fingerprint: Fingerprint,
) {
  if @ledger.page.stories.story_of(article.key) is not none { fail damaged() }
  @unfetched.swap_remove(article.key)
  @ledger.kept.forget(article.key)
  @ledger.add_article(article, wording, fingerprint)
}

fn History.start_run(edit self, start: Start) {
  @ledger.page.restart(@unconfirmed.take())
  if start.ranks != @ranks {
    @ranks = start.ranks
    @ledger.page.rerank(start.ranks)
  }

  if start.resends { @ledger.page.resend() }
}

// In the order that they were announced, and with the latest ranks.
pub fn History.unfinished_fetches(self) -> List<Article> {
  wanted = @unfetched.values().filter(it => not @ledger.page.stories.retracted.has(it.article.key))
  wanted.sorted_by(it => it.number).map(it => {
    Article { ..it.article, rank: @ranks.get(it.article.key.outlet) else it.article.rank }
  })
}

// An outlet that has an article in a story or still to fetch, and isn't among these.
pub fn History.unlisted_outlet(self, listed: Map<Text, Rank>) -> Text? {
  for member in @ledger.page.stories.members {
    if not listed.has(member.article.key.outlet) { return member.article.key.outlet }
  }

  (try @unfinished_fetches().first_where(article => not listed.has(article.key.outlet))).key.outlet
}

pub fn History.into_ledger(take self) -> Ledger { take @ledger }
