// Rebuilds what earlier runs knew, by making their changes again in the same order. So a new rule
// for joining stories or for the front page's queues needs a new kind of Change, or old folders
// break.
import ./changes { Change, Start }
import ./clusters { StoryId }
import ./comparison { Comparison }
import ./fingerprints { Fingerprint }
import ./front_page { FrontPage }
import ./journal { damaged }
import ./kept_notices { KeptNotices }
import ./old_folders
import ./originals { Originals }
import ./spelling { Spelling }
import ./stories { Article, ArticleKey, Rank }
import ./wording { Wording }

pub type History {
  pub readonly page: FrontPage,  // Its clock stands still, and its pace is zero.
  pub readonly originals: Originals,
  pub readonly kept: KeptNotices = KeptNotices(),
  pub readonly pause_ends: Map<Text, Moment> = Map(),
  spelling: Spelling,
  unconfirmed: StoryId? = none,
  unfetched: Map<ArticleKey, Announced> = Map(),
  announcement_count: Int = 0,
  ranks: Map<Text, Rank> = Map(),
}
  // A retraction is final, whatever the later runs' settings.
  claim every method {
    every key in old @page.stories.retracted { @page.stories.retracted.has(key) }
  }
  claim every method {
    @page.stories.clusters.has_kept_numbers_of(old @page.stories.clusters)
  }
  claim every method {
    every member in old @page.stories.members { @page.stories.has_article(member.article.key) }
  }
  claim every method { @originals.has_kept(old @originals) }

data Announced { number: Int, article: Article }

pub fn History.new(comparison: Comparison, now: MonotonicTime) -> History {
  claim result.page.stories.is_blank() and result.page.shown.is_empty()
  claim result.page.stories.clusters.threshold == comparison.similarity

  page = FrontPage(comparison.similarity, 0s, now)
  History { page, originals: Originals(), spelling: comparison.spelling }
}

// Fails if no run could have made the change at this point.
pub fn History.apply(edit self, take change: Change) {
  claim match old change {
    :retracted(key) => succeeds and @page.stories.retracted.has(key)
    :corrected(key, headline) => succeeds and @page.stories.corrected.get(key) == headline
    :placed(article, wording) | :added(article, wording, _) => (old @page.stories).has_article(
      article.key
    ) or (succeeds and @page.stories.has_gained(old @page.stories, article, wording))
    :started(start) =>
      start.resends or old @unconfirmed is none or @page.in_doubt == old @unconfirmed
    :advanced(_, story) => fails or @unconfirmed == story
    :delivered => @unconfirmed is none
    :announced(_) | :kept(_, _) | :fetch_abandoned(_) | :paused(_, _) => identical(@page, old @page)
  }

  match take change {
    :started(start) => @start_run(start)
    :announced(article) => @announce(article)
    :kept(key, notice) => _ = @kept.add(key, notice)
    :fetch_abandoned(key) => @abandon_fetch(key)
    :placed(article, wording) => {
      headline = @spelling.normalize(article.headline.char_list())
      @add_article(article, wording, old_folders.fingerprint_of_saved(wording, headline))
    }
    :added(article, wording, fingerprint) => @add_article(article, wording, fingerprint)
    :retracted(key) => {
      @kept.forget(key)
      @page.retract(key)
    }
    :corrected(key, headline) => @page.correct(key, headline)
    :advanced(had_turn, story) => {
      now = if had_turn { @page.next_turn } else { @page.next_turn - 1s }
      if @page.next_update(now)?.story != story { fail damaged() }
      @unconfirmed = story
    }
    :delivered => @unconfirmed = none
    :paused(outlet, end) => @pause_ends[outlet] = max(end, @pause_ends.get(outlet) else end)
  }
}

fn History.announce(edit self, take article: Article) {
  @announcement_count += 1
  @unfetched[article.key] = Announced { number: @announcement_count, article }
}

fn History.abandon_fetch(edit self, key: ArticleKey) {
  failed = @unfetched.swap_remove(key) else return
  loop {
    match @kept.take_fallback(failed.article) {
      :read_body(_, _) => {}  // It was refused, or the fetch wouldn't have been abandoned.
      :fetch_url(article) => return @announce(article)
      :give_up => return
    }
  }
}

fn History.add_article(
  edit self,
  take article: Article,
  take wording: Wording,
  fingerprint: Fingerprint,
) {
  if @page.stories.story_of(article.key) is not none { fail damaged() }
  @unfetched.swap_remove(article.key)
  @kept.forget(article.key)
  @originals.add(fingerprint, @page.stories.members.size)
  @page.add(article, wording)
}

fn History.start_run(edit self, start: Start) {
  @page.restart(@unconfirmed.take())
  if start.ranks != @ranks {
    @ranks = start.ranks
    @page.rerank(start.ranks)
  }

  if start.resends { @page.resend() }
}

// In the order that they were announced, and with the latest ranks.
pub fn History.unfinished_fetches(self) -> List<Article> {
  wanted = @unfetched.values().filter(it => not @page.stories.retracted.has(it.article.key))
  wanted.sorted_by(it => it.number).map(it => {
    Article { ..it.article, rank: @ranks.get(it.article.key.outlet) else it.article.rank }
  })
}

// An outlet that has an article in a story or still to fetch, and isn't among these.
pub fn History.unlisted_outlet(self, listed: Map<Text, Rank>) -> Text? {
  for member in @page.stories.members {
    if not listed.has(member.article.key.outlet) { return member.article.key.outlet }
  }

  (try @unfinished_fetches().first_where(article => not listed.has(article.key.outlet))).key.outlet
}

pub fn History.into_page(take self) -> FrontPage { take @page }
