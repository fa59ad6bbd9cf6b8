// The notices that announced an article again while it was waiting or being fetched, in case that
// fetch fails, and the rule for what then takes its place.
import ./stories { Article, ArticleKey }

pub data KeptNotice { url: Text, headline: Text, body: Text? }

// What follows a failed fetch. The article is as its kept notice announced it.
pub type Fallback = read_body(Article, body: Text) | fetch_url(Article) | give_up

// `urls` has those that are there to be fetched.
type Line { notices: Deque<KeptNotice> = Deque(), urls: Set<Text> = Set() }
  claim every url in @urls { gives_url(@notices.items(), url) }

fn Line.add(edit self, notice: KeptNotice) -> Bool {
  claim @notices.items() == (old @notices).items() + if result { [notice] } else { [] }
  claim result or (notice.body is none and gives_url(@notices.items(), notice.url))

  if notice.body is none and not @urls.add(notice.url) { return false }
  @notices.push_back(notice)
  true
}

spec fn gives_url(notices: [KeptNotice], url: Text) -> Bool {
  any notice in notices { notice.url == url and notice.body is none }
}

pub type KeptNotices { lines: Map<ArticleKey, Line> = Map() }

pub fn KeptNotices.new() -> KeptNotices { KeptNotices {} }

// The article's notices, in the order that they were read.
pub spec fn KeptNotices.about(self, key: ArticleKey) -> [KeptNotice] {
  if @lines.get(key) is some(line) { line.notices.items() } else { [] }
}

// Whether every article but this one has the notices that it had.
pub spec fn KeptNotices.has_only_changed(self, before: KeptNotices, key: ArticleKey) -> Bool {
  every other: ArticleKey { other == key or @about(other) == before.about(other) }
}

// Whether the notice has joined the back, unless it only has a url, and that was there already.
pub spec fn KeptNotices.has_gained(
  self,
  before: KeptNotices,
  key: ArticleKey,
  notice: KeptNotice,
) -> Bool {
  @has_only_changed(before, key)
    and (@about(key) == before.about(key) + [notice]
      or (@about(key) == before.about(key)
        and notice.body is none
        and gives_url(before.about(key), notice.url)))
}

// Whether the fallback is the first notice's, and the rest are still kept. The article is only
// given up if there were none.
pub spec fn KeptNotices.has_given(
  self,
  before: KeptNotices,
  failed: Article,
  fallback: Fallback,
) -> Bool {
  notices = before.about(failed.key)
  @has_only_changed(before, failed.key)
    and @about(failed.key) == notices[min(1, notices.size)..]
    and match fallback {
      :read_body(article, body) =>
        notices.first() is some(first) and first.body == body and first.announces(article, failed)
      :fetch_url(article) =>
        notices.first() is some(first) and first.body is none and first.announces(article, failed)
      :give_up => notices.is_empty()
    }
}

spec fn KeptNotice.announces(self, article: Article, failed: Article) -> Bool {
  (article.key, article.rank) == (failed.key, failed.rank)
    and (article.url, article.headline) == (@url, @headline)
}

// Returns false for a url that's already kept. That notice would be a repeat when its turn came.
pub fn KeptNotices.add(edit self, key: ArticleKey, notice: KeptNotice) -> Bool {
  claim @has_gained(old self, key, notice)
  claim result == (@about(key).size > (old self).about(key).size)

  @lines.get_or_insert(key, Line {}).add(notice)
}

// Uses up the failed article's first notice. If that has a body which is then refused, call this
// again. A run and a restart both go by it.
pub fn KeptNotices.take_fallback(edit self, failed: Article) -> Fallback {
  claim @has_given(old self, failed, result)

  KeptNotice { url, headline, body } = @take_first(failed.key) else return :give_up
  article = Article { ..failed, url, headline }
  if take body is some(text) { :read_body(article, text) } else { :fetch_url(article) }
}

fn KeptNotices.take_first(edit self, key: ArticleKey) -> KeptNotice? {
  edit line = @lines.get(key) else return none
  notice = try line.notices.pop_front()
  if notice.body is none { line.urls.swap_remove(notice.url) }
  if line.notices.is_empty() { @lines.swap_remove(key) }
  notice
}

pub fn KeptNotices.forget(edit self, key: ArticleKey) {
  claim @about(key).is_empty() and @has_only_changed(old self, key)

  @lines.swap_remove(key)
}
