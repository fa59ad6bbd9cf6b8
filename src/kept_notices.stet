// The notices that announced an article again while it was waiting or being fetched, in case that
// fetch fails.
import ./stories { Article, ArticleKey }

pub data KeptNotice { url: Text, headline: Text, body: Text? }

// The article as this notice announced it.
pub fn KeptNotice.amend(self, article: Article) -> Article {
  Article { ..article, url: @url, headline: @headline }
}

// `urls` has those that are there to be fetched.
type Line { notices: Deque<KeptNotice> = Deque(), urls: Set<Text> = Set() }
  claim every url in @urls { gives_url(@notices.items(), url) }

fn Line.add(edit self, notice: KeptNotice) -> Bool {
  claim @notices.items() == (old @notices).items() + if result { [notice] } else { [] }
  claim result or (notice.body is none and gives_url(@notices.items(), notice.url))

  if notice.body is none and not @urls.add(notice.url) { return false }
  @notices.push_back(notice)
  true
}

spec fn gives_url(notices: [KeptNotice], url: Text) -> Bool {
  any notice in notices { notice.url == url and notice.body is none }
}

pub type KeptNotices { lines: Map<ArticleKey, Line> = Map() }

pub fn KeptNotices.new() -> KeptNotices { KeptNotices {} }

// The article's notices, in the order that they were read.
pub spec fn KeptNotices.about(self, key: ArticleKey) -> [KeptNotice] {
  if @lines.get(key) is some(line) { line.notices.items() } else { [] }
}

// Whether every article but this one has the notices that it had.
pub spec fn KeptNotices.has_only_changed(self, before: KeptNotices, key: ArticleKey) -> Bool {
  every other: ArticleKey { other == key or @about(other) == before.about(other) }
}

// Whether the notice has joined the back, unless it only has a url, and that was there already.
pub spec fn KeptNotices.has_gained(
  self,
  before: KeptNotices,
  key: ArticleKey,
  notice: KeptNotice,
) -> Bool {
  @has_only_changed(before, key)
    and (@about(key) == before.about(key) + [notice]
      or (@about(key) == before.about(key)
        and notice.body is none
        and gives_url(before.about(key), notice.url)))
}

pub spec fn KeptNotices.has_lost_first(self, before: KeptNotices, key: ArticleKey) -> Bool {
  notices = before.about(key)
  @has_only_changed(before, key) and @about(key) == notices[min(1, notices.size)..]
}

// Returns false for a url that's already kept. That notice would be a repeat when its turn came.
pub fn KeptNotices.add(edit self, key: ArticleKey, notice: KeptNotice) -> Bool {
  claim @has_gained(old self, key, notice)
  claim result == (@about(key).size > (old self).about(key).size)

  @lines.get_or_insert(key, Line {}).add(notice)
}

pub fn KeptNotices.first(self, key: ArticleKey) -> read KeptNotice? {
  (try @lines.get(key)).notices.first()
}

pub fn KeptNotices.take_first(edit self, key: ArticleKey) -> KeptNotice? {
  claim result == (old self).about(key).first()
  claim @has_lost_first(old self, key)

  edit line = @lines.get(key) else return none
  notice = try line.notices.pop_front()
  if notice.body is none { line.urls.swap_remove(notice.url) }
  if line.notices.is_empty() { @lines.swap_remove(key) }
  notice
}

pub fn KeptNotices.forget(edit self, key: ArticleKey) {
  claim @about(key).is_empty() and @has_only_changed(old self, key)

  @lines.swap_remove(key)
}
