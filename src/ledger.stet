// What the worker knows of the news. The desk changes it during a run, and a History rebuilds it
// after a restart, by the same methods.
import ./fingerprints { Fingerprint }
import ./front_page { FrontPage }
import ./kept_notices { KeptNotices }
import ./originals { Originals }
import ./stories { Article, ArticleKey }
import ./wording { Wording }

pub data Ledger {
  page: FrontPage,
  originals: Originals = Originals(),
  kept: KeptNotices = KeptNotices(),
}

pub fn Ledger.add_article(
  edit self,
  take article: Article,
  take wording: Wording,
  fingerprint: Fingerprint,
) {
  proved require not @page.stories.has_article(article.key)

  @originals.add(fingerprint, @page.stories.members.size)
  @page.add(article, wording)
}

pub fn Ledger.retract(edit self, key: ArticleKey) {
  @kept.forget(key)
  @page.retract(key)
}
