// The articles that are waiting to be fetched, in a separate line for each outlet.
import ./outlets { FetchLimit }
import ./stories { Article, ArticleKey }

data Lane { limit: FetchLimit, open: Size = 0, waiting: Deque<Article> = Deque() }

fn Lane.can_start(self) -> Bool { @open < @limit and not @waiting.is_empty() }

// `known` has the articles that are waiting, are being fetched or have been fetched.
pub type FetchQueue { lanes: Map<Text, Lane>, known: Set<ArticleKey> = Set() }
  claim every _, lane in @lanes { lane.open <= lane.limit }
  claim every outlet, lane in @lanes {
    every article in lane.waiting { article.key.outlet == outlet }
  }

pub fn FetchQueue.new(limits: Map<Text, FetchLimit>) -> FetchQueue {
  var lanes = Map<Text, Lane>()
  for outlet, limit in limits { lanes[outlet] = Lane { limit } }
  FetchQueue { lanes }
}

// Feeds repeat themselves, so an article that's already known is ignored.
pub fn FetchQueue.add(edit self, take article: Article) {
  require @lanes.has(article.key.outlet)

  if @known.add(article.key) {
    edit lane = @lanes[article.key.outlet]
    lane.waiting.push_back(article)
  }
}

// The article counts against its outlet's limit until `finish` is called.
pub fn FetchQueue.start_next(edit self) -> Article? {
  // An article only has to wait for its own outlet.
  claim (result is none)
    == every _, lane in old @lanes { lane.waiting.is_empty() or lane.open == lane.limit }
  claim if result is some(article) {
    @lanes.has(article.key.outlet)
      and (old @lanes).has(article.key.outlet)
      and @lanes[article.key.outlet].open == (old @lanes)[article.key.outlet].open + 1
  }

  for at in 0..@lanes.size {
    if @lanes.value_at(at).can_start() {
      edit lane = @lanes.value_at(at)
      lane.open += 1
      return lane.waiting.pop_front()
    }
  }

  none
}

// If the body wasn't fetched, the article is forgotten, so that announcing it again tries again.
pub fn FetchQueue.finish(edit self, key: ArticleKey, was_fetched: Bool) {
  require @lanes.has(key.outlet) and @lanes[key.outlet].open > 0

  @lanes[key.outlet].open -= 1
  if not was_fetched { @known.swap_remove(key) }
}

pub fn FetchQueue.is_idle(self) -> Bool {
  @lanes.all((_, lane) => lane.open == 0 and lane.waiting.is_empty())
}
