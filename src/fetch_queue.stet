// The articles that are waiting to be fetched, in a separate line for each outlet.
import ./outlets { FetchLimit }
import ./stories { Article, ArticleKey }

// The queue keeps an article until its fetch is finished, so whoever fetches it can't change it.
pub type Stage = waiting(Article) | open(Article) | fetched

pub data Lane {
  limit: FetchLimit,
  open: Set<ArticleKey> = Set(),
  waiting: Deque<ArticleKey> = Deque(),
}

fn Lane.can_start(self) -> Bool { @open.size < @limit and not @waiting.is_empty() }

pub type FetchQueue {
  pub readonly lanes: Map<Text, Lane>,
  pub readonly stages: Map<ArticleKey, Stage> = Map(),
}
  claim every _, lane in @lanes { lane.open.size <= lane.limit }
  // No article is lost: until it's fetched, it has a place in its outlet's line, or a slot.
  claim every key, stage in @stages {
    @lanes.get(key.outlet) is some(lane) and match stage {
      :waiting(article) => article.key == key and lane.waiting.items().has(key)
      :open(article) => article.key == key and lane.open.has(key)
      :fetched => true
    }
  }
  // Nothing else has a place or a slot, and no article has two.
  claim every outlet, lane in @lanes {
    every key in lane.waiting {
      key.outlet == outlet and @stages.get(key) is some(:waiting(_))
    }
  }
  claim every outlet, lane in @lanes {
    every key in lane.open { key.outlet == outlet and @stages.get(key) is some(:open(_)) }
  }
  claim every _, lane in @lanes { lane.waiting.items().all_distinct(key => key) }
  claim every method { @has_limits_of(old self) }

pub spec fn FetchQueue.has_limits_of(self, before: FetchQueue) -> Bool {
  every outlet: Text { @lanes.get(outlet)?.limit == before.lanes.get(outlet)?.limit }
}

// Whether this article now has this stage, and every other is as it was.
pub spec fn FetchQueue.has_only_changed(
  self,
  before: FetchQueue,
  key: ArticleKey,
  stage: Stage?,
) -> Bool {
  every other: ArticleKey {
    @stages.get(other) == if other == key { stage } else { before.stages.get(other) }
  }
}

pub fn FetchQueue.new(limits: Map<Text, FetchLimit>) -> FetchQueue {
  claim every outlet: Text { result.lanes.get(outlet)?.limit == limits.get(outlet) }
  claim result.stages.is_empty()

  var lanes = Map<Text, Lane>()
  for outlet, limit in limits { lanes[outlet] = Lane { limit } }
  FetchQueue { lanes }
}

// Feeds repeat themselves, so an article that's already known is ignored.
pub fn FetchQueue.add(edit self, take article: Article) {
  require @lanes.has(article.key.outlet)
  claim if (old @stages).has((old article).key) {
    identical(self, old self)
  } else {
    @has_only_changed(old self, (old article).key, :waiting(old article))
  }

  if @stages.has(article.key) { return }
  key = copy article.key
  @lanes[key.outlet].waiting.push_back(key)
  @stages[key] = :waiting(article)
}

// Records an article that came with its body, and so needs no place in line and no slot.
pub fn FetchQueue.add_fetched(edit self, key: ArticleKey) {
  require @lanes.has(key.outlet)
  proved require not @stages.has(key)
  claim @has_only_changed(old self, key, :fetched)
  claim identical(@lanes, old @lanes)

  @stages[key] = :fetched
}

// The article counts against its outlet's limit until `finish` is called.
pub fn FetchQueue.start_next(edit self) -> Article? {
  // An article only has to wait for its own outlet.
  claim (result is none)
    == every _, lane in old @lanes { lane.waiting.is_empty() or lane.open.size == lane.limit }
  claim if result is some(article) {
    @lanes.has(article.key.outlet)
      and (old @lanes).has(article.key.outlet)
      and @lanes[article.key.outlet].open.size == (old @lanes)[article.key.outlet].open.size + 1
  }

  claim if result is some(article) {
    (old @stages).get(article.key) == Stage.waiting(article)
      and @has_only_changed(old self, article.key, :open(article))
  } else {
    identical(self, old self)
  }

  for at in 0..@lanes.size {
    if @lanes.value_at(at).can_start() {
      edit lane = @lanes.value_at(at)
      key = lane.waiting.pop_front() else panic("the line isn't empty")
      lane.open.add(key)
      :waiting(article) = copy @stages[key] else panic("an article in line is waiting")
      @stages[key] = :open(article)
      return article
    }
  }

  none
}

// The article that's being fetched, as it was added.
pub fn FetchQueue.open_article(self, key: ArticleKey) -> Article {
  claim @stages.get(key) == Stage.open(result)

  some(:open(article)) = @stages.get(key) else panic("the fetch is open")
  article
}

// Frees the article's slot, and returns the article as it was added. If the body wasn't fetched,
// the article is forgotten, so that announcing it again tries again.
pub fn FetchQueue.finish(edit self, key: ArticleKey, was_fetched: Bool) -> Article {
  require @stages.get(key) is some(:open(_))
  claim (old @stages).get(key) == Stage.open(result)
  claim @has_only_changed(old self, key, if was_fetched { :fetched } else { none })

  // One slot is freed, and it's this outlet's.
  claim every outlet, lane in old @lanes {
    @lanes.has(outlet) and @lanes[outlet].open.size == lane.open.size - Int(outlet == key.outlet)
  }

  article = @open_article(key)
  @lanes[key.outlet].open.swap_remove(key)
  if was_fetched { @stages[key] = :fetched } else { @stages.swap_remove(key) }
  article
}

pub fn FetchQueue.is_idle(self) -> Bool {
  claim result == every _, stage in @stages { stage is :fetched }

  @lanes.all((_, lane) => lane.open.is_empty() and lane.waiting.is_empty())
}
