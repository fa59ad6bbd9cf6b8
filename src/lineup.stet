// The articles of one story that aren't retracted, in the order that they would lead it.
import sorted { SortedMap }

// The least leads: the best rank, then the most words, and then the first to be added.
pub data Precedence { rank: Int, minus_words: Int, position: Size }

pub Precedence is Ordered

pub type Lineup { order: SortedMap<Precedence, ()> }
  claim @order.is_valid()

pub fn Lineup.new() -> Lineup {
  claim every article: Precedence { not result.has(article) }

  Lineup { order: SortedMap.new() }
}

pub spec fn Lineup.articles(self) -> [Precedence] { @order.entries().map(entry => entry.key) }

pub spec fn Lineup.has(self, article: Precedence) -> Bool { @order.has(article) }

pub fn Lineup.size(self) -> Size {
  claim result == @articles().size and @articles().all_distinct(article => article)

  @order.size
}

pub fn Lineup.first(self) -> Precedence? {
  claim if result is some(first) { @has(first) }
  claim every article: Precedence {
    if @has(article) { result is some(first) and first <= article }
  }

  (try @order.first()).key
}

pub fn Lineup.add(edit self, article: Precedence) {
  claim every other: Precedence { @has(other) == (other == article or (old self).has(other)) }

  _ = @order.put(article, ())
}

pub fn Lineup.add_all(edit self, others: Lineup) {
  claim every article: Precedence {
    @has(article) == (others.has(article) or (old self).has(article))
  }

  for article in others.order.keys() { @add(article) }
}

pub fn Lineup.remove(edit self, article: Precedence) {
  claim every other: Precedence { @has(other) == (other != article and (old self).has(other)) }

  _ = @order.remove(article)
}
