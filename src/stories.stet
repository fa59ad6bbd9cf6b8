// The articles that have been fetched, what has been said about them since, and each story's lead.
part proofs/stories

import ./clusters { Clusters, Placement, StoryId }
import ./lineup { Lineup, Precedence }
import ./wording { Wording, WordingId }
import ./similarity { Percent }

// An id is its outlet's own, so two outlets may use the same one.
pub data ArticleKey { outlet: Text, id: Text }

// 1 is the best.
pub type Rank = Int where it >= 1

pub data Article { key: ArticleKey, url: Text, headline: Text, rank: Rank }

// What the front page shows of a story: its lead, and how many articles it has.
pub data Card { lead: ArticleKey, url: Text, headline: Text, article_count: Size }

pub data Member { article: Article, wording: WordingId, word_count: Size }

// `position` is the member's in `Stories.members`.
fn Member.precedence(self, position: Size) -> Precedence {
  Precedence { rank: @article.rank, minus_words: -@word_count, position }
}

// Each story that hasn't been absorbed has one, even if it's empty.
type Lineups = Map<StoryId, Lineup>

// Retractions and corrections are kept by key, beside the articles, so that they work the same way
// whether they come before, during or after an article's fetch.
pub type Stories {
  pub readonly clusters: Clusters,
  pub readonly members: List<Member> = [],
  pub readonly retracted: Set<ArticleKey> = Set(),
  pub readonly corrected: Map<ArticleKey, Text> = Map(),
  positions: Map<ArticleKey, Size> = Map(),
  lineups: Lineups = Map(),
}
  claim every member in @members { member.wording < @clusters.size() }
  // No article is counted twice.
  claim @members.all_distinct(member => member.article.key)
  // Only the wording of a real article can link two others.
  claim every id in 0..@clusters.size() {
    any member in @members { member.wording == id }
  }
  // The indexes have each article under its own key, and in its own story's lineup unless it's
  // retracted. They have nothing else.
  claim every at, member in @members { @positions.get(member.article.key) == at }
  claim every key, at in @positions { at < @members.size and @members[at].article.key == key }
  claim are_lined_up(@lineups, @members, @clusters, @retracted)

spec fn are_lined_up(
  lineups: Lineups,
  members: [Member],
  clusters: Clusters,
  retracted: Set<ArticleKey>,
) -> Bool {
  opaque
  (every at, member in members {
    member.wording < clusters.size()
      and lineups.has(clusters.story(member.wording))
      and (retracted.has(member.article.key)
        or is_in_lineup(lineups, clusters.story(member.wording), member.precedence(at)))
  })
    and every story: StoryId {
      every article: Precedence {
        if is_in_lineup(lineups, story, article) {
          members.get(article.position) is some(member)
            and member.precedence(article.position) == article
            and clusters.story(member.wording) == story
            and not retracted.has(member.article.key)
        }
      }
    }
}

spec fn is_in_lineup(lineups: Lineups, story: StoryId, article: Precedence) -> Bool {
  lineups.get(story) is some(lineup) and lineup.has(article)
}

pub fn Stories.new(threshold: Percent) -> Stories { Stories { clusters: Clusters(threshold) } }

pub spec fn Stories.is_blank(self) -> Bool {
  @members.is_empty() and @clusters.size() == 0 and @retracted.is_empty() and @corrected.is_empty()
}

pub spec fn Stories.has_article(self, key: ArticleKey) -> Bool {
  any member in @members { member.article.key == key }
}

// Whether both have the same articles, in the same stories.
pub spec fn Stories.has_articles_of(self, other: Stories) -> Bool {
  identical(@members, other.members) and identical(@clusters, other.clusters)
}

// Whether both have the same retractions and corrections.
pub spec fn Stories.has_notices_of(self, other: Stories) -> Bool {
  identical(@retracted, other.retracted) and identical(@corrected, other.corrected)
}

// Whether every earlier article is still here with its wording, and no story has been split.
pub spec fn Stories.has_grown_from(self, before: Stories) -> Bool {
  before.members.is_prefix_of(@members)
    and before.clusters.size() <= @clusters.size()
    and every first in 0..before.clusters.size() {
      @clusters.wording(first) == before.clusters.wording(first)
        and every second in 0..before.clusters.size() {
          if before.clusters.story(first) == before.clusters.story(second) {
            @clusters.story(first) == @clusters.story(second)
          }
        }
    }
}

// Whether there's one more article, and it's this one, under this wording.
pub spec fn Stories.has_gained(self, before: Stories, article: Article, wording: Wording) -> Bool {
  @members.size == before.members.size + 1
    and @members.last() is some(added)
    and added.article == article
    and @clusters.wording(added.wording) == wording
    and added.word_count == wording.word_count
}

// Whether the stories are as they were, or have gained one article that isn't retracted.
pub spec fn Stories.has_only_gained_live_articles(self, before: Stories) -> Bool {
  @has_articles_of(before)
    or (@members.size == before.members.size + 1
      and @members.last() is some(added)
      and not @retracted.has(added.article.key))
}

// Whether just the same articles stand in the story as before.
pub spec fn Stories.has_same_story(self, before: Stories, story: StoryId) -> Bool {
  before.members.is_prefix_of(@members) and every at, member in @members {
    @stands_in(member, story)
      == (at < before.members.size and before.stands_in(before.members[at], story))
  }
}

pub fn Stories.add(edit self, take article: Article, take wording: Wording) -> Placement {
  proved require not @has_article(article.key)

  // The article is kept as it came, under its own wording, and no other article changes.
  claim @members
    == old @members + [
      Member {
        article: old article,
        wording: result.wording,
        word_count: (old wording).word_count,
      },
    ]
  claim @clusters.wording(result.wording) == old wording
  claim every member in old @members {
    @clusters.wording(member.wording) == (old @clusters).wording(member.wording)
  }

  claim @has_grown_from(old self)

  // Every story that changes is named in the result.
  claim every story: StoryId {
    story == result.story or result.absorbed.has(story) or @has_same_story(old self, story)
  }

  word_count = wording.word_count
  placement = @clusters.add(wording)
  member = Member { article, wording: placement.wording, word_count }
  @positions[member.article.key] = @members.size
  merge_lineups(edit @lineups, placement)
  add_to_lineup(edit @lineups, placement.story, member, @members.size, @retracted)
  @members.push(member)
  placement
}

fn add_to_lineup(
  edit lineups: Lineups,
  story: StoryId,
  member: Member,
  position: Size,
  retracted: Set<ArticleKey>,
) {
  claim every other: StoryId {
    lineups.has(other) == (other == story or (old lineups).has(other))
  }

  claim every other: StoryId {
    every article: Precedence {
      is_in_lineup(lineups, other, article)
        == (is_in_lineup(old lineups, other, article)
          or (other == story
            and article == member.precedence(position)
            and not retracted.has(member.article.key)))
    }
  }

  edit lineup = lineups.get_or_insert(story, Lineup())
  if not retracted.has(member.article.key) { lineup.add(member.precedence(position)) }
}

// Moves the articles of the absorbed stories to the one that absorbed them.
fn merge_lineups(edit lineups: Lineups, placement: Placement) {
  proved require not placement.absorbed.has(placement.story)
  claim has_merged(lineups, old lineups, placement.absorbed, placement.story)

  for done, story in placement.absorbed {
    invariant has_merged(lineups, old lineups, placement.absorbed[..done], placement.story)

    if lineups.swap_remove(story) is some(lineup) {
      lineups.get_or_insert(placement.story, Lineup()).add_all(lineup)
    }
  }
}

spec fn has_merged(after: Lineups, before: Lineups, absorbed: [StoryId], into: StoryId) -> Bool {
  every story: StoryId {
    (after.has(story) or absorbed.has(story) or not before.has(story))
      and every article: Precedence {
        is_in_lineup(after, story, article)
          == if story == into {
            is_in_lineup(before, story, article)
              or any other in absorbed { is_in_lineup(before, other, article) }
          } else {
            is_in_lineup(before, story, article) and not absorbed.has(story)
          }
      }
  }
}

pub fn Stories.retract(edit self, key: ArticleKey) {
  // No story changes but the article's own.
  claim every story: StoryId { @story_of(key) == story or @has_same_story(old self, story) }

  @retracted.add(key)
  at = @positions.get(key) else return
  @lineups[@clusters.story(@members[at].wording)].remove(@members[at].precedence(at))
}

pub fn Stories.correct(edit self, key: ArticleKey, headline: Str) { @corrected[key] = headline }

// An article whose outlet isn't in `ranks` keeps its rank.
pub fn Stories.rerank(edit self, ranks: Map<Text, Rank>) {
  claim @is_reranked(old self, ranks)

  for edit member in @members {
    if ranks.get(member.article.key.outlet) is some(rank) { member.article.rank = rank }
  }

  @lineups = line_up(@members, @clusters, @retracted)
}

fn line_up(members: [Member], clusters: Clusters, retracted: Set<ArticleKey>) -> Lineups {
  proved require every member in members { member.wording < clusters.size() }
  claim are_lined_up(result, members, clusters, retracted)

  var lineups: Lineups = Map()
  for at, member in members {
    invariant are_lined_up(lineups, members[..at], clusters, retracted)

    add_to_lineup(edit lineups, clusters.story(member.wording), member, at, retracted)
  }

  lineups
}

// Whether the articles have their outlets' new ranks, and nothing else has changed.
pub spec fn Stories.is_reranked(self, before: Stories, ranks: Map<Text, Rank>) -> Bool {
  identical(@clusters, before.clusters)
    and @has_notices_of(before)
    and @members.size == before.members.size
    and every at, was in before.members {
      rank = ranks.get(was.article.key.outlet) else was.article.rank
      @members[at] == Member { ..was, article: Article { ..was.article, rank } }
    }
}

// The stories that haven't been absorbed, in number order.
pub fn Stories.numbers(self) -> List<StoryId> {
  claim result.is_sorted()
  claim every member in @members { result.has(@clusters.story(member.wording)) }

  @lineups.keys().sorted()
}

// Returns none if the article hasn't been added.
pub fn Stories.story_of(self, key: ArticleKey) -> StoryId? {
  @clusters.story(@members[try @positions.get(key)].wording)
}

// Returns none if the story has been absorbed, or all of its articles are retracted. In a tie the
// earlier article leads, so that one more copy doesn't change the headline.
pub fn Stories.card(self, story: StoryId) -> Card? {
  claim (result is none) == every member in @members { not @stands_in(member, story) }
  claim if result is some(card) { not @retracted.has(card.lead) }
  claim if result is some(card) {
    any at, lead in @members {
      @is_best(lead, story) and @beats_all_before(at, story) and @shows(card, lead.article)
    }
  }

  claim if result is some(card) {
    card.article_count == @members.count(member => @stands_in(member, story))
  }

  // No other card would do.
  claim every other: Card? {
    (result == other)
      == (@is_card_but_for_corrections(other, story)
        and not (other is some(card) and @has_old_headline(card)))
  }

  lineup = try @lineups.get(story)
  lead = @members[(try lineup.first()).position].article
  article_count = lineup.size()
  proof a_lineup_is_counted(self, story, lineup.articles(), @members.size)
  Card {
    lead: lead.key,
    url: lead.url,
    headline: @corrected.get(lead.key) else lead.headline,
    article_count,
  }
}

// Whether this is the story's card, except that it may have missed a correction of its headline.
pub spec fn Stories.is_card_but_for_corrections(self, shown: Card?, story: StoryId) -> Bool {
  card = shown else return every member in @members { not @stands_in(member, story) }
  card.article_count == @members.count(member => @stands_in(member, story))
    and any at, lead in @members {
      @is_best(lead, story)
        and @beats_all_before(at, story)
        and card.lead == lead.article.key
        and card.url == lead.article.url
        and (@corrected.has(card.lead) or card.headline == lead.article.headline)
    }
}

pub spec fn Stories.has_old_headline(self, card: Card) -> Bool {
  @corrected.get(card.lead) is some(headline) and headline != card.headline
}

pub proof fn an_untouched_story_keeps_its_card(
  before: Stories,
  after: Stories,
  story: StoryId,
  shown: Card?,
) {
  require after.has_same_story(before, story) and before.is_card_but_for_corrections(shown, story)
  require every key, _ in before.corrected { after.corrected.has(key) }

  claim after.is_card_but_for_corrections(shown, story)

  spec size = before.members.size
  prove after.members[size..].count(member => after.stands_in(member, story)) == 0
  count_same(
    before.members,
    member => after.stands_in(member, story),
    member => before.stands_in(member, story),
  )
}

spec fn Stories.stands_in(self, member: Member, story: StoryId) -> Bool {
  @clusters.story(member.wording) == story and not @retracted.has(member.article.key)
}

spec fn Stories.is_best(self, lead: Member, story: StoryId) -> Bool {
  @stands_in(lead, story) and every other in @members {
    if @stands_in(other, story) {
      lead.article.rank < other.article.rank
        or (lead.article.rank == other.article.rank and lead.word_count >= other.word_count)
    }
  }
}

// Whether no article that was added earlier is as good as the one at this position.
spec fn Stories.beats_all_before(self, at: Int, story: StoryId) -> Bool {
  @members.get(at) is some(lead) and every earlier in @members[..at] {
    if @stands_in(earlier, story) {
      lead.article.rank < earlier.article.rank
        or (lead.article.rank == earlier.article.rank and lead.word_count > earlier.word_count)
    }
  }
}

// Whether the card has the article's address, and exactly the latest headline that was sent for it.
spec fn Stories.shows(self, card: Card, article: Article) -> Bool {
  card.lead == article.key
    and card.url == article.url
    and card.headline
      == if @corrected.has(article.key) { @corrected[article.key] } else { article.headline }
}
