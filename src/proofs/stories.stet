// Why `Stories.card` can use a story's lineup, in place of a count of every article.
part of stories

// Among the first `count` articles, those in a story's lineup are those that stand in it.
proof fn a_lineup_is_counted(stories: Stories, story: StoryId, lineup: [Precedence], count: Size) {
  decreases count
  require count <= stories.members.size
  require lineup.all_distinct(article => article)
  require every article: Precedence {
    lineup.has(article) == is_in_lineup(stories.lineups, story, article)
  }

  claim lineup.count(article => article.position < count)
    == stories.members[..count].count(member => stories.stands_in(member, story))

  if count > 0 {
    a_lineup_is_counted(stories, story, lineup, count - 1)
    if lineup.find(stories.members[count - 1].precedence(count - 1)) is some(at) {
      count_differs_at(lineup, at, it => it.position < count, it => it.position < count - 1)
    } else {
      count_same(lineup, it => it.position < count, it => it.position < count - 1)
    }
  }
}
