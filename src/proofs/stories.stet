// Why `Stories.standing_in` can use its index, in place of a search of every article.
part of stories

// Among the first `count` articles, picking a story's positions in order is the same as a search.
proof fn picking_is_filtering(stories: Stories, story: StoryId, positions: [Size], count: Size) {
  decreases count
  require count <= stories.members.size
  require every later in 0..positions.size {
    every earlier in 0..later { positions[earlier] < positions[later] }
  }

  require every at in positions {
    at < count and stories.clusters.story(stories.members[at].wording) == story
  }

  require every at in 0..count {
    if stories.clusters.story(stories.members[at].wording) == story { positions.has(at) }
  }

  claim positions
      .filter(at => not stories.retracted.has(stories.members[at].article.key))
      .map(at => stories.members[at])
    == stories.members[..count].filter(member => stories.stands_in(member, story))

  if count > 0 {
    is_in_story = stories.clusters.story(stories.members[count - 1].wording) == story
    picking_is_filtering(stories, story, positions[..positions.size - Int(is_in_story)], count - 1)
  }
}
