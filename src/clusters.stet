// Sorts wordings into stories. Two that are similar share a story, and so do two that are linked
// through others, so the order in which they arrive makes no difference. A wording that's similar
// to none starts a story, and one that's similar to several stories merges them into the oldest.
//
// search.stet finds the similar stories. `index` and `stretches` only serve that search.
part search, proofs/search

import ./run_index { RunIndex, Shelf }
import ./similarity {
  Percent, are_similar, is_similar, may_be_similar, shared_runs, similarity_is_mutual,
}
import ./wording { Wording, WordingId }

pub type StoryId = Int

pub type Clusters {
  pub readonly threshold: Percent,
  stories: Map<Wording, StoryId> = Map(),
  index: RunIndex,
  stretches: Stretches = Map(),
  newest_story: StoryId = 0,
}
  // Similar wordings are never in two stories.
  claim every first, first_story in @stories {
    every second, second_story in @stories {
      if are_similar(first, second, @threshold) { first_story == second_story }
    }
  }
  claim every _, story in @stories { story <= @newest_story }
  // Each wording is shelved under all of its runs, and nothing but wordings is shelved.
  claim every id, entry in @stories.entry_list() {
    every run in entry.key.runs { @index.is_shelved(run, entry.key.runs.size, id) }
  }
  claim every shelf: Shelf {
    every id in @index.on(shelf) { id < @stories.size }
  }
  claim are_stretches(@stretches, @index, @stories)
  claim every method { @threshold == old @threshold }

// `absorbed` has the stories that turned out to be the same as `story`, and are now part of it.
pub data Placement { wording: WordingId, story: StoryId, absorbed: List<StoryId> = [] }

// `few` only affects speed and memory. Tests lower it, to reach every part of the search.
pub fn Clusters.new(threshold: Percent, few: Size = usual_few) -> Clusters {
  claim result.threshold == threshold and result.size() == 0

  Clusters { threshold, index: RunIndex(few) }
}

pub fn Clusters.size(self) -> Size { @stories.size }

pub fn Clusters.wording(self, id: WordingId) -> read Wording { @stories.key_at(id) }

pub fn Clusters.story(self, id: WordingId) -> StoryId {
  require id < @size()

  @stories.value_at(id)
}

// Whether the story's number is out of use for good.
pub spec fn Clusters.is_absorbed(self, story: StoryId) -> Bool {
  story <= @newest_story and every id in 0..@size() { @story(id) != story }
}

// Whether each number that had been used still stands for its own story, or for none.
pub spec fn Clusters.has_kept_numbers_of(self, before: Clusters) -> Bool {
  before.size() <= @size()
    and (every story: StoryId {
      if before.is_absorbed(story) { @is_absorbed(story) }
    })
    and every earlier in 0..before.size() {
      @story(earlier) == before.story(earlier) or @is_absorbed(before.story(earlier))
    }
}

pub fn Clusters.add(edit self, take wording: Wording) -> Placement {
  claim result.wording < @size() and @wording(result.wording) == old wording
  claim @story(result.wording) == result.story

  // Earlier wordings stay where they were, unless their whole story is absorbed.
  claim @size() >= (old self).size()
  claim every id in 0..(old self).size() {
    @wording(id) == (old self).wording(id)
      and @story(id)
        == if result.absorbed.has((old self).story(id)) {
          result.story
        } else {
          (old self).story(id)
        }
  }

  // Nothing but similarity puts wordings together. One that's similar to none starts a new story.
  claim (old self).has_similar(old wording, result.story)
    or (result.absorbed.is_empty()
      and every id in 0..(old self).size() { (old self).story(id) < result.story })
  claim every story in result.absorbed {
    (old self).has_similar(old wording, story) and result.story < story
  }

  // An absorbed story's number is never used again.
  claim every story: StoryId {
    if (old self).is_absorbed(story) or result.absorbed.has(story) { @is_absorbed(story) }
  }

  // No wording but this one is added.
  claim every id in (old self).size()..@size() { id == result.wording }

  if @stories.position(wording) is some(id) { return Placement { wording: id, story: @story(id) } }

  var absorbed = @similar_stories(wording)
  spec before = self
  if absorbed.is_empty() { @newest_story += 1 }
  story = if absorbed.is_empty() { @newest_story } else { absorbed.remove(0) }
  if not absorbed.is_empty() { merge_stories(edit @stories, absorbed, story) }

  id = @stories.size
  @index.add(wording.runs, id)
  prove every other in 0..id {
    if are_similar(wording, before.wording(other), @threshold) { @stories.value_at(other) == story }
  }

  prove every other in 0..id {
    if are_similar(before.wording(other), wording, @threshold) { @stories.value_at(other) == story }
  } by {
    similarity_is_mutual(wording, before.wording(other), @threshold)
  }

  @stories[wording] = story
  Placement { wording: id, story, absorbed }
}

fn merge_stories(edit stories: Map<Wording, StoryId>, absorbed: [StoryId], into: StoryId) {
  claim stories.size == old stories.size
  claim every id in 0..stories.size {
    stories.key_at(id) == (old stories).key_at(id)
      and stories.value_at(id)
        == if absorbed.has((old stories).value_at(id)) { into } else { (old stories).value_at(id) }
  }

  for id in 0..stories.size {
    if absorbed.has(stories.value_at(id)) { stories.value_at(id) = into }
  }
}

// Whether any of the story's wordings is similar to this one.
pub spec fn Clusters.has_similar(self, wording: Wording, story: StoryId) -> Bool {
  any id in 0..@size() {
    @story(id) == story and are_similar(wording, @wording(id), @threshold)
  }
}

pub proof fn the_same_runs_have_one_story(clusters: Clusters, first: WordingId, second: WordingId) {
  require first < clusters.size(), second < clusters.size()
  require clusters.wording(first).runs == clusters.wording(second).runs

  claim clusters.story(first) == clusters.story(second)
}
