// Sorts wordings into stories. Two that are similar share a story, and so do two that are linked
// through others, so the order in which they arrive makes no difference.
part proofs/clusters

import ./wording { Percent, Wording, are_similar, shared_runs, similarity_is_mutual }

pub type StoryId = Int

// A wording's position in `Clusters.stories`, which never changes.
pub type WordingId = Size

type RunIndex = Map<u64, List<WordingId>>

pub type Clusters {
  pub readonly threshold: Percent,
  stories: Map<Wording, StoryId> = Map(),
  wordings_by_run: RunIndex = Map(),
  newest_story: StoryId = 0,
}
  // Similar wordings are never in two stories.
  claim every first, first_story in @stories {
    every second, second_story in @stories {
      if are_similar(first, second, @threshold) { first_story == second_story }
    }
  }
  claim every _, story in @stories { story <= @newest_story }
  // The index lists each wording under all of its runs, and lists nothing but wordings.
  claim every id, entry in @stories.entry_list() {
    every run in entry.key.runs { is_listed(@wordings_by_run, run, id) }
  }
  claim every _, ids in @wordings_by_run {
    every id in ids { id < @stories.size }
  }
  claim every method { @threshold == old @threshold }

spec fn is_listed(index: RunIndex, run: u64, id: WordingId) -> Bool {
  index.get(run) is some(ids) and ids.has(id)
}

// `absorbed` has the stories that turned out to be the same as `story`, and are now part of it.
pub data Placement { wording: WordingId, story: StoryId, absorbed: List<StoryId> = [] }

pub fn Clusters.new(threshold: Percent) -> Clusters {
  claim result.threshold == threshold and result.size() == 0

  Clusters { threshold }
}

pub fn Clusters.size(self) -> Size { @stories.size }

pub fn Clusters.wording(self, id: WordingId) -> read Wording { @stories.key_at(id) }

pub fn Clusters.story(self, id: WordingId) -> StoryId {
  require id < @size()

  @stories.value_at(id)
}

// Whether the story's number is out of use for good.
pub spec fn Clusters.is_absorbed(self, story: StoryId) -> Bool {
  story <= @newest_story and every id in 0..@size() { @story(id) != story }
}

// Whether each number that had been used still stands for its own story, or for none.
pub spec fn Clusters.has_kept_numbers_of(self, before: Clusters) -> Bool {
  before.size() <= @size()
    and (every story: StoryId {
      if before.is_absorbed(story) { @is_absorbed(story) }
    })
    and every earlier in 0..before.size() {
      @story(earlier) == before.story(earlier) or @is_absorbed(before.story(earlier))
    }
}

pub fn Clusters.add(edit self, take wording: Wording) -> Placement {
  claim result.wording < @size() and @wording(result.wording) == old wording
  claim @story(result.wording) == result.story

  // Earlier wordings stay where they were, unless their whole story is absorbed.
  claim @size() >= (old self).size()
  claim every id in 0..(old self).size() {
    @wording(id) == (old self).wording(id)
      and @story(id)
        == if result.absorbed.has((old self).story(id)) {
          result.story
        } else {
          (old self).story(id)
        }
  }

  // Nothing but similarity puts wordings together. One that's similar to none starts a new story.
  claim (old self).has_similar(old wording, result.story)
    or (result.absorbed.is_empty()
      and every id in 0..(old self).size() { (old self).story(id) < result.story })
  claim every story in result.absorbed {
    (old self).has_similar(old wording, story) and result.story < story
  }

  // An absorbed story's number is never used again.
  claim every story: StoryId {
    if (old self).is_absorbed(story) or result.absorbed.has(story) { @is_absorbed(story) }
  }

  // No wording but this one is added.
  claim every id in (old self).size()..@size() { id == result.wording }

  if @stories.position(wording) is some(id) { return Placement { wording: id, story: @story(id) } }

  var absorbed = @similar_stories(wording)
  spec before = self
  if absorbed.is_empty() { @newest_story += 1 }
  story = if absorbed.is_empty() { @newest_story } else { absorbed.remove(0) }
  if not absorbed.is_empty() { merge_stories(edit @stories, absorbed, story) }

  id = @stories.size
  list_runs(edit @wordings_by_run, wording.runs, id)
  prove every other in 0..id {
    if are_similar(wording, before.wording(other), @threshold) { @stories.value_at(other) == story }
  }

  prove every other in 0..id {
    if are_similar(before.wording(other), wording, @threshold) { @stories.value_at(other) == story }
  } by {
    similarity_is_mutual(wording, before.wording(other), @threshold)
  }

  @stories[wording] = story
  Placement { wording: id, story, absorbed }
}

fn merge_stories(edit stories: Map<Wording, StoryId>, absorbed: [StoryId], into: StoryId) {
  claim stories.size == old stories.size
  claim every id in 0..stories.size {
    stories.key_at(id) == (old stories).key_at(id)
      and stories.value_at(id)
        == if absorbed.has((old stories).value_at(id)) { into } else { (old stories).value_at(id) }
  }

  for id in 0..stories.size {
    if absorbed.has(stories.value_at(id)) { stories.value_at(id) = into }
  }
}

fn list_runs(edit index: RunIndex, runs: [u64], id: WordingId) {
  claim every run in runs { is_listed(index, run, id) }
  claim every run, ids in old index {
    every other in ids { is_listed(index, run, other) }
  }

  claim every run, ids in index {
    every other in ids { other == id or is_listed(old index, run, other) }
  }

  for run in runs { index.get_or_insert(run, []).push(id) }
}

// Whether any of the story's wordings is similar to this one.
pub spec fn Clusters.has_similar(self, wording: Wording, story: StoryId) -> Bool {
  any id in 0..@size() {
    @story(id) == story and are_similar(wording, @wording(id), @threshold)
  }
}

// Returns the oldest story first.
fn Clusters.similar_stories(self, wording: Wording) -> List<StoryId> {
  claim every story in result { @has_similar(wording, story) }
  claim every id in 0..@size() {
    if are_similar(wording, @wording(id), @threshold) { result.has(@story(id)) }
  }

  claim every at in 1..result.size { result[0] < result[at] }

  var found = Set<StoryId>()
  candidates = @candidates(wording)
  for id in candidates {
    invariant every story in found { @has_similar(wording, story) }
    invariant every done in candidates {
      if not _rest.has(done) and are_similar(wording, @wording(done), @threshold) {
        found.has(@story(done))
      }
    }

    if not found.has(@story(id)) and wording.is_similar(@wording(id), @threshold) {
      found.add(@story(id))
    }
  }

  found.keys().sorted()
}

// A similar wording has more than `threshold` percent of this one's runs, so that many can be left
// out of the search and it's still found. Leaving out the commonest keeps a phrase that's in every
// article, such as a copyright line, from making every article a candidate.
fn Clusters.candidates(self, wording: Wording) -> Set<WordingId> {
  claim every id in result { id < @size() }
  claim every id in 0..@size() {
    if are_similar(wording, @wording(id), @threshold) { result.has(id) }
  }

  left_out = wording.runs.size * @threshold / 100
  var known = wording.runs.filter_map(run => @wordings_by_run.position(run))
  known.sort_by_int(at => -@wordings_by_run.value_at(at).size)

  var candidates = Set<WordingId>()
  for rank, at in known {
    invariant every id in candidates { id < @size() }
    invariant every done in left_out..rank {
      every id in @wordings_by_run.value_at(known[done]) { candidates.has(id) }
    }

    if rank >= left_out { candidates.extend(@wordings_by_run.value_at(at)) }
  }

  prove every id in 0..@size() {
    if are_similar(wording, @wording(id), @threshold) { candidates.has(id) }
  } by {
    enough_runs_are_shared(wording, @wording(id), @threshold)
    a_shared_run_is_searched(@wordings_by_run, wording.runs, @wording(id).runs, id, known, left_out)
  }

  candidates
}

pub proof fn the_same_runs_have_one_story(clusters: Clusters, first: WordingId, second: WordingId) {
  require first < clusters.size(), second < clusters.size()
  require clusters.wording(first).runs == clusters.wording(second).runs

  claim clusters.story(first) == clusters.story(second)
}
