// Sorts wordings into stories. Two that are similar share a story, and so do two that are linked
// through others, so the order in which they arrive makes no difference.
import ./wording { Percent, Wording }

pub type StoryId = Int

// A wording's position in `Clusters.stories`, which never changes.
pub type WordingId = Size

pub type Clusters {
  threshold: Percent,
  stories: Map<Wording, StoryId> = Map(),
  wordings_by_run: Map<u64, List<WordingId>> = Map(),
  newest_story: StoryId = 0,
}

// `absorbed` has the stories that turned out to be the same as `story`, and are now part of it.
pub data Placement { wording: WordingId, story: StoryId, absorbed: List<StoryId> = [] }

pub fn Clusters.new(threshold: Percent) -> Clusters { Clusters { threshold } }

pub fn Clusters.size(self) -> Size { @stories.size }

pub fn Clusters.wording(self, id: WordingId) -> read Wording { @stories.key_at(id) }

pub fn Clusters.story(self, id: WordingId) -> StoryId {
  require id < @size()

  @stories.value_at(id)
}

pub fn Clusters.add(edit self, take wording: Wording) -> Placement {
  claim result.wording < @size() and @wording(result.wording) == old wording
  claim @story(result.wording) == result.story

  // Earlier wordings stay where they were, unless their whole story is absorbed.
  claim @size() >= (old self).size()
  claim every id in 0..(old self).size() {
    @wording(id) == (old self).wording(id)
      and @story(id)
        == if result.absorbed.has((old self).story(id)) {
          result.story
        } else {
          (old self).story(id)
        }
  }

  if @stories.position(wording) is some(id) { return Placement { wording: id, story: @story(id) } }

  var absorbed = @similar_stories(wording)
  if absorbed.is_empty() { @newest_story += 1 }
  story = if absorbed.is_empty() { @newest_story } else { absorbed.remove(0) }
  if not absorbed.is_empty() {
    for id in 0..@stories.size {
      if absorbed.has(@stories.value_at(id)) { @stories.value_at(id) = story }
    }
  }

  id = @stories.size
  for run in wording.runs { @wordings_by_run.get_or_insert(run, []).push(id) }
  @stories[wording] = story
  Placement { wording: id, story, absorbed }
}

// Returns the oldest story first.
fn Clusters.similar_stories(self, wording: Wording) -> List<StoryId> {
  var found = Set<StoryId>()
  for id in @candidates(wording) {
    if not found.has(@story(id)) and wording.is_similar(@wording(id), @threshold) {
      found.add(@story(id))
    }
  }

  found.keys().sorted()
}

// A similar wording has more than `threshold` percent of this one's runs, so that many can be left
// out of the search and it's still found. Leaving out the commonest keeps a phrase that's in every
// article, such as a copyright line, from making every article a candidate.
fn Clusters.candidates(self, wording: Wording) -> Set<WordingId> {
  left_out = wording.runs.size * @threshold / 100
  var known = wording.runs.filter_map(run => @wordings_by_run.position(run))
  known.sort_by_int(at => -@wordings_by_run.value_at(at).size)

  var candidates = Set<WordingId>()
  for rank, at in known {
    if rank >= left_out { candidates.extend(@wordings_by_run.value_at(at)) }
  }

  candidates
}

pub proof fn one_wording_has_one_story(clusters: Clusters, first: WordingId, second: WordingId) {
  require first < clusters.size(), second < clusters.size()
  require clusters.wording(first) == clusters.wording(second)

  claim clusters.story(first) == clusters.story(second)
}
