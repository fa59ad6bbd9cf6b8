// Sorts wordings into stories. Two that are similar share a story, and so do two that are linked
// through others, so the order in which they arrive makes no difference.
part proofs/clusters

import ./run_index { RunIndex, Shelf }
import ./similarity {
  Percent, are_similar, is_similar, may_be_similar, shared_runs, similarity_is_mutual,
}
import ./wording { Wording }

pub type StoryId = Int

// A wording's position in `Clusters.stories`, which never changes.
pub type WordingId = Size

// The wordings on a shelf from one position up to another, which are known to share a story.
// Stories never split, so that stays true.
type Stretches = Map<(Shelf, Size), Size>

// A shelf that's shorter than this is quicker to walk through than to look up its stretches.
const long_shelf = 48

pub type Clusters {
  pub readonly threshold: Percent,
  stories: Map<Wording, StoryId> = Map(),
  index: RunIndex,
  stretches: Stretches = Map(),
  newest_story: StoryId = 0,
}
  // Similar wordings are never in two stories.
  claim every first, first_story in @stories {
    every second, second_story in @stories {
      if are_similar(first, second, @threshold) { first_story == second_story }
    }
  }
  claim every _, story in @stories { story <= @newest_story }
  // The index lists each wording under all of its runs, and lists nothing but wordings.
  claim every id, entry in @stories.entry_list() {
    every run in entry.key.runs { @index.is_shelved(run, entry.key.runs.size, id) }
  }
  claim every shelf: Shelf {
    every id in @index.on(shelf) { id < @stories.size }
  }
  claim are_stretches(@stretches, @index, @stories)
  claim every method { @threshold == old @threshold }

spec fn are_stretches(
  stretches: Stretches,
  index: RunIndex,
  stories: Map<Wording, StoryId>,
) -> Bool {
  every from, end in stretches { is_stretch(index.on(from.0), from.1, end, stories) }
}

spec fn is_stretch(ids: [WordingId], start: Int, end: Int, stories: Map<Wording, StoryId>) -> Bool {
  0 <= start < end <= ids.size and every at in start..end {
    ids[at] < stories.size
      and ids[start] < stories.size
      and stories.value_at(ids[at]) == stories.value_at(ids[start])
  }
}

// `absorbed` has the stories that turned out to be the same as `story`, and are now part of it.
pub data Placement { wording: WordingId, story: StoryId, absorbed: List<StoryId> = [] }

// A run is common once more than `few` wordings have it. That only affects speed and memory.
pub fn Clusters.new(threshold: Percent, few: Size = 256) -> Clusters {
  claim result.threshold == threshold and result.size() == 0

  Clusters { threshold, index: RunIndex(few) }
}

pub fn Clusters.size(self) -> Size { @stories.size }

pub fn Clusters.wording(self, id: WordingId) -> read Wording { @stories.key_at(id) }

pub fn Clusters.story(self, id: WordingId) -> StoryId {
  require id < @size()

  @stories.value_at(id)
}

// Whether the story's number is out of use for good.
pub spec fn Clusters.is_absorbed(self, story: StoryId) -> Bool {
  story <= @newest_story and every id in 0..@size() { @story(id) != story }
}

// Whether each number that had been used still stands for its own story, or for none.
pub spec fn Clusters.has_kept_numbers_of(self, before: Clusters) -> Bool {
  before.size() <= @size()
    and (every story: StoryId {
      if before.is_absorbed(story) { @is_absorbed(story) }
    })
    and every earlier in 0..before.size() {
      @story(earlier) == before.story(earlier) or @is_absorbed(before.story(earlier))
    }
}

pub fn Clusters.add(edit self, take wording: Wording) -> Placement {
  claim result.wording < @size() and @wording(result.wording) == old wording
  claim @story(result.wording) == result.story

  // Earlier wordings stay where they were, unless their whole story is absorbed.
  claim @size() >= (old self).size()
  claim every id in 0..(old self).size() {
    @wording(id) == (old self).wording(id)
      and @story(id)
        == if result.absorbed.has((old self).story(id)) {
          result.story
        } else {
          (old self).story(id)
        }
  }

  // Nothing but similarity puts wordings together. One that's similar to none starts a new story.
  claim (old self).has_similar(old wording, result.story)
    or (result.absorbed.is_empty()
      and every id in 0..(old self).size() { (old self).story(id) < result.story })
  claim every story in result.absorbed {
    (old self).has_similar(old wording, story) and result.story < story
  }

  // An absorbed story's number is never used again.
  claim every story: StoryId {
    if (old self).is_absorbed(story) or result.absorbed.has(story) { @is_absorbed(story) }
  }

  // No wording but this one is added.
  claim every id in (old self).size()..@size() { id == result.wording }

  if @stories.position(wording) is some(id) { return Placement { wording: id, story: @story(id) } }

  var absorbed = @similar_stories(wording)
  spec before = self
  if absorbed.is_empty() { @newest_story += 1 }
  story = if absorbed.is_empty() { @newest_story } else { absorbed.remove(0) }
  if not absorbed.is_empty() { merge_stories(edit @stories, absorbed, story) }

  id = @stories.size
  @index.add(wording.runs, id)
  prove every other in 0..id {
    if are_similar(wording, before.wording(other), @threshold) { @stories.value_at(other) == story }
  }

  prove every other in 0..id {
    if are_similar(before.wording(other), wording, @threshold) { @stories.value_at(other) == story }
  } by {
    similarity_is_mutual(wording, before.wording(other), @threshold)
  }

  @stories[wording] = story
  Placement { wording: id, story, absorbed }
}

fn merge_stories(edit stories: Map<Wording, StoryId>, absorbed: [StoryId], into: StoryId) {
  claim stories.size == old stories.size
  claim every id in 0..stories.size {
    stories.key_at(id) == (old stories).key_at(id)
      and stories.value_at(id)
        == if absorbed.has((old stories).value_at(id)) { into } else { (old stories).value_at(id) }
  }

  for id in 0..stories.size {
    if absorbed.has(stories.value_at(id)) { stories.value_at(id) = into }
  }
}

// Whether any of the story's wordings is similar to this one.
pub spec fn Clusters.has_similar(self, wording: Wording, story: StoryId) -> Bool {
  any id in 0..@size() {
    @story(id) == story and are_similar(wording, @wording(id), @threshold)
  }
}

// What a search has learned so far. `unlike` has the wordings that turned out not to be similar.
type Search { found: Set<StoryId> = Set(), unlike: Set<WordingId> = Set(), stretches: Stretches }

spec fn Clusters.is_sound(self, search: Search, wording: Wording) -> Bool {
  are_stretches(search.stretches, @index, @stories)
    and (every story in search.found { @has_similar(wording, story) })
    and every id in search.unlike {
      id < @size() and not are_similar(wording, @wording(id), @threshold)
    }
}

// Whether the search has this wording's story, if it's similar and shares at most `most_shared`
// runs.
spec fn Clusters.is_covered(
  self,
  search: Search,
  wording: Wording,
  id: WordingId,
  most_shared: Int,
) -> Bool {
  id >= @size()
    or search.found.has(@story(id))
    or not are_similar(wording, @wording(id), @threshold)
    or shared_runs(wording.runs, @wording(id).runs) > most_shared
}

// Returns the oldest story first.
//
// With its known runs in order from the commonest, a wording that has the run at `at`, and no
// rarer one, shares at most `at + 1`. Any other is found under a rarer run. So a text that's in
// every article, such as a paywall's, only leads to the wordings that it could make similar by
// itself.
fn Clusters.similar_stories(edit self, wording: Wording) -> List<StoryId> {
  claim identical(self, Clusters { ..old self, stretches: @stretches })
  claim every story in result { @has_similar(wording, story) }
  claim every id in 0..@size() {
    if are_similar(wording, @wording(id), @threshold) { result.has(@story(id)) }
  }

  claim every at in 1..result.size { result[0] < result[at] }

  var known = wording.runs.filter(run => @index.has(run))
  known.sort_by_int(run => -@index.count(run))

  var search = Search { stretches: replace(edit @stretches, Map()) }
  for at, run in known {
    invariant @is_sound(search, wording)
    invariant every done in 0..at {
      every id in 0..@size() {
        if @index.is_shelved(known[done], @wording(id).runs.size, id) {
          @is_covered(search, wording, id, done + 1)
        }
      }
    }

    @search_run(edit search, wording, run, at + 1)
  }

  prove every id in 0..@size() {
    if are_similar(wording, @wording(id), @threshold) { search.found.has(@story(id)) }
  } by {
    the_rarest_shared_run_is_searched(@index, wording, @wording(id), @threshold, id, known)
  }

  Search { found, stretches, .. } = take search
  @stretches = stretches
  found.keys().sorted()
}

fn Clusters.search_run(self, edit search: Search, wording: Wording, run: u64, most_shared: Size) {
  proved require @is_sound(search, wording)
  claim @is_sound(search, wording) and search.found.has_all(old search.found)
  claim every id in 0..@size() {
    if @index.is_shelved(run, @wording(id).runs.size, id) {
      @is_covered(search, wording, id, most_shared)
    }
  }

  if not may_be_similar(wording, most_shared, most_shared, @threshold) { return }

  shelves = @index.shelves(run)
  for at, shelf in shelves {
    invariant @is_sound(search, wording) and search.found.has_all(old search.found)
    invariant every id in 0..@size() {
      every done in shelves[..at] {
        if @index.on(done).has(id) and (done.size is none or done.size == @wording(id).runs.size) {
          @is_covered(search, wording, id, most_shared)
        }
      }
    }

    if shelf.size is some(size) and not may_be_similar(wording, size, most_shared, @threshold) {
      continue
    }

    @search_shelf(edit search, wording, shelf, most_shared)
  }
}

fn Clusters.search_shelf(
  self,
  edit search: Search,
  wording: Wording,
  shelf: Shelf,
  most_shared: Size,
) {
  proved require @is_sound(search, wording)
  claim @is_sound(search, wording) and search.found.has_all(old search.found)
  claim every id in @index.on(shelf) { @is_covered(search, wording, id, most_shared) }

  ids = @index.on(shelf)
  var at = 0
  while at < ids.size {
    invariant every done in 0..at { @is_covered(search, wording, ids[done], most_shared) }

    if @compare(edit search, wording, ids[at], most_shared) and ids.size >= long_shelf {
      at = @pass_story(edit search.stretches, shelf, at)
    } else {
      at += 1
    }
  }
}

// Returns whether the story of wording `id` has been found, by that wording or by an earlier one.
fn Clusters.compare(
  self,
  edit search: Search,
  wording: Wording,
  id: WordingId,
  most_shared: Size,
) -> Bool {
  proved require id < @size() and @is_sound(search, wording)
  claim @is_sound(search, wording) and search.found.has_all(old search.found)
  claim @is_covered(search, wording, id, most_shared) and result == search.found.has(@story(id))

  if search.found.has(@story(id)) { return true }
  other = @wording(id)
  if not may_be_similar(wording, other.runs.size, most_shared, @threshold)
      or search.unlike.has(id) {
    return false
  }

  matches = is_similar(wording, other, @threshold)
  if matches { search.found.add(@story(id)) } else { search.unlike.add(id) }
  matches
}

// Returns the position of the next wording on the shelf that's in another story. That's remembered,
// so that a large story isn't walked through again by each article that joins it.
fn Clusters.pass_story(self, edit stretches: Stretches, shelf: Shelf, start: Size) -> Size {
  proved require start < @index.on(shelf).size and are_stretches(stretches, @index, @stories)
  claim is_stretch(@index.on(shelf), start, result, @stories)
  claim are_stretches(stretches, @index, @stories)

  ids = @index.on(shelf)
  var end = stretches.get((shelf, start)) else start + 1
  while end < ids.size and @story(ids[end]) == @story(ids[start]) {
    invariant is_stretch(ids, start, end, @stories)

    end = stretches.get((shelf, end)) else end + 1
  }

  if end > start + 1 { stretches[(shelf, start)] = end }
  end
}

pub proof fn the_same_runs_have_one_story(clusters: Clusters, first: WordingId, second: WordingId) {
  require first < clusters.size(), second < clusters.size()
  require clusters.wording(first).runs == clusters.wording(second).runs

  claim clusters.story(first) == clusters.story(second)
}
