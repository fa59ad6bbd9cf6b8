// Finds the stories that a new wording is similar to, without comparing it with every other. It's
// proved to find just those stories, so all that's here is for speed.
//
// Similar wordings share a run, so the index (run_index.stet) keeps a *shelf* of the wordings that
// have each run, and only the shelves of the new wording's runs are searched. But a text that's in
// every article, such as a paywall's, would put the whole day on a shelf. Three things prevent that
// from being slow:
//
// - The runs are put in order, from the commonest. A wording only has to be found under the rarest
//   run that it shares. If that's the nth, it shares at most n, which is called `most_shared`. That
//   is often too few to be similar, and then the run is passed over.
// - Only a run's first few wordings go on its first shelf. The rest are its *crowd*, which has a
//   shelf for each size of wording. So all those that are too long or too short to be similar, with
//   `most_shared` runs, are passed over at once.
// - Once a story is found, its other wordings don't matter. A *stretch* is a part of a shelf that's
//   known to be all in one story, and is remembered so that later searches can jump over it.
part of clusters

// How many wordings go on a run's first shelf. A crowd costs memory, so this is well above the
// dozens of copies that one report has: at 16, a day from 30 outlets took over twice the memory.
// But the first shelf can't be passed over by size, so it should be short. The exact number matters
// little.
const usual_few = 256

// A shelf that's shorter than this is quicker to walk through than to look up its stretches.
const long_shelf = 48

// The wordings on a shelf from one position up to another, which are known to share a story.
// Stories never split, so that stays true.
type Stretches = Map<(Shelf, Size), Size>

spec fn are_stretches(
  stretches: Stretches,
  index: RunIndex,
  stories: Map<Wording, StoryId>,
) -> Bool {
  every from, end in stretches { is_stretch(index.on(from.0), from.1, end, stories) }
}

spec fn is_stretch(ids: [WordingId], start: Int, end: Int, stories: Map<Wording, StoryId>) -> Bool {
  0 <= start < end <= ids.size and every at in start..end {
    ids[at] < stories.size
      and ids[start] < stories.size
      and stories.value_at(ids[at]) == stories.value_at(ids[start])
  }
}

// What a search has learned so far. `unlike` has the wordings that turned out not to be similar.
type Search { found: Set<StoryId> = Set(), unlike: Set<WordingId> = Set(), stretches: Stretches }

// Whether all that the search has learned is true.
spec fn Clusters.is_sound(self, search: Search, wording: Wording) -> Bool {
  are_stretches(search.stretches, @index, @stories)
    and (every story in search.found { @has_similar(wording, story) })
    and every id in search.unlike {
      id < @size() and not are_similar(wording, @wording(id), @threshold)
    }
}

// Whether the search has this wording's story, if it's similar and shares at most `most_shared`
// runs.
spec fn Clusters.is_covered(
  self,
  search: Search,
  wording: Wording,
  id: WordingId,
  most_shared: Int,
) -> Bool {
  id >= @size()
    or search.found.has(@story(id))
    or not are_similar(wording, @wording(id), @threshold)
    or shared_runs(wording.runs, @wording(id).runs) > most_shared
}

// Returns the oldest story first.
fn Clusters.similar_stories(edit self, wording: Wording) -> List<StoryId> {
  claim identical(self, Clusters { ..old self, stretches: @stretches })
  claim every story in result { @has_similar(wording, story) }
  claim every id in 0..@size() {
    if are_similar(wording, @wording(id), @threshold) { result.has(@story(id)) }
  }

  claim every at in 1..result.size { result[0] < result[at] }

  var known = wording.runs.filter(run => @index.has(run))
  known.sort_by_int(run => -@index.count(run))

  var search = Search { stretches: replace(edit @stretches, Map()) }
  for at, run in known {
    invariant @is_sound(search, wording)
    invariant every done in 0..at {
      every id in 0..@size() {
        if @index.is_shelved(known[done], @wording(id).runs.size, id) {
          @is_covered(search, wording, id, done + 1)
        }
      }
    }

    @search_run(edit search, wording, run, at + 1)
  }

  prove every id in 0..@size() {
    if are_similar(wording, @wording(id), @threshold) { search.found.has(@story(id)) }
  } by {
    the_rarest_shared_run_is_searched(@index, wording, @wording(id), @threshold, id, known)
  }

  Search { found, stretches, .. } = take search
  @stretches = stretches
  found.keys().sorted()
}

fn Clusters.search_run(self, edit search: Search, wording: Wording, run: u64, most_shared: Size) {
  proved require @is_sound(search, wording)
  claim @is_sound(search, wording) and search.found.has_all(old search.found)
  claim every id in 0..@size() {
    if @index.is_shelved(run, @wording(id).runs.size, id) {
      @is_covered(search, wording, id, most_shared)
    }
  }

  if not may_be_similar(wording, most_shared, most_shared, @threshold) { return }

  shelves = @index.shelves(run)
  for at, shelf in shelves {
    invariant @is_sound(search, wording) and search.found.has_all(old search.found)
    invariant every id in 0..@size() {
      every done in shelves[..at] {
        if @index.on(done).has(id) and (done.size is none or done.size == @wording(id).runs.size) {
          @is_covered(search, wording, id, most_shared)
        }
      }
    }

    if shelf.size is some(size) and not may_be_similar(wording, size, most_shared, @threshold) {
      continue
    }

    @search_shelf(edit search, wording, shelf, most_shared)
  }
}

fn Clusters.search_shelf(
  self,
  edit search: Search,
  wording: Wording,
  shelf: Shelf,
  most_shared: Size,
) {
  proved require @is_sound(search, wording)
  claim @is_sound(search, wording) and search.found.has_all(old search.found)
  claim every id in @index.on(shelf) { @is_covered(search, wording, id, most_shared) }

  ids = @index.on(shelf)
  var at = 0
  while at < ids.size {
    invariant every done in 0..at { @is_covered(search, wording, ids[done], most_shared) }

    if @compare(edit search, wording, ids[at], most_shared) and ids.size >= long_shelf {
      at = @pass_story(edit search.stretches, shelf, at)
    } else {
      at += 1
    }
  }
}

// Returns whether the story of wording `id` has been found, by that wording or by an earlier one.
fn Clusters.compare(
  self,
  edit search: Search,
  wording: Wording,
  id: WordingId,
  most_shared: Size,
) -> Bool {
  proved require id < @size() and @is_sound(search, wording)
  claim @is_sound(search, wording) and search.found.has_all(old search.found)
  claim @is_covered(search, wording, id, most_shared) and result == search.found.has(@story(id))

  if search.found.has(@story(id)) { return true }
  other = @wording(id)
  if not may_be_similar(wording, other.runs.size, most_shared, @threshold)
      or search.unlike.has(id) {
    return false
  }

  matches = is_similar(wording, other, @threshold)
  if matches { search.found.add(@story(id)) } else { search.unlike.add(id) }
  matches
}

// Returns the position of the next wording on the shelf that's in another story. That's remembered,
// so that a large story isn't walked through again by each article that joins it.
fn Clusters.pass_story(self, edit stretches: Stretches, shelf: Shelf, start: Size) -> Size {
  proved require start < @index.on(shelf).size and are_stretches(stretches, @index, @stories)
  claim is_stretch(@index.on(shelf), start, result, @stories)
  claim are_stretches(stretches, @index, @stories)

  ids = @index.on(shelf)
  var end = stretches.get((shelf, start)) else start + 1
  while end < ids.size and @story(ids[end]) == @story(ids[start]) {
    invariant is_stretch(ids, start, end, @stories)

    end = stretches.get((shelf, end)) else end + 1
  }

  if end > start + 1 { stretches[(shelf, start)] = end }
  end
}
