// Which wordings have each run. The top of search.stet explains its shelves and crowds.
import ./wording { WordingId }

// Names one of a run's shelves. The first has no size, and the crowd's go by how many runs their
// wordings have. Each keeps its wordings in the order that they were added.
pub data Shelf { run: u64, size: Size? }

type Crowd { count: Size = 0, by_size: Map<Size, List<WordingId>> = Map() }

pub type RunIndex {
  few: Size,
  first: Map<u64, List<WordingId>> = Map(),
  crowds: Map<u64, Crowd> = Map(),
}
  claim every run, _ in @crowds { @first.has(run) }

pub fn RunIndex.new(few: Size) -> RunIndex {
  claim every shelf: Shelf { result.on(shelf).is_empty() }

  RunIndex { few }
}

pub fn RunIndex.on(self, shelf: Shelf) -> [WordingId] {
  size = shelf.size else return @first.get(shelf.run) else []
  @crowds.get(shelf.run)?.by_size.get(size) else []
}

pub fn RunIndex.has(self, run: u64) -> Bool { @first.has(run) }

// Whether the wording, which has `size` runs, is shelved under this one.
pub spec fn RunIndex.is_shelved(self, run: u64, size: Size, id: WordingId) -> Bool {
  @on(Shelf { run, size: none }).has(id) or @on(Shelf { run, size }).has(id)
}

// How many wordings have the run.
pub fn RunIndex.count(self, run: u64) -> Int {
  first = @on(Shelf { run, size: none }).size
  if first < @few { first } else { first + (@crowds.get(run)?.count else 0) }
}

pub fn RunIndex.shelves(self, run: u64) -> List<Shelf> {
  claim every size: Size? {
    @on(Shelf { run, size }).is_empty() or result.has(Shelf { run, size })
  }

  var shelves: List<Shelf> = [Shelf { run, size: none }]
  crowd = @crowds.get(run) else return shelves
  for size, _ in crowd.by_size { shelves.push(Shelf { run, size }) }
  shelves
}

pub fn RunIndex.add(edit self, runs: [u64], id: WordingId) {
  claim every run in runs { @is_shelved(run, runs.size, id) }
  claim @has_only_gained(old self, id)

  for at, run in runs {
    invariant every done in runs[..at] { @is_shelved(done, runs.size, id) }
    invariant @has_only_gained(old self, id)

    @shelve(run, runs.size, id)
  }
}

fn RunIndex.shelve(edit self, run: u64, size: Size, id: WordingId) {
  claim @is_shelved(run, size, id) and @has_only_gained(old self, id)

  edit first = @first.get_or_insert(run, [])
  if first.size < @few { return first.push(id) }
  edit crowd = @crowds.get_or_insert(run, Crowd {})
  crowd.count += 1
  crowd.by_size.get_or_insert(size, []).push(id)
}

// Whether each shelf is as it was, but for this wording at its end.
pub spec fn RunIndex.has_only_gained(self, before: RunIndex, id: WordingId) -> Bool {
  every shelf: Shelf {
    before.on(shelf).is_prefix_of(@on(shelf))
      and every at in before.on(shelf).size..@on(shelf).size { @on(shelf)[at] == id }
  }
}
