// Why `Clusters.similar_stories` can leave most wordings out of its search.
part of clusters

// In any order of the known runs, the last that leads to wording `id` comes after all that it
// shares.
proof fn the_rarest_shared_run_is_searched(
  index: RunIndex,
  wording: Wording,
  other: Wording,
  threshold: Percent,
  id: WordingId,
  known: [u64],
) {
  require every run in other.runs { index.is_shelved(run, other.runs.size, id) }
  require is_permutation(known, wording.runs.filter(run => index.has(run)))
  require are_similar(wording, other, threshold)

  claim any at in 0..known.size {
    index.is_shelved(known[at], other.runs.size, id)
      and shared_runs(wording.runs, other.runs) <= at + 1
  }

  spec shared = shared_runs(wording.runs, other.runs)
  shared_runs_are_known(index, wording.runs, other.runs, id)

  // The shared runs can't all be among fewer than that.
  prove known.count(run => other.runs.has(run)) == shared
  count_join(known[..shared - 1], known[shared - 1..], run => other.runs.has(run))
}

proof fn shared_runs_are_known(index: RunIndex, runs: [u64], other_runs: [u64], id: WordingId) {
  require every run in other_runs { index.is_shelved(run, other_runs.size, id) }

  claim runs.filter(run => index.has(run)).count(run => other_runs.has(run))
    == shared_runs(runs, other_runs)

  if runs.size > 0 {
    shared_runs_are_known(index, runs[..runs.size - 1], other_runs, id)
  }
}
