// Why `Clusters.candidates` can leave the commonest runs out of its search.
part of clusters

proof fn enough_runs_are_shared(wording: Wording, other: Wording, threshold: Percent) {
  require are_similar(wording, other, threshold)

  claim shared_runs(wording.runs, other.runs) > wording.runs.size * threshold / 100

  prove shared_runs(wording.runs, other.runs) <= other.runs.size by {
    pigeonhole(wording.runs.filter(run => other.runs.has(run)), run => run, other.runs)
  }
}

// If more runs are shared than are left out, one of the rest leads to wording `id`, in any order.
proof fn a_shared_run_is_searched(
  index: RunIndex,
  runs: [u64],
  other_runs: [u64],
  id: WordingId,
  known: [Int],
  left_out: Size,
) {
  require every run in other_runs { is_listed(index, run, id) }
  require is_permutation(known, runs.filter_map(run => index.position(run)))
  require shared_runs(runs, other_runs) > left_out

  claim any rank in left_out..known.size { is_listed_at(index, known[rank], id) }

  shared_runs_are_known(index, runs, other_runs, id)

  // The runs that lead to it can't all be among those that are left out.
  prove known.count(at => is_listed_at(index, at, id)) > left_out
  count_join(known[..left_out], known[left_out..], at => is_listed_at(index, at, id))
}

proof fn shared_runs_are_known(index: RunIndex, runs: [u64], other_runs: [u64], id: WordingId) {
  require every run in other_runs { is_listed(index, run, id) }

  claim runs.filter_map(run => index.position(run)).count(at => is_listed_at(index, at, id))
    >= shared_runs(runs, other_runs)

  if runs.size > 0 {
    shared_runs_are_known(index, runs[..runs.size - 1], other_runs, id)
  }
}

spec fn is_listed_at(index: RunIndex, at: Int, id: WordingId) -> Bool {
  0 <= at < index.size and index.value_at(at).has(id)
}
