// When two wordings are similar.
import ./wording { Wording, is_ascending }

pub type Percent = Int where 0 <= it < 100

// Whether both have more than `threshold` percent of the runs that either has. At 50 or more, a
// roundup of two unrelated reports can't be similar to both, and so can't tie their stories
// together.
pub fn is_similar(first: Wording, second: Wording, threshold: Percent) -> Bool {
  claim result == are_similar(first, second, threshold)

  in_both = count_common(first.runs, second.runs)
  in_either = first.runs.size + second.runs.size - in_both
  in_both * 100 > in_either * threshold
}

// Whether another wording that has `size` runs, and at most `most_shared` of this one's, could be
// similar to it. No size has a better chance than `most_shared` itself.
pub fn may_be_similar(wording: Wording, size: Size, most_shared: Size, threshold: Percent) -> Bool {
  claim every other: Wording {
    if are_similar(wording, other, threshold)
        and shared_runs(wording.runs, other.runs) <= most_shared
        and (size == other.runs.size or size == most_shared) {
      result
    }
  } by {
    no_more_runs_are_shared(wording, other)
  }

  in_both = min(most_shared, size)
  in_both * 100 > (wording.runs.size + size - in_both) * threshold
}

proof fn no_more_runs_are_shared(wording: Wording, other: Wording) {
  claim shared_runs(wording.runs, other.runs) <= other.runs.size

  pigeonhole(wording.runs.filter(run => other.runs.has(run)), run => run, other.runs)
}

pub spec fn are_similar(first: Wording, second: Wording, threshold: Percent) -> Bool {
  in_both = shared_runs(first.runs, second.runs)
  only_in_first = first.runs.size - in_both
  only_in_second = second.runs.size - in_both
  in_both * 100 > (in_both + only_in_first + only_in_second) * threshold
}

pub spec fn shared_runs(first: [u64], second: [u64]) -> Int { first.count(run => second.has(run)) }

// It makes no difference which of two articles came first.
pub proof fn similarity_is_mutual(first: Wording, second: Wording, threshold: Percent) {
  claim are_similar(first, second, threshold) == are_similar(second, first, threshold)

  pigeonhole(
    first.runs.filter(run => second.runs.has(run)),
    run => run,
    second.runs.filter(run => first.runs.has(run)),
  )
  pigeonhole(
    second.runs.filter(run => first.runs.has(run)),
    run => run,
    first.runs.filter(run => second.runs.has(run)),
  )
}

pub proof fn a_copy_is_similar(wording: Wording, threshold: Percent) {
  claim are_similar(wording, wording, threshold)
}

// Whatever the threshold, articles with no run of words in common aren't similar.
pub proof fn similar_wordings_share_a_run(first: Wording, second: Wording, threshold: Percent) {
  require are_similar(first, second, threshold)

  claim any run in first.runs { second.runs.has(run) }
}

fn count_common(first: [u64], second: [u64]) -> Int {
  proved require is_ascending(first) and is_ascending(second)
  claim result == shared_runs(first, second)

  var common = 0, at = 0
  for run in first {
    while at < second.size and second[at] < run {
      invariant every i in 0..at { second[i] < run }

      at += 1
    }

    if at < second.size and second[at] == run { common += 1 }
  }

  common
}
