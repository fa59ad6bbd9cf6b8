import ./samples { first_words, metro, rain, wording_of }

fn are_alike(first: Str, second: Str) -> Bool {
  is_similar(wording_of(first), wording_of(second), 50)
}

test "an edited or shortened copy is similar, and another report isn't" {
  expect are_alike(metro, "دبي (وام) {metro.replace("اليوم", "الخميس")}")
  expect are_alike(metro, first_words(metro, 13))
  expect not are_alike(metro, first_words(metro, 12))  // It has exactly half of the runs.
  expect not are_alike(metro, rain)
}

test "the same words in another order aren't similar" {
  expect not are_alike(metro, metro.words().list().reversed().join(" "))
}

test "a roundup doesn't match both of its reports" {
  roundup = "{metro} {rain}"
  expect not (are_alike(roundup, metro) and are_alike(roundup, rain))
}

test "a text that's shorter than a run only matches itself" {
  expect are_alike("خبر عاجل", "خَبَر عاجل")
  expect not are_alike("خبر عاجل", "خبر")
}

type Word = a | b | c

fn plain_runs(words: [Word]) -> Set<List<Word>> {
  if words.size < 2 { return Set.of([copy words]) }
  Set.of(List.filled_by(words.size - 1, i => copy words[i..i + 2]))
}

fn in_pairs(words: [Word]) -> Wording { Wording.of_words(words.map(word => "{word.name}"), 2) }

test "similarity matches a count by sets" (
  first: List<Word>,
  second: List<Word>,
  threshold: Percent,
) {
  in_both = plain_runs(first).intersection(plain_runs(second)).size
  in_either = plain_runs(first).union(plain_runs(second)).size
  expect is_similar(in_pairs(first), in_pairs(second), threshold)
    == (in_both * 100 > in_either * threshold)
}
