import ./samples { first_words, metro, metro_respelled, rain, wording_of }

test "copies share a story, and another report starts its own" {
  var clusters = Clusters(50)
  expect clusters.add(wording_of(metro)) == Placement { wording: 0, story: 1 }
  expect clusters.add(wording_of(rain)) == Placement { wording: 1, story: 2 }
  expect clusters.add(wording_of(metro_respelled)) == Placement { wording: 0, story: 1 }
  expect clusters.add(wording_of(first_words(rain, 18))) == Placement { wording: 2, story: 2 }
}

test "a copy that's similar to two stories merges them into the older one" {
  var clusters = Clusters(50)
  expect clusters.add(wording_of(first_words(metro, 10))).story == 1
  expect clusters.add(wording_of(metro)).story == 2
  expect clusters.add(wording_of(first_words(metro, 15)))
    == Placement { wording: 2, story: 1, absorbed: [2] }
  expect clusters.add(wording_of(metro_respelled)).story == 1
  expect clusters.add(wording_of(rain)).story == 3
}

type Word = a | b | c | d | e | f

// Compares every pair, and spreads the lowest index through each group.
fn plain_groups(wordings: [Wording], threshold: Percent) -> List<Int> {
  var groups = List.filled_by(wordings.size, i => Int(i))
  for _ in wordings {
    for i, first in wordings {
      for j, second in wordings {
        if first.is_similar(second, threshold) { groups[i] = min(groups[i], groups[j]) }
      }
    }
  }

  groups
}

test "the stories are the groups that comparing every pair finds" (
  texts: List<List<Word>>,
  threshold: Percent,
) {
  wordings = texts.map(words => Wording.of_words(words.map(word => "{word.name}"), 1))
  var clusters = Clusters(threshold), ids = List<WordingId>()
  for wording in wordings { ids.push(clusters.add(wording).wording) }

  groups = plain_groups(wordings, threshold)
  for i, first in ids {
    for j, second in ids {
      expect (clusters.story(first) == clusters.story(second)) == (groups[i] == groups[j])
    }
  }
}
