import random
import ./samples { first_words, metro, metro_respelled, rain, wording_of }

test "copies share a story, and another report starts its own" {
  var clusters = Clusters(50)
  expect clusters.add(wording_of(metro)) == Placement { wording: 0, story: 1 }
  expect clusters.add(wording_of(rain)) == Placement { wording: 1, story: 2 }
  expect clusters.add(wording_of(metro_respelled)) == Placement { wording: 0, story: 1 }
  expect clusters.add(wording_of(first_words(rain, 18))) == Placement { wording: 2, story: 2 }
}

test "a copy that's similar to two stories merges them into the older one" {
  var clusters = Clusters(50)
  expect clusters.add(wording_of(first_words(metro, 10))).story == 1
  expect clusters.add(wording_of(metro)).story == 2
  expect clusters.add(wording_of(first_words(metro, 15)))
    == Placement { wording: 2, story: 1, absorbed: [2] }
  expect clusters.add(wording_of(metro_respelled)).story == 1
  expect clusters.add(wording_of(rain)).story == 3
}

type Word = a | b | c | d | e | f
type Few = Int where 0 <= it <= 20

// Compares every pair, and spreads the lowest index through each group.
fn plain_groups(wordings: [Wording], threshold: Percent) -> List<Int> {
  var groups = List.filled_by(wordings.size, i => Int(i))
  var before = List<Int>()
  while groups != before {
    before = groups
    for i, first in wordings {
      for j, second in wordings {
        if is_similar(first, second, threshold) { groups[i] = min(groups[i], groups[j]) }
      }
    }
  }

  groups
}

fn expect_plain_groups(texts: [List<Text>], threshold: Percent, few: Few) {
  wordings = texts.map(words => Wording.of_words(words, 1))
  var clusters = Clusters(threshold, few), ids = List<WordingId>()
  for wording in wordings { ids.push(clusters.add(wording).wording) }

  groups = plain_groups(wordings, threshold)
  for i, first in ids {
    for j, second in ids {
      expect (clusters.story(first) == clusters.story(second)) == (groups[i] == groups[j])
    }
  }
}

test "the stories are the groups that comparing every pair finds" (
  texts: List<List<Word>>,
  threshold: Percent,
  few: Few,
) {
  expect_plain_groups(texts.map(words => words.map(word => "{word.name}")), threshold, few)
}

test "so they are for many paragraphs above parts of one text" (
  seed: Int,
  threshold: Percent,
  few: Few,
) {
  var rng = random.new(seed)
  texts = List.filled_by(120, number => {
    own = List.filled_by(1 + rng.below(2), at => "{number} {at}")
    own + ["a", "b", "c", "d", "e"].filter(_ => rng.below(8) > 0).map(word => "{word}")
  })

  expect_plain_groups(texts, threshold, few)
}
