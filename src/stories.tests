import ./samples { article, first_words, key, metro, metro_respelled, rain, wording_of }

fn Stories.add_text(edit self, take fetched: Article, body: Str) {
  _ = @add(fetched, wording_of(body))
}

fn Stories.lead_id(self, story: StoryId) -> Text? { (try @card(story)).lead.id }

test "rank decides the lead, then completeness, and then who came first" {
  var stories = Stories(50)
  stories.add_text(article("full", rank: 2), metro)
  stories.add_text(article("short", rank: 1), first_words(metro, 15))
  expect stories.lead_id(1) == "short"

  stories.add_text(article("longer", rank: 1), metro)
  expect stories.lead_id(1) == "longer"

  // Marks add characters, but no words.
  stories.add_text(article("marked", rank: 1), metro_respelled)
  expect stories.card(1) == Card {
    lead: key("longer"),
    url: "https://wam.example/longer",
    headline: "عُنوان longer",
    article_count: 4,
  }
}

test "a retraction passes the lead on, until nothing is left" {
  var stories = Stories(50)
  stories.add_text(article("a", rank: 1), metro)
  stories.add_text(article("b", rank: 2), metro)
  stories.add_text(article("other"), rain)
  stories.retract(key("a"))
  expect stories.lead_id(1) == "b" and stories.card(1)?.article_count == 1

  stories.retract(key("b"))
  expect stories.card(1) is none and stories.lead_id(2) == "other"
}

test "an outlet can't retract another's article" {
  var stories = Stories(50)
  stories.add_text(article("a"), metro)
  stories.retract(ArticleKey { outlet: "gulf", id: "a" })
  expect stories.lead_id(1) == "a"
}

test "a retraction or a correction may come before its article" {
  var stories = Stories(50)
  stories.retract(key("a"))
  stories.correct(key("b"), "تصحيح")
  stories.add_text(article("a", rank: 1), metro)
  stories.add_text(article("b", rank: 2), metro)
  expect stories.lead_id(1) == "b" and stories.card(1)?.headline == "تصحيح"
}

test "a correction doesn't undo a retraction" {
  var stories = Stories(50)
  stories.add_text(article("a"), metro)
  stories.retract(key("a"))
  stories.correct(key("a"), "تصحيح")
  expect stories.card(1) is none
}
