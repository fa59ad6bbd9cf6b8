// The lines of JSON that feeds send, and those that the front page gets.
import json { Json }
import ./clusters { StoryId }
import ./front_page { Update }
import ./stories { ArticleKey }

pub type Notice = article(Announcement) | retraction(Retraction) | correction(Correction)

// An article that comes with its `body` isn't fetched.
pub data Announcement { outlet: Text, id: Text, url: Text, headline: Text, body: Text? = none }

pub data Retraction { outlet: Text, id: Text }
pub data Correction { outlet: Text, id: Text, headline: Text }

pub Notice is Json { tag = :member("type") }

// The lenient reader would change a headline that has half of a surrogate pair.
pub fn parse_notice(line: [u8]) -> Notice {
  json.decode_strict<Notice>(line, ignores_unknown_names: true)
}

// The article that the notice is about.
pub fn Notice.key(self) -> ArticleKey {
  match self {
    :article(about) => ArticleKey { outlet: about.outlet, id: about.id }
    :retraction(about) => ArticleKey { outlet: about.outlet, id: about.id }
    :correction(about) => ArticleKey { outlet: about.outlet, id: about.id }
  }
}

pub type Published = story(Story) | removed(Removed)

pub data Story {
  story: StoryId,
  headline: Text,
  outlet: Text,
  id: Text,
  url: Text,
  articles: Size,
  urgent: Bool,
}

pub data Removed { story: StoryId, urgent: Bool }

pub Published is Json { tag = :member("type") }

pub fn encode_update(update: Update) -> Text {
  // Whoever reads the line gets the card's own lead, and its headline character for character.
  claim if update.card is some(card) {
    json.try_decode<Published>(result) is some(:story(read_back))
      and read_back.story == update.story
      and read_back.headline == card.headline
      and (read_back.outlet, read_back.id, read_back.url)
        == (card.lead.outlet, card.lead.id, card.url)
      and read_back.articles == card.article_count
      and read_back.urgent == update.is_urgent
  } else {
    json.try_decode<Published>(result) is some(:removed(read_back))
      and read_back.story == update.story
      and read_back.urgent == update.is_urgent
  }

  json.encode(published(update))
}

fn published(update: Update) -> Published {
  card = update.card else return :removed(Removed { story: update.story, urgent: update.is_urgent })
  :story(Story {
    story: update.story,
    headline: card.headline,
    outlet: card.lead.outlet,
    id: card.lead.id,
    url: card.url,
    articles: card.article_count,
    urgent: update.is_urgent,
  })
}
