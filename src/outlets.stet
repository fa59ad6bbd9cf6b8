// The outlets that the operator lists, and fetching an article's body from one.
import error
import json { Json }
import settings
import system { Setting }
import web
import ./stories { Rank }

pub type FetchLimit = Int where it >= 1

// An outlet as it's written in the operator's file.
pub data Listing is Json { url: Setting, rank: Rank, max_fetches: FetchLimit = 2 }

pub type Outlet {
  client: web.Client,
  pub readonly rank: Rank,
  pub readonly max_fetches: FetchLimit,
}

const max_redirects = 5
const byte_order_mark = "\u{feff}"

pub fn Outlet.new(url: Url, rank: Rank, max_fetches: FetchLimit, timeout: Duration) -> Outlet {
  // A fetch keeps its slot between tries, so `max_fetches` already limits the load of retrying.
  retry = web.Retry { max_attempts: 3, statuses: [429, 500, 502, 503, 504], budget: false }
  Outlet { client: web.Client { site: web.site(url), timeout, retry }, rank, max_fetches }
}

pub fn from_listings(listings: Map<Text, Listing>, timeout: Duration) -> Map<Text, Outlet> {
  var outlets = Map<Text, Outlet>()
  for name, listing in listings {
    url = settings.parse_url(listing.url) else fail error.other("{name} needs an http or https url")
    outlets[name] = Outlet(url, listing.rank, listing.max_fetches, timeout)
  }

  outlets
}

// A feed chooses `url`, so it's only followed within the outlet's own address.
pub fn Outlet.fetch_body(self, url: Str) -> Text {
  escaped = web.escape_reference(url) else fail error.other("its url isn't valid")
  path = @client.site.path_to(escaped) else fail error.other("its url is outside the outlet's")
  request = web.Request { headers: [("accept", "text/plain")], decompress: true, max_redirects }
  response = @client.request(path, request)

  // Any other success, such as a 202, has a note or a part of the article for its body.
  if response.status is not 200 | 203 | 204 {
    fail error.other("its status is {response.status}, which doesn't give the whole article")
  }

  // Pages from one site share so much markup that unrelated articles would join one story.
  if response.header("content-type") is some(content_type) and not is_plain_text(content_type) {
    fail error.other("its body is {content_type}, and not plain UTF-8 text")
  }

  response.text().trim_prefix(byte_order_mark)
}

// Arabic in UTF-16 or UTF-32 would pass for UTF-8. In any other encoding it fails as it's read, so
// the charset isn't needed there, and is often wrong.
fn is_plain_text(content_type: Str) -> Bool {
  lowered = content_type.lower_ascii()
  (media_type, _) = lowered.cut(';')
  media_type.trim() == "text/plain"
    and not (lowered.contains("utf-16") or lowered.contains("utf-32"))
}
