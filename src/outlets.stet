// The outlets that the operator lists, and fetching an article's body from one.
import error
import json { Json }
import settings
import system { Setting }
import web
import ./pauses
import ./spelling { Spelling }
import ./stock_bodies { StockBodies }
import ./stories { Rank }

pub type FetchLimit = Int where it >= 1

// An outlet as it's written in the operator's file.
pub data Listing is Json {
  url: Setting,
  rank: Rank,
  max_fetches: FetchLimit = 2,
  stock_bodies: List<Text> = [],
}

pub type Outlet {
  name: Text,
  client: web.Client,
  pub readonly rank: Rank,
  pub readonly max_fetches: FetchLimit,
}

const max_redirects = 5
const max_body = 16 << 20
const byte_order_mark = "\u{feff}"
const retried_statuses: List<u16> = [429, 500, 502, 503, 504]

pub fn Outlet.new(
  name: Str,
  url: Url,
  rank: Rank,
  max_fetches: FetchLimit,
  timeout: Duration,
) -> Outlet {
  // The client mustn't retry by itself, since it doesn't know of pauses.
  Outlet { name, client: web.Client { site: web.site(url), timeout }, rank, max_fetches }
}

pub fn from_listings(listings: Map<Text, Listing>, timeout: Duration) -> Map<Text, Outlet> {
  var outlets = Map<Text, Outlet>()
  for name, listing in listings {
    url = settings.parse_url(listing.url) else fail error.other("{name} needs an http or https url")
    outlets[name] = Outlet(name, url, listing.rank, listing.max_fetches, timeout)
  }

  outlets
}

// A text that any outlet lists counts for every outlet.
pub fn stock_bodies(listings: Map<Text, Listing>, spelling: Spelling) -> StockBodies {
  listed = listings.values().flat_map(listing => copy listing.stock_bodies)
  StockBodies(listed.map(text => copy text.trim_prefix(byte_order_mark)), spelling)
}

// A feed chooses `url`, so it's only followed or published if it's within the outlet's own address.
fn Outlet.path_to(self, url: Str) -> Url {
  escaped = web.escape_reference(url) else fail error.other("its url isn't valid")
  @client.site.path_to(escaped) else fail error.other("its url is outside the outlet's")
}

// Returns a body that came in a notice, as if it had been fetched from `url`.
pub fn Outlet.carried_body(self, url: Str, body: Str) -> Str {
  claim if body.size > 16 * 1024 * 1024 { fails }

  _ = @path_to(url)
  if body.size > max_body { fail error.other("its body is too large") }
  body.trim_prefix(byte_order_mark)
}

pub fn Outlet.fetch_body(self, url: Str) -> Text {
  path = @path_to(url)
  request = web.Request {
    headers: [("accept", "text/plain")],
    decompress: true,
    max_redirects,
    max_body,
    truncate_body: true,  // This keeps the Retry-After of a refusal whose body breaks off.
  }

  retry = web.Retry {
    max_attempts: 3,
    statuses: retried_statuses,
    respect_retry_after: false,  // The outlet's pause sees to that.
    retry_truncated: true,
  }

  response =
    web.with_retries(request, retry, () => @try_once(path, request)).require_success(request)

  // Any other success, such as a 202, has a note or a part of the article for its body.
  if response.status is not 200 | 203 | 204 {
    fail error.other("its status is {response.status}, which doesn't give the whole article")
  }

  if response.truncated { fail error.other("its body is too large") }

  // Pages from one site share so much markup that unrelated articles would join one story.
  if response.header("content-type") is some(content_type) and not is_plain_text(content_type) {
    fail error.other("its body is {content_type}, and not plain UTF-8 text")
  }

  response.text().trim_prefix(byte_order_mark)
}

fn Outlet.try_once(self, path: Url, request: web.Request) -> web.SendResult {
  // No try begins during a pause.
  claim before web.Client.send(_, _, _) { last pauses.wait_out(@name) returned true }
  claim web.Client.send.calls.size <= 1

  // The outlet is paused for as long as its answer asks, and for nothing else.
  claim after web.Client.send(_, _, _) returned answer { asked_pause(answer) called }
  claim after asked_pause(_, _) returned some(_) { pauses.begin called }
  claim before pauses.begin(outlet, length) {
    outlet == @name and last asked_pause returned some(asked) and length == asked
  }

  if not pauses.wait_out(@name) { return :canceled(none) }
  answer = @client.send(path, request)
  if asked_pause(answer, Clock.now()) is some(length) { pauses.begin(@name, length) }

  answer
}

// The library also retries a 507 that asks for a wait.
fn asked_pause(answer: web.SendResult, now: Moment) -> Duration? {
  :response(response) = answer else return none
  if not (retried_statuses.has(response.status) or response.status == 507) { return none }
  response.retry_after(now, limit: pauses.longest)
}

// Arabic in UTF-16 or UTF-32 would pass for UTF-8. In any other encoding it fails as it's read, so
// the charset isn't needed there, and is often wrong.
fn is_plain_text(content_type: Str) -> Bool {
  lowered = content_type.lower_ascii()
  (media_type, _) = lowered.cut(';')
  media_type.trim() == "text/plain"
    and not (lowered.contains("utf-16") or lowered.contains("utf-32"))
}
