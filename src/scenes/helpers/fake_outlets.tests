// The outlets that the worker fetches from in a scene, which record each try.
import server/scenarios { FakeResponse, PeerRequest, Peers }
import /src/samples {
  first_words, metro, metro_respelled, paywall, paywall_respelled, rain, stock, twenty_words,
}

pub table Report | body: Str {
  metro          | metro
  respelled      | metro_respelled
  rain           | rain
  half           | first_words(metro, 12)  // exactly half of metro's runs of three words
  over_half      | first_words(metro, 13)
  nine           | first_words(rain, 9)
  ten            | first_words(rain, 10)
  x              | twenty_words(1)
  y              | twenty_words(9)
  z              | twenty_words(5)  // similar to both x and y, which aren't similar to each other
  stock          | stock
  paywall        | paywall_respelled
  empty          | ""
}

// An answer that's given in place of an article.
pub data Refusal { status: Int = 429, retry_after: Text?, delay: Duration = 0s }

pub data Fetch { outlet: Text, id: Text, start: Moment, end: Moment, refusal: Refusal? = none }

// An article is at /ID/REPORT/DELAY, and takes that many milliseconds to come.
// /ID/moved/COUNT leads to one by that many redirects, and /ID/busy/0 gives one at the third try.
// /ID/page/DELAY is a web page.
pub shared type Outlets {
  pub readonly fetches: List<Fetch> = [],
  busy_tries: Map<Text, Int> = Map(),
  refusals: Map<Text, List<Refusal>> = Map(),
}

pub fn Outlets.new() -> Outlets { Outlets {} }

// Sets the answers to an article's first tries.
pub fn Outlets.refuse(edit self, id: Str, refusals: [Refusal]) {
  @refusals[id] = refusals.reversed()
}

pub Outlets is Peers {
  fn respond(edit self, request: PeerRequest) -> FakeResponse {
    if request.route is ["GET", _, "moved", count] and count.to_int() is some(hops) {
      location = if hops > 1 { "/a/moved/{hops - 1}" } else { "/a/metro/0" }
      return FakeResponse { status: 302, headers: [("location", location)] }
    }

    if request.route is ["GET", id, "busy", _] {
      @busy_tries.increment(id)
      if @busy_tries[id] < 3 { return FakeResponse { status: 503 } }
      return FakeResponse { headers: [("content-type", "text/plain")], body: metro }
    }

    ["GET", id, name, delay] = request.route else return FakeResponse { status: 400 }
    if @refusals.get_or_insert(id, []).pop() is some(refusal) {
      end = request.at + refusal.delay
      @fetches.push(Fetch { outlet: request.peer, id, start: request.at, end, refusal })
      var response = FakeResponse { status: refusal.status, delay_ms: refusal.delay.ms() }
      if refusal.retry_after is some(value) { response.headers.push(("retry-after", value)) }
      return response
    }

    delay_ms = delay.to_int() else return FakeResponse { status: 400 }
    if name == "page" {
      return FakeResponse { headers: [("content-type", "text/html")], body: "<p>", delay_ms }
    }

    report = Report.from_name(name) else return FakeResponse { status: 404 }
    end = request.at + Duration.from_ms(delay_ms)
    @fetches.push(Fetch { outlet: request.peer, id, start: request.at, end })
    FakeResponse { headers: [("content-type", "text/plain")], body: report.body, delay_ms }
  }
}

pub fn Outlets.most_at_once(self, outlet: Str) -> Int? {
  own = @fetches.filter(fetch => fetch.outlet == outlet)
  own.map(fetch => own.count(other => other.start <= fetch.start < other.end)).max()
}
