// These tests run the real main against fake outlets, on a simulated network and clock.
import json
import server/scenarios {
  CommandResult, FakeResponse, HostProcess, PeerRequest, Peers, peer_address, run_command,
  start_command, wait, write_file,
}
import ./messages { Published }
import ./samples { metro, metro_respelled, rain }

with scenarios

// ## The fake outlets

table Report | body: Str {
  metro      | metro
  respelled  | metro_respelled
  rain       | rain
}

data Fetch { outlet: Text, id: Text, start: Moment, end: Moment }

// An article is at /ID/REPORT/DELAY, and takes that many milliseconds to come.
shared type Outlets { fetches: List<Fetch> = [] }

Outlets is Peers {
  fn respond(edit self, request: PeerRequest) -> FakeResponse {
    ["GET", id, name, delay] = request.route else return FakeResponse { status: 400 }
    report = Report.from_name(name) else return FakeResponse { status: 404 }
    delay_ms = delay.to_int() else return FakeResponse { status: 400 }
    end = request.at + Duration.from_ms(delay_ms)
    @fetches.push(Fetch { outlet: request.peer, id, start: request.at, end })
    FakeResponse { headers: [("content-type", "text/plain")], body: report.body, delay_ms }
  }
}

with Peers = Outlets {}

// ## Running the worker

const command = "--outlets outlets.json --spelling arabic.json"

fn with_outlets(scene: fn()) {
  listings = """
    \{"wam": \{"url": "{peer_address("wam")}", "rank": 1, "max_fetches": 2\},
     "gulf": \{"url": "{peer_address("gulf")}", "rank": 2, "max_fetches": 3\}\}
    """
  files: [(Str, [u8])] = [("outlets.json", listings), ("arabic.json", samples.arabic_table)]
  scenarios.run(main, autostart: false, files: files, scene)
}

fn notice(kind: Str, outlet: Str, id: Str) -> json.Writer {
  json.object().put("type", kind).put("outlet", outlet).put("id", id)
}

fn announce(
  outlet: Str,
  id: Str,
  report: Str,
  delay: Duration = 0s,
  headline: Str = "خبر",
) -> Text {
  url = "{peer_address(outlet)}/{id}/{report}/{delay.ms()}"
  notice("article", outlet, id).put("url", url).put("headline", headline).finish() + "\n"
}

fn retract(outlet: Str, id: Str) -> Text { notice("retraction", outlet, id).finish() + "\n" }

fn updates(output: Str) -> List<Published> {
  output.lines().map(line => json.decode<Published>(line))
}

// Each update as "STORY: LEAD xARTICLES", with a "!" if it's urgent.
fn summary(output: Str) -> List<Text> {
  updates(output).map(update => match update {
    :story(it) => "{it.story}: {it.id} x{it.articles}{if it.urgent { "!" } else { "" }}"
    :removed(it) => "{it.story}: removed{if it.urgent { "!" } else { "" }}"
  })
}

// ## Tests

test "copies from several outlets become one story, with its headline untouched" {
  with_outlets(() => {
    headline = " إفتِتاحُ خطٍّ جديـــد\u{200f} \"\u{fefb}\" ١٤\u{a0}ا\u{654} "
    input = announce("gulf", "g1", "metro")
      + announce("gulf", "g2", "rain", 100ms)
      + announce("wam", "w1", "respelled", 200ms, headline)
    run = run_command(command, input: input)
    expect run.exit_code == 0 and run.stderr == ""
    expect summary(run.stdout) == ["1: g1 x1", "2: g2 x1", "1: w1 x2"]
    expect updates(run.stdout)[2] is :story(last) and last.headline == headline
  })
}

test "an article that's retracted while it's being fetched never leads" {
  with_outlets(() => {
    process = start_command(command)
    process.type_text(announce("wam", "w1", "metro", 5s) + announce("gulf", "g1", "respelled", 7s))
    wait(2s)
    expect Peers.fetches.size == 2
    process.type_text(retract("wam", "w1"))
    process.close_input()
    expect process.wait_for_exit(1m) == 0
    expect summary(process.stdout()) == ["1: g1 x1"]
  })
}

test "no input means no updates" {
  with_outlets(() => { expect run_command(command) == CommandResult {} })
}
