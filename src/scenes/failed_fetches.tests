// The notices that are kept during a fetch, and mend it if it fails.
import server/scenarios {
  Peers, kill, peer_address, power_loss, run_command, start_command, wait, write_file,
}
import /src/samples { airport, cup, gold, metro, new_line, paywall, quake, rain, twenty_words }
import ./helpers/fake_outlets { Outlets, Refusal, Report }
import ./helpers/feed { announce, carry, paid, retract, with_outside_url }
import ./helpers/machine { command, gulf, output_of, saving, wam, with_outlets, write_outlets }
import ./helpers/printed { headlined, page_after, summary, updates }

with scenarios
with Peers = Outlets()

test "a notice with a body or another url takes effect if its article's fetch fails" {
  with_outlets(() => {
    input = announce("wam", "x1", each("page", "missing"), 1s, quake)
      + each(carry("wam", "x1", metro, airport), announce("wam", "x1", "metro", 0s, airport))
    run = run_command(command, input: input)
    expect run.exit_code == 1 and run.stderr.count("skipped article x1") == 1
    expect headlined(run.stdout) == [("1: x1 x1", airport)]
  })
}

test "kept notices take effect in the order that they were read" {
  with_outlets(() => {
    input = announce("wam", "x1", "page", 1s, quake)
      + announce("wam", "x1", "missing", 0s, cup)
      + carry("wam", "x1", twenty_words(1), airport)
      + carry("wam", "x1", "{twenty_words(101)} w121", new_line)
    run = run_command(command, input: input)
    expect run.exit_code == 1 and run.stderr.count("skipped article x1") == 2
    expect updates(run.stdout) is [:story(only)]
      and (only.headline, only.url) == (airport, "{peer_address("wam")}/x1")
  })
}

test "a kept notice is ignored if the fetch succeeds, even one that would be refused" {
  with_outlets(() => {
    again = each(announce("wam", "x1", "rain"), carry("wam", "x1", rain))
    outside = with_outside_url(again)
    run = run_command(command, input: announce("wam", "x1", "metro", 1s, quake) + outside + again)
    expect run.exit_code == 0 and Peers.fetches.size == 1
    expect headlined(run.stdout) == [("1: x1 x1", quake)]
  })
}

test "a url that's repeated while it waits is only tried once" {
  with_outlets(() => {
    lines = [announce("wam", "x1", "page", 1s), announce("wam", "x1", "page", 2s)]
    run = run_command(command, input: lines.join("").repeat(3))
    expect run.exit_code == 1 and run.stderr.count("skipped article x1") == 2
  })
}

test "a kept body waits for no pause, and a kept url does" {
  with_outlets(() => {
    Peers.refuse("busy", [Refusal { retry_after: "60" }])
    process = start_command(command)
    process.type_text(announce("wam", "x1", "page", 1s) + announce("wam", "busy", "x"))
    process.type_text(each(carry("wam", "x1", metro), announce("wam", "x1", "metro")))
    process.close_input()
    wait(2s)
    early = summary(process.stdout())
    expect process.wait_for_exit(2m) == 1 and process.stdout().lines().size == 2
    expect early == if Peers.fetches.any(fetch => fetch.id == "x1") { [] } else { ["1: x1 x1"] }
  })
}

test "a body is never lost to another feed's failed fetch, in any order of tasks" {
  with_outlets(() => {
    write_file("first", carry("wam", "w1", metro) + announce("wam", "w2", "missing"))
    write_file("second", announce("wam", "w1", "missing") + carry("wam", "w2", metro))
    run = simulate(only: [], () => run_command("{command} --pace 0s first second"))
    expect page_after(run.stdout) is [only] and only.articles == 2
  })
}

// ## Across restarts

test "a feed that goes back to a skipped article after a kill still mends it" {
  with_outlets(() => {
    page = announce("wam", "x1", "page", 1s)
    start_command(saving).type_text(page)
    wait(3s)
    kill()
    run = run_command(saving, input: page + carry("wam", "x1", metro))
    expect run.exit_code == 1 and summary(run.stdout) == ["1: x1 x1"]
  })
}

test "a saved kept body takes effect under the restart's lists and ranks" {
  with_outlets(() => {
    write_outlets([wam(rank: 2), gulf(rank: 1)])
    process = start_command(saving)
    process.type_text(carry("wam", "a1", "", cup))
    process.type_text(announce("gulf", "d1", "page", 9s) + paid("d1", "{cup} اليوم"))
    wait(1s)
    power_loss()
    write_outlets([wam(), gulf(stock_bodies: [paywall])])
    run = run_command(saving)
    expect run.exit_code == 1 and summary(run.stdout) == ["1: a1 x2"]
  })
}

test "however a run is stopped as its fetches fail, what it had kept isn't lost" {
  with_outlets(() => {
    process = start_command(saving)
    process.type_text(announce("wam", "x1", "page", 3s) + announce("wam", "x1", "missing"))
    has_body = each(true, false)
    process.type_text(
      if has_body { carry("wam", "x1", metro) } else { announce("wam", "x1", "metro") }
    )
    wait(1s)
    kill()
    stopped = simulate(only: [:crash, :power_loss, :error], () => run_command(saving))
    power_loss()
    page = page_after(stopped.stdout + run_command(saving).stdout)

    // The outlet's faults can break the third url too, and then all three are reported.
    expect page.size == 1 or (not has_body and stopped.stderr.count("skipped article x1") == 3)
  })
}

// ## Any mix of failures

// A notice's headline is its number. A fetch takes three seconds, unless it's refused at once.
table Offer   | is_good: Bool {
  web_page    | false
  missing     | false
  outside_url | false  // It has a body.
  working_url | true
  body        | true
}

table Item | report: Report {
  a        | :metro
  b        | :rain
  c        | :x
}

type Happening = offered(Item, Offer) | retracted(Item) | paused | killed(goes_back: Bool)
type Happenings = List<Happening> where it.size <= 12

fn Offer.line(self, item: Item, headline: Str) -> Text {
  match self {
    :web_page => announce("wam", item.name, "page", 3s, headline)
    :missing => announce("wam", item.name, "missing", 0s, headline)
    :outside_url => with_outside_url(carry("wam", item.name, gold, headline))
    :working_url => announce("wam", item.name, item.report.name, 3s, headline)
    :body => carry("wam", item.name, item.report.body, headline)
  }
}

test "whatever fails first, an article is published from its first good notice, unless retracted" (
  day: Happenings,
) {
  with_outlets(() => {
    var process = start_command("{saving} --pace 0s"), sent = "", output = ""
    var first_good = Map<Item, Int>(), retracted = Set<Item>()
    for number, happening in day {
      var line = ""
      match happening {
        :offered(item, offer) => {
          if offer.is_good { _ = first_good.get_or_insert(item, number) }
          line = offer.line(item, "{number}")
        }
        :retracted(item) => {
          retracted.add(item)
          line = retract("wam", item.name)
        }
        :paused => wait(2s)
        :killed(goes_back) => {
          wait(1100ms)
          kill()
          output.add(process.stdout())
          process = start_command("{saving} --pace 0s")
          if goes_back { process.type_text(sent) }
        }
      }

      process.type_text(line)
      sent.add(line)
    }

    process.close_input()
    expect process.wait_for_exit(10m) is some(0 | 1)
    first_good.retain((item, _) => not retracted.has(item))
    expect page_after(output + process.stdout()).map(it => "{it.id} {it.headline}").sorted()
      == first_good.map((item, number) => "{item.name} {number}").sorted()
    expect summary(output_of(saving)).is_empty()
  })
}
