// The pace of updates, and the retractions and corrections that overtake it.
import server/scenarios {
  CommandResult, Peers, consistently, run_command, set_peer, start_command, wait,
}
import /src/samples { forecast, twenty_words }
import ./helpers/fake_outlets { Outlets, Report }
import ./helpers/feed { announce, carry, correct, retract }
import ./helpers/machine { command, output_of, wam, with_outlets, write_outlets }
import ./helpers/printed { headlined, page_after, prints_within, summary, updates }

with scenarios
with Peers = Outlets()

test "waiting updates leave on the beat, which by default is a second" {
  with_outlets(() => {
    (option, pace) = each(("", 1s), ("--pace 7s", 7s))
    process = start_command("{command} --similarity 99 {option}")
    for report in ["metro", "rain", "half"] {
      process.type_text(announce("gulf", report, report, 1s))
    }

    wait(1s + pace / 20)
    for count in 1..=3 {
      expect process.stdout().lines().size == count
      wait(pace * 9 / 10)
      expect process.stdout().lines().size == count
      wait(pace / 10)
    }
  })
}

test "retractions and corrections leave at once, while other updates keep to the pace" {
  with_outlets(() => {
    process = start_command("{command} --pace 1m")
    process.type_text(announce("wam", "w1", "metro"))
    expect prints_within(process, 1s, ["1: w1 x1"])

    process.type_text(announce("gulf", "g1", "rain") + announce("gulf", "g2", "metro", 1s))
    expect consistently(20s, () => process.stdout().lines().size == 1)
    process.type_text(retract("wam", "w1"))
    expect prints_within(process, 100ms, ["1: w1 x1", "1: g2 x1!"])
    process.type_text(correct("gulf", "g2", "تصحيح"))
    expect prints_within(process, 100ms, ["1: w1 x1", "1: g2 x1!", "1: g2 x1!"])
    expect updates(process.stdout())[2] is :story(last) and last.headline == "تصحيح"
    process.type_text(retract("gulf", "g2"))
    expect prints_within(process, 100ms, ["1: w1 x1", "1: g2 x1!", "1: g2 x1!", "1: removed!"])

    // The end of the input doesn't hurry what's waiting.
    process.close_input()
    expect consistently(38s, () => process.stdout().lines().size == 4)
    expect process.wait_for_exit(3s) == 0
    expect summary(process.stdout())[4..] == ["2: g1 x1"]
  })
}

test "a live story that's merged into a retracted one doesn't wait off the page" {
  with_outlets(() => {
    process = start_command(command)
    process.type_text(announce("wam", "x", "x") + announce("wam", "y", "y", 100ms))
    expect prints_within(process, 2s, ["1: x x1", "2: y x1"])
    process.type_text(retract("wam", "x"))
    wait(1s)
    for i in 0..10 {
      process.type_text(announce("gulf", "g{i}", "empty", 1ms * i, "خبر {i}"))
    }

    process.type_text(announce("gulf", "z", "z", 50ms))
    wait(300ms)
    process.type_text(correct("wam", "y", "تصحيح"))
    wait(100ms)
    expect summary(process.stdout())[2..] == ["1: removed!", "3: g0 x1", "2: removed!", "1: y x2!"]
    expect updates(process.stdout()).last() is some(:story(last)) and last.headline == "تصحيح"
  })
}

// ## Retracting an article that isn't in a story yet

test "an article that's retracted while it's being fetched never leads" {
  with_outlets(() => {
    process = start_command(command)
    process.type_text(announce("wam", "w1", "metro", 5s) + announce("gulf", "g1", "respelled", 7s))
    wait(2s)
    expect Peers.fetches.size == 2
    process.type_text(retract("wam", "w1"))
    process.close_input()
    expect process.wait_for_exit(1m) == 0
    expect summary(process.stdout()) == ["1: g1 x1"]
  })
}

test "an article that's retracted while it's being fetched merges nothing" {
  with_outlets(() => {
    process = start_command(command)
    process.type_text(announce("wam", "x", "x") + announce("wam", "y", "y", 100ms))
    process.type_text(announce("gulf", "z", "z", 5s))
    wait(3s)
    process.type_text(retract("gulf", "z"))
    process.close_input()
    expect process.wait_for_exit(1m) == 0 and Peers.fetches.size == 3
    expect summary(process.stdout()) == ["1: x x1", "2: y x1"]
  })
}

test "an article that's retracted while it's being fetched can't link later ones" {
  with_outlets(() => {
    process = start_command(command)
    process.type_text(announce("gulf", "z", "z", 2s))
    process.type_text(announce("wam", "x", "x", each(0s, 3s)) + announce("wam", "y", "y", 4s))
    wait(1s)
    process.type_text(retract("gulf", "z"))
    process.close_input()
    expect process.wait_for_exit(1m) == 0
    expect summary(process.stdout()) == ["1: x x1", "2: y x1"]
  })
}

test "an article that's retracted before its fetch begins isn't fetched" {
  with_outlets(() => {
    input = retract("wam", "early")
      + ["a", "b", "queued", "early"].map(id => announce("wam", id, "metro", 5s)).join("")
      + retract("wam", "queued")
    expect run_command(command, input: input).exit_code == 0
    expect Peers.fetches.map(fetch => fetch.id).sorted() == ["a", "b"]
  })
}

test "the worker ends when the last article in line turns out to be retracted" {
  with_outlets(() => {
    write_outlets([wam(max_fetches: 1)])
    simulate(only: [], () => {
      process = start_command(command)
      process.type_text(announce("wam", "gone", "missing") + announce("wam", "queued", "metro", 5s))
      process.type_text(retract("wam", "queued"))
      process.close_input()
      expect process.wait_for_exit(1m) == 1 and process.stdout() == ""
    })
  })
}

test "a retraction just before a body stops its merge, and one just after doesn't undo it" {
  with_outlets(() => {
    x = carry("gulf", "x", twenty_words(1), "X")
    y = carry("gulf", "y", twenty_words(9), "Y")
    z = carry("wam", "z", twenty_words(5), "Z")
    other = carry("wam", "a0", "", forecast)
    expect headlined(output_of(command, [x, y, retract("wam", "z"), z, other]))
      == [("1: x x1", "X"), ("2: y x1", "Y"), ("3: a0 x1", forecast)]
    expect headlined(output_of(command, [other, x, y, z, retract("wam", "z")]))
      == [("1: a0 x1", forecast), ("2: x x2", "X")]
  })
}

test "however outlets fail, a retracted article never leads, and every other is placed or reported" {
  with_outlets(() => {
    set_peer("wam", :flaky(40), optional: true)
    set_peer("gulf", :flaky(40), optional: true)
    run = simulate(only: [], () => {
      process = start_command(command)
      process.type_text(announce("wam", "w1", "metro", 3s))
      for i in 0..4 {
        process.type_text(announce("gulf", "g{i}", "respelled", 1s * i))
      }

      wait(1s)
      process.type_text(retract("wam", "w1"))
      process.close_input()
      exit_code = process.wait_for_exit(10m) else panic("the worker is stuck")
      CommandResult { exit_code, stdout: process.stdout(), stderr: process.stderr() }
    })

    expect summary(run.stdout).all(line => line.starts_with("1: g"))
    placed = if updates(run.stdout).last() is some(:story(last)) { last.articles } else { 0 }
    expect placed + run.stderr.count("skipped article g") == 4
    expect run.exit_code == if run.stderr.contains("skipped") { 1 } else { 0 }
  })
}

// ## Any day's notices

// The sources of the metro story are in order of preference. Two outlets use the same id.
table Source | outlet: Str | id: Str | report: Str | is_metro: Bool {
  best       | "wam"       | "a"     | "respelled" | true
  shorter    | "wam"       | "b"     | "over_half" | true
  low_rank   | "gulf"      | "a"     | "metro"     | true
  weather    | "wam"       | "c"     | "rain"      | false
}

type Event =
  | announced(Source, is_slow: Bool)
  | carried(Source)
  | retracted(Source)
  | corrected(Source)
  | paused

type Events = List<Event> where it.size <= 12

// What the feed has said so far. An article's headline is the number of the notice that gave it.
type Told {
  announced: Map<Source, Text> = Map(),
  corrected: Map<Source, Text> = Map(),
  retracted: Set<Source> = Set(),
}

fn Told.headline(self, source: Source) -> Text? {
  @corrected.get(source) else @announced.get(source)
}

// Each story's lead and its count of articles.
fn Told.expected_page(self) -> List<(Text, Text, Int)> {
  [true, false].filter_map(is_metro => {
    standing = Source.all.filter(source => {
      source.is_metro == is_metro and @announced.has(source) and not @retracted.has(source)
    })

    lead = try standing.first()
    (copy lead.outlet, copy lead.id, Int(standing.size))
  })
}

test "a reader is never left with a retracted lead or an old headline, and ends with the right page" (
  events: Events,
) {
  with_outlets(() => {
    process = start_command(command)
    var told = Told {}
    for number, event in events {
      match event {
        :announced(source, is_slow) => {
          _ = told.announced.get_or_insert(source, "{number}")
          delay = if is_slow { 2s } else { 0s }
          process.type_text(announce(source.outlet, source.id, source.report, delay, "{number}"))
        }
        :carried(source) => {
          _ = told.announced.get_or_insert(source, "{number}")
          report = Report.from_name(source.report) else panic("each source has a report")
          process.type_text(carry(source.outlet, source.id, report.body, "{number}"))
        }
        :retracted(source) => {
          told.retracted.add(source)
          process.type_text(retract(source.outlet, source.id))
        }
        :corrected(source) => {
          told.corrected[source] = "{number}"
          process.type_text(correct(source.outlet, source.id, "{number}"))
        }
        :paused => wait(1500ms)
      }

      wait(50ms)
      expect page_after(process.stdout()).all(card => {
        Source.all.any(source => {
          (source.outlet, source.id) == (card.outlet, card.id)
            and not told.retracted.has(source)
            and told.headline(source) == card.headline
        })
      })
    }

    process.close_input()
    expect process.wait_for_exit(1m) == 0
    page =
      page_after(process.stdout()).map(card => (copy card.outlet, copy card.id, Int(card.articles)))
    expect page.sorted() == told.expected_page().sorted()
  })
}
