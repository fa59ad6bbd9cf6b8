// Fetching bodies: each outlet's limit, tries and pauses.
import server/scenarios { Peers, becomes_true, consistently, run_command, start_command, wait }
import ./helpers/fake_outlets { Fetch, Outlets, Refusal }
import ./helpers/feed { announce, retract }
import ./helpers/machine { command, gulf, wam, with_outlets, write_outlets }
import ./helpers/printed { page_after, prints_within, summary, updates }

with scenarios
with Peers = Outlets()

test "each outlet is kept to its limit, and a backlog holds up nothing else" {
  with_outlets(() => {
    process = start_command("{command} --pace 0s")
    for i in 0..10 { process.type_text(announce("wam", "w{i}", "metro", 8s)) }
    for i in 0..7 { process.type_text(announce("gulf", "g{i}", "rain", 1s)) }
    wait(4s)
    some(:story(last)) = updates(process.stdout()).last() else panic("no story was published")
    expect last.articles == 7

    process.type_text(retract("gulf", last.id))
    expect becomes_true(100ms, () => process.stdout().contains(`"urgent":true`))
    process.close_input()
    expect process.wait_for_exit(1m) == 0
    expect Peers.fetches.size == 17
    expect Peers.most_at_once("wam") == 2 and Peers.most_at_once("gulf") == 3
  })
}

test "a slow outlet with a high limit doesn't hold up one that has the default of two" {
  with_outlets(() => {
    write_outlets([wam(max_fetches: 100), gulf()])
    process = start_command("{command} --pace 0s")
    for i in 0..120 { process.type_text(announce("wam", "w{i}", "metro", 9s)) }
    for i in 0..4 {
      process.type_text(announce("gulf", "g{i}", "rain", 1s + 100ms * i))
    }

    wait(3s)
    expect summary(process.stdout()).last() == "1: g0 x4"
    expect Peers.most_at_once("wam") == 100 and Peers.most_at_once("gulf") == 2
  })
}

test "a try at a fetch has ten seconds, unless --timeout gives it more" {
  with_outlets(() => {
    input = announce("wam", "quick", "metro", 9900ms) + announce("wam", "slow", "rain", 10100ms)
    run = run_command(command, input: input)
    expect run.exit_code == 1 and summary(run.stdout) == ["1: quick x1"]
    expect Peers.fetches.count(fetch => fetch.id == "slow") == 3
    expect summary(run_command("{command} --timeout 11s", input: input).stdout)
      == ["1: quick x1", "2: slow x1"]
  })
}

test "each article gets its three tries, however long its outlet has been in trouble" {
  with_outlets(() => {
    process = start_command(command)
    for i in 0..120 {
      process.type_text(announce("wam", "w{i}", "busy"))
      wait(500ms)
    }

    process.close_input()
    expect process.wait_for_exit(1m) == 0
    expect summary(process.stdout()).last() == "1: w0 x120"
  })
}

test "a fetch follows five redirects, and no more" {
  with_outlets(() => {
    expect summary(run_command(command, input: announce("wam", "w1", "moved", 5ms)).stdout)
      == ["1: w1 x1"]
    run = run_command(command, input: announce("wam", "w1", "moved", 6ms))
    expect run.exit_code == 1 and run.stdout == ""
  })
}

// ## Pauses

test "a backlog waits for as long as its outlet asks" {
  with_outlets(() => {
    for id in ["w0", "w1"] { Peers.refuse(id, [Refusal { retry_after: "60" }]) }
    process = start_command(command)
    for i in 0..20 { process.type_text(announce("wam", "w{i}", "metro")) }
    process.close_input()
    wait(59s)
    expect Peers.fetches.size == 2
    expect process.wait_for_exit(5s) == 0
    expect updates(process.stdout()).last() is some(:story(last)) and last.articles == 20
  })
}

test "a last try pauses its outlet too, and everything else goes on meanwhile" {
  with_outlets(() => {
    write_outlets([wam(max_fetches: 1), gulf()])
    Peers.refuse(
      "lost",
      List.filled(2, Refusal { retry_after: none }) + [Refusal { retry_after: "60" }],
    )
    process = start_command(command)
    for id in ["lost", "retracted", "kept"] { process.type_text(announce("wam", id, "metro")) }
    wait(10s)
    process.type_text(announce("gulf", "g1", "rain"))
    expect prints_within(process, 100ms, ["1: g1 x1"])
    process.type_text(retract("gulf", "g1") + retract("wam", "retracted"))
    expect prints_within(process, 100ms, ["1: g1 x1", "1: removed!"])

    process.close_input()
    expect consistently(49s, () => Peers.fetches.size == 4)
    expect process.wait_for_exit(3s) == 1 and summary(process.stdout())[2..] == ["2: kept x1"]
    expect Peers.fetches.map(fetch => fetch.id) == ["lost", "lost", "lost", "g1", "kept"]
  })
}

test "a pause doesn't keep the worker from ending, if no article is waiting for it" {
  with_outlets(() => {
    Peers.refuse("w1", List.filled(3, Refusal { retry_after: "60" }))
    process = start_command(command)
    process.type_text(announce("wam", "w1", "metro"))
    process.close_input()
    expect process.wait_for_exit(121s) == 1 and Peers.fetches.size == 3
  })
}

// ## Any backlog

table Trouble | refusal: Refusal                                      | pause: Duration {
  unsaid      | Refusal { status: 503, retry_after: none }            | 0s
  brief       | Refusal { status: 500, retry_after: "2" }             | 2s
  late        | Refusal { status: 502, retry_after: "5", delay: 3s }  | 5s
  minute      | Refusal { status: 429, retry_after: "60", delay: 1s } | 60s
  hour        | Refusal { status: 504, retry_after: "3600" }          | 120s
}

// An article, with what its first tries run into.
data Unlucky { is_wam: Bool, is_slow: Bool, troubles: Troubles }
type Troubles = List<Trouble> where it.size <= 3
type Backlog = List<Unlucky> where it.size <= 8

fn pause_end(fetch: Fetch) -> Moment {
  fetch.end + (Trouble.all.first_where(trouble => trouble.refusal == fetch.refusal)?.pause else 0s)
}

test "tries stop for just their own outlet's pauses, and no article loses one" (backlog: Backlog) {
  with_outlets(() => {
    began = Clock.now()
    process = start_command("{command} --pace 0s")
    for i, article in backlog {
      Peers.refuse("{i}", article.troubles.map(trouble => copy trouble.refusal))
      outlet = if article.is_wam { "wam" } else { "gulf" }
      process.type_text(announce(outlet, "{i}", "metro", if article.is_slow { 2s } else { 0s }))
    }

    process.close_input()
    lost = backlog.count(article => article.troubles.size == 3)
    expect process.wait_for_exit(1h) == if lost == 0 { 0 } else { 1 }
    expect page_after(process.stdout()).sum(card => card.articles) == backlog.size - lost
    for i, article in backlog {
      expect Peers.fetches.count(fetch => fetch.id == "{i}") == min(article.troubles.size + 1, 3)
    }

    for fetch in Peers.fetches {
      own = Peers.fetches.filter(other => other.outlet == fetch.outlet)

      // A try may begin in the moment that it takes a refusal to arrive.
      expect not own.any(other => other.end + 10ms < fetch.start < pause_end(other))

      // Each try follows closely on the start, an answer or the end of a pause.
      causes = [began] + own.map(other => other.end) + own.map(other => pause_end(other))
      expect causes.any(cause => cause <= fetch.start < cause + 500ms)
    }
  })
}
