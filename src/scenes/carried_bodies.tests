// Articles that come with their bodies, and so are never fetched.
import server/scenarios { Peers, run_command, start_command, wait, write_file }
import /src/samples { metro, metro_respelled, rain, ten_words }
import ./helpers/fake_outlets { Outlets, Refusal }
import ./helpers/feed { announce, carry, retract, with_outside_url }
import ./helpers/machine { command, with_outlets }
import ./helpers/printed { page_after, prints_within, summary, updates }

with scenarios
with Peers = Outlets()

test "a body in a notice needs no slot, waits for no pause, and joins fetched copies" {
  with_outlets(() => {
    for id in ["w1", "w2"] { Peers.refuse(id, [Refusal { retry_after: "60" }]) }
    process = start_command("{command} --pace 0s")
    process.type_text(announce("wam", "w1", "metro") + announce("wam", "w2", "metro"))
    wait(1s)
    process.type_text(carry("wam", "w3", metro_respelled))
    expect prints_within(process, 100ms, ["1: w3 x1"])
    process.close_input()
    expect process.wait_for_exit(2m) == 0 and summary(process.stdout()).last() == "1: w3 x3"
    expect not Peers.fetches.any(fetch => fetch.id == "w3")
  })
}

test "an article is only announced once, with or without its body" {
  with_outlets(() => {
    input = each(announce("wam", "w1", "metro", 1s, "أول"), carry("wam", "w1", metro, "أول"))
      + each(announce("wam", "w1", "rain"), carry("wam", "w1", rain))
    run = run_command(command, input: input)
    expect run.exit_code == 0 and summary(run.stdout) == ["1: w1 x1"]
    expect updates(run.stdout)[0] is :story(only) and only.headline == "أول"
  })
}

test "a notice with an outside url or a body that isn't text is skipped, and the rest goes on" {
  with_outlets(() => {
    input = with_outside_url(carry("wam", "a1", ten_words))
      + carry("wam", "a2", "seven").replace(`"seven"`, "7")
      + carry("gulf", "d4", ten_words)
    run = run_command(command, input: input)
    expect run.exit_code == 1 and summary(run.stdout) == ["1: d4 x1"]
    expect run.stderr.lines() == [
      "storyfold: skipped article a1 of wam: its url is outside the outlet's",
      `storyfold: skipped line 2 of "standard input": "body": must be a string`,
    ]
  })
}

test "a url outside the outlet's is treated the same, with or without a body" {
  with_outlets(() => {
    earlier = each("", retract("wam", "w1"), carry("wam", "w1", rain))
    runs = [announce("wam", "w1", "metro"), carry("wam", "w1", metro)].map(line => {
      outside = with_outside_url(line)
      run_command(command, input: earlier + outside)
    })

    expect runs[0] == runs[1]
    expect runs[1].stderr
      == if earlier.is_empty() {
        "storyfold: skipped article w1 of wam: its url is outside the outlet's\n"
      } else {
        ""
      }
  })
}

test "feeds that carry the same articles at once place each one once, in any order of tasks" {
  with_outlets(() => {
    write_file(
      "first",
      carry("wam", "w1", metro) + carry("gulf", "g1", metro) + carry("wam", "w2", metro),
    )
    write_file(
      "second",
      carry("wam", "w1", metro) + announce("gulf", "g1", "respelled") + retract("wam", "w2"),
    )
    run = simulate(only: [], () => run_command("{command} --pace 0s first second"))
    expect run.exit_code == 0
    expect page_after(run.stdout) is [only] and only.id == "w1" and only.articles == 2
  })
}
