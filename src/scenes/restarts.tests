// Carrying on from a --state folder.
import server/scenarios {
  CommandResult, Peers, consistently, kill, move_clock, power_loss, read_file_bytes, run_command,
  set_disk_fault, start_command, wait, write_file,
}
import /src/messages { Story }
import /src/samples {
  airport, cup, fog, fog_respelled, forecast, gold, gold_respelled, metro, metro_respelled, paywall,
  quake, rain, twenty_words,
}
import ./helpers/fake_outlets { Outlets, Refusal }
import ./helpers/feed { announce, carry, correct, paid, retract }
import ./helpers/machine { command, gulf, output_of, saving, wam, with_outlets, write_outlets }
import ./helpers/printed { headlined, prints_within, summary, updates }

with scenarios
with Peers = Outlets()

fn expect_refusal(options: Str, cause: Str) {
  before = read_file_bytes("saved/journal")
  expect run_command("{saving} {options}", input: carry("wam", "new", rain))
    == CommandResult { exit_code: 2, stderr: "storyfold: --state can't be used: {cause}\n" }
  expect read_file_bytes("saved/journal") == before
}

test "a restart keeps stories, numbers and notices, and doesn't count the last run's skips" {
  with_outlets(() => {
    first = announce("gulf", "g1", "metro")
      + announce("gulf", "gone", "missing")
      + retract("wam", "withdrawn")
    expect run_command(saving, input: first).exit_code == 1
    expect summary(output_of(saving)).is_empty()
    expect summary(output_of(saving, [
      announce("gulf", "g1", "rain"),
      carry("wam", "withdrawn", metro),
    ])).is_empty()
    expect Peers.fetches.map(fetch => fetch.id) == ["g1"]
    expect summary(output_of(saving, [
      carry("wam", "w1", metro_respelled),
      announce("gulf", "gone", "rain"),
    ])) == ["1: w1 x2", "2: gone x1"]
  })
}

test "after a kill or a power cut, waiting updates keep their order, and fetches begin again" {
  with_outlets(() => {
    Peers.refuse("w1", List.filled(4, Refusal { retry_after: none, delay: 2s }))
    process = start_command("{saving} --pace 1h")
    process.type_text(announce("wam", "w1", "x") + carry("gulf", "g1", metro))
    wait(2s)
    process.type_text(carry("gulf", "g2", rain) + carry("gulf", "g3", metro))
    wait(1s)
    expect summary(process.stdout()) == ["1: g1 x1"] and Peers.fetches.size == 2
    if each(true, false) { kill() } else { power_loss() }

    restarted = start_command("{saving} --pace 10s")
    expect prints_within(restarted, 100ms, ["2: g2 x1"])
    expect consistently(9s, () => restarted.stdout().lines().size == 1)
    expect prints_within(restarted, 12s, ["2: g2 x1", "1: g1 x2", "3: w1 x1"])
    expect Peers.fetches.size == 5
  })
}

test "an update that couldn't be written is sent first, and a fetch that it stopped is kept" {
  with_outlets(() => {
    process = start_command(saving)
    process.close_output()
    process.type_text(announce("wam", "w1", "metro") + announce("wam", "w2", "rain", 9s))
    expect process.wait_for_exit(5s) == 3
    expect summary(output_of(saving)) == ["1: w1 x1!", "2: w2 x1"]
    expect summary(output_of(saving)).is_empty()
  })
}

test "new ranks apply to saved articles, and to those that are still to fetch" {
  with_outlets(() => {
    process = start_command(saving)
    process.type_text(carry("wam", "w1", metro) + carry("wam", "w2", rain))
    process.type_text(carry("gulf", "g2", rain) + announce("gulf", "g1", "metro", 9s))
    wait(5s)
    kill()
    write_outlets([wam(rank: 2), gulf(rank: 1)])
    expect summary(output_of(saving)) == ["2: g2 x2", "1: g1 x2"]
    expect summary(output_of(saving)).is_empty()
  })
}

test "a pause keeps its end, or lasts two minutes if the clock was set back" {
  with_outlets(() => {
    Peers.refuse("w1", [Refusal { retry_after: "60" }])
    Peers.refuse("w2", [Refusal { retry_after: "5", delay: 1s }])
    start_command(saving).type_text(announce("wam", "w1", "metro") + announce("wam", "w2", "metro"))
    wait(2s)
    power_loss()
    wait(18s)

    (jump, left) = each((0s, 40s), (-1h, 120s))
    move_clock(jump)
    restarted = start_command(saving)
    restarted.type_text(announce("gulf", "g1", "rain"))
    wait(left - 500ms)
    expect Peers.fetches[2..].map(fetch => fetch.id) == ["g1"]
    wait(1s)
    expect Peers.fetches.size == 5
  })
}

test "one folder lasts through a day of restarts" {
  with_outlets(() => {
    (closed, fogged) = ("إغلاقُ مطار دبـي", "الضباب يغلق مطار دبي")
    (rising, highest, milder) = ("الذهب يرتفع", "الذهب يرتفع إلى أعلى مستوى", "زلزال بقوة ٥ درجات")
    withdrawn = carry("gulf", "d5", twenty_words(101), "خبر مسحوب")
    morning = [
      carry("gulf", "d1", fog, closed),
      carry("gulf", "d2", twenty_words(1), "X"),
      carry("gulf", "d3", twenty_words(9), "Y"),
      carry("gulf", "d4", gold, rising),
      withdrawn,
      retract("gulf", "d5"),
      retract("wam", "a9"),
      correct("wam", "a8", milder),
    ]
    expect headlined(output_of(saving, morning))
      == [("1: d1 x1", closed), ("2: d2 x1", "X"), ("3: d3 x1", "Y"), ("4: d4 x1", rising)]

    noon = [
      carry("wam", "a1", fog_respelled, fogged),
      carry("gulf", "d2", twenty_words(1), "X again"),
      withdrawn,
      carry("wam", "a9", gold, "الذهب عند قمة"),
      carry("wam", "a8", twenty_words(201), "زلزال بقوة ٧ درجات"),
      carry("gulf", "d6", gold_respelled, "صعود الذهب"),
    ]
    expect headlined(output_of(saving, noon))
      == [("1: a1 x2", fogged), ("6: a8 x1", milder), ("4: d4 x2", rising)]

    evening = [
      correct("gulf", "d4", highest),
      retract("wam", "a8"),
      carry("wam", "a2", twenty_words(5), "Z"),
    ]
    expect headlined(output_of(saving, evening))
      == [("4: d4 x2!", highest), ("6: removed!", ""), ("3: removed", ""), ("2: a2 x3", "Z")]

    expect_refusal("--similarity 60", "--similarity differs from what was saved")
    write_outlets([wam()])
    expect_refusal("", "the outlet gulf has saved articles, but isn't listed")

    write_outlets([wam(rank: 3), gulf(rank: 2)])
    expect headlined(output_of(saving)) == [("1: d1 x2", closed), ("2: d2 x3", "X")]
    expect headlined(output_of("{saving} --resend", [retract("gulf", "d1")]))
      == [("1: d1 x2!", closed), ("2: d2 x3!", "X"), ("4: d4 x2!", highest), ("1: a1 x1!", fogged)]
  })
}

test "a folder lasts through a new list, and a merge into a story that was removed" {
  with_outlets(() => {
    first = output_of(saving, [
      carry("wam", "a0", "", forecast),
      paid("d1", quake),
      paid("d2", airport),
      carry("gulf", "x", twenty_words(1), "X"),
      carry("gulf", "y", twenty_words(9), "Y"),
    ])
    expect summary(first) == ["1: a0 x1", "2: d1 x2", "3: x x1", "4: y x1"]

    write_outlets([wam(), gulf(stock_bodies: [paywall])])
    respelled = "اغلاقُ مطار دبـي بسبب الضباب"
    second = output_of(saving, [
      retract("gulf", "x"),
      carry("wam", "a1", paywall, respelled),
      paid("d3", cup),
    ])
    expect headlined(second) == [("3: removed!", ""), ("2: a1 x3", respelled), ("5: d3 x1", cup)]

    third = output_of(saving, [carry("gulf", "z", twenty_words(5), "Z")])
    expect headlined(third) == [("4: removed", ""), ("3: y x2!", "Y")]
  })
}

test "however a run is stopped, the next forgets nothing that was shown, and ends with the right page" {
  with_outlets(() => {
    // An id begins with its report's letter.
    early =
      carry("wam", "m1", metro) + announce("gulf", "m2", "respelled") + carry("wam", "r1", rain)
    late = retract("wam", "m1") + retract("wam", "r1") + correct("gulf", "m2", "تصحيح")
    stopped = simulate(only: [:crash, :power_loss, :error], () => {
      process = start_command("{saving} --pace 100ms")
      process.type_text(early)
      wait(1s)
      process.type_text(late)
      process.close_input()
      exit_code = process.wait_for_exit(1m) else panic("the worker is stuck")
      CommandResult { exit_code, stdout: process.stdout() }
    })

    power_loss()
    recovered = run_command(saving, input: carry("wam", "x1", twenty_words(1)))
    expect recovered.exit_code == 0
    if stopped.exit_code is 0 | 1 { expect recovered.stdout.lines().size == 1 }

    // The feed sends everything again, and the articles come first.
    power_loss()
    replayed = [early, late].map(input => run_command(saving, input: input))
    expect replayed.all(run => run.exit_code == 0)

    var page = Map<Int, Story>(), reports = Map<Int, u8>(), replaced = Set<Text>()
    for update in updates(
      [stopped, recovered, replayed[0], replayed[1]].map(run => copy run.stdout).join("")
    ) {
      match update {
        :story(it) => {
          expect reports.get_or_insert(it.story, it.id[0]) == it.id[0] and not replaced.has(it.id)
          if page.get(it.story)?.id == "m1" and it.id != "m1" { replaced.add("m1") }
          page[it.story] = it
        }
        :removed(it) => if page.swap_remove(it.story) is some(card) { replaced.add(card.id) }
      }
    }

    expect page.map((_, it) => "{it.id} x{it.articles} {it.headline}").sorted()
      == ["m2 x1 تصحيح", "x1 x1 خبر"]
  })
}

// ## Folders that are refused

test "a folder is refused if it's in use, is damaged or isn't a folder" {
  with_outlets(() => {
    process = start_command(saving)
    process.type_text(carry("wam", "w1", metro))
    wait(1s)
    expect_refusal("", "another worker is using the folder")
    kill()

    var saved = read_file_bytes("saved/journal") else panic("nothing was saved")
    saved[saved.size - 1] ^= 1
    write_file("saved/journal", saved)
    expect_refusal("", "what's saved is damaged")

    run = run_command("{command} --state arabic.json", input: carry("wam", "w1", metro))
    expect run.exit_code == 2 and run.stdout == "" and run.stderr.contains("arabic.json")
  })
}

test "the settings that compare articles can't change, but a table's layout can" {
  with_outlets(() => {
    write_file("arabic.json", `{"variants": {"a": "bc", "d": "e"}, "marks": "xy"}`)
    expect summary(output_of(saving)).is_empty()
    for option in ["--run-length", "--similarity", "--min-words"] {
      expect_refusal("{option} 5", "{option} differs from what was saved")
    }

    write_file("arabic.json", `{"variants": {"a": "b", "d": "ce"}, "marks": "xy"}`)
    expect_refusal("", "the --spelling table differs from what was saved")
    write_file("arabic.json", `{"marks":"yx","variants":{"d":"e","a":"c\u0062"}}`)
    expect summary(output_of("{saving} --similarity 50 --timeout 1s")).is_empty()
  })
}

test "an outlet has to stay listed just if it has an article in a story, or one to fetch" {
  with_outlets(() => {
    (notices, has_article) = each(
      (carry("gulf", "g1", metro), true),
      (carry("gulf", "g1", metro) + retract("gulf", "g1"), true),
      (announce("gulf", "g1", "metro", 9s), true),
      (announce("gulf", "g1", "metro", 9s) + retract("gulf", "g1"), false),
      (announce("gulf", "g2", "missing") + retract("gulf", "g1"), false),
    )
    start_command(saving).type_text(notices)
    wait(1s)
    kill()

    write_outlets([wam()])
    if has_article {
      expect_refusal("", "the outlet gulf has saved articles, but isn't listed")
    } else {
      expect summary(output_of(saving)).is_empty()
      write_outlets([wam(), gulf()])
      expect summary(output_of(saving, [carry("gulf", "g1", metro)])).is_empty()
    }
  })
}

// ## A slow or failing disk

test "if saving fails, the worker says why, and writes no update that it couldn't save" {
  with_outlets(() => {
    expect summary(output_of(saving, [carry("wam", "w1", metro)])) == ["1: w1 x1"]
    is_running = each(true, false)
    if not is_running { set_disk_fault(:full) }
    process = start_command(saving)
    wait(1s)
    if is_running {
      set_disk_fault(:full)
      process.type_text(carry("wam", "w2", rain))
    }

    expect process.wait_for_exit(1s) == 4 and process.stdout() == ""
    expect process.stderr() == "storyfold: saving failed: \"saved/journal\": the disk is full\n"
    set_disk_fault(:ok)
    expect summary(output_of(saving, [carry("wam", "w2", rain)])) == ["2: w2 x1"]
  })
}

test "an article that's retracted while its update is being saved never leads" {
  with_outlets(() => {
    (earlier, meanwhile, expected) = each(
      ("", "", ""),
      ("", carry("gulf", "g1", metro), "1: g1 x1!"),
      (carry("gulf", "g1", metro), retract("gulf", "g1"), "1: removed!"),
    )
    _ = output_of(saving, [earlier])
    process = start_command(saving)
    wait(1s)
    set_disk_fault(:slow(2s))
    process.type_text(carry("wam", "w1", metro))
    wait(1s)
    process.type_text(meanwhile + retract("wam", "w1"))
    process.close_input()
    expect process.wait_for_exit(1m) == 0 and summary(process.stdout()).join(", ") == expected
    set_disk_fault(:ok)
    expect summary(output_of(saving)).is_empty()
  })
}

test "a slow save doesn't bring two updates closer than the pace" {
  with_outlets(() => {
    process = start_command("{saving} --pace 10s")
    wait(1s)
    set_disk_fault(:slow(2s))
    process.type_text(carry("wam", "w1", metro) + carry("wam", "w2", rain))
    expect consistently(3s, () => process.stdout() == "")
    expect prints_within(process, 6s, ["1: w1 x1"])
    set_disk_fault(:ok)
    expect consistently(9500ms, () => process.stdout().lines().size == 1)
    expect prints_within(process, 1s, ["1: w1 x1", "2: w2 x1"])
  })
}

// ## --resend

test "a resend has the new ranks, replaces what was waiting, and comes before any notice" {
  with_outlets(() => {
    start_command("{saving} --pace 1h")
      .type_text(carry("wam", "w1", metro) + carry("wam", "w2", rain) + carry("gulf", "g1", metro))
    wait(1s)
    kill()
    write_outlets([wam(rank: 2), gulf(rank: 1)])
    expect summary(output_of("{saving} --resend --pace 1h", [retract("wam", "w2")]))
      == ["1: g1 x2!", "2: w2 x1!", "2: removed!"]
    expect summary(output_of(saving)).is_empty()
  })
}

test "a resend that's cut short is finished by the next run" {
  with_outlets(() => {
    _ = output_of(saving, [
      carry("wam", "w1", metro),
      carry("wam", "w2", rain),
      carry("wam", "w3", gold),
    ])
    stopped = simulate(only: [:crash, :power_loss, :error], () => run_command("{saving} --resend"))
    sent = summary(stopped.stdout) + summary(output_of(saving))
    expect Set.of(sent).keys() == ["1: w1 x1!", "2: w2 x1!", "3: w3 x1!"]
      or (sent.is_empty() and stopped.exit_code != 0)
  })
}
