// The command itself: its feeds, settings and exit codes. scenes/ tests what the worker does.
import server/scenarios { CommandResult, Peers, run_command, start_command, write_file }
import ./samples { cup, forecast, metro, quake }
import ./scenes/helpers/fake_outlets { Outlets }
import ./scenes/helpers/feed { announce, carry, retract }
import ./scenes/helpers/machine { command, wam, with_outlets, write_outlets }
import ./scenes/helpers/printed { headlined, summary }

with scenarios
with Peers = Outlets()

test "no input means no updates" {
  with_outlets(() => { expect run_command(command) == CommandResult {} })
}

test "several feeds are read together, and one that's missing doesn't stop the others" {
  with_outlets(() => {
    write_file("first", announce("wam", "w1", "metro", 1s) + announce("gulf", "g1", "metro"))
    write_file("second", announce("gulf", "g1", "metro") + retract("wam", "w1"))
    expect run_command("{command} first missing second").stderr
      == "storyfold: skipped feed \"missing\": no such file or folder\n"

    run = run_command("{command} {each("first second", "second first")}")
    expect run.exit_code == 0 and summary(run.stdout) == ["1: g1 x1"]
  })
}

test "a named feed is read in place of standard input, without its blank lines or unknown fields" {
  with_outlets(() => {
    with_language = carry("gulf", "d1", "", quake).replace(`}`, `,"lang":"ar"}`)
    write_file("feed", carry("wam", "a0", "", forecast) + "\n" + with_language)
    run = run_command("{command} feed missing", input: carry("gulf", "d9", "", cup))
    expect run.exit_code == 1 and run.stderr.contains("missing")
    expect headlined(run.stdout) == [("1: a0 x1", forecast), ("2: d1 x1", quake)]
  })
}

test "a bad line or a failed fetch is reported, and the rest goes on" {
  with_outlets(() => {
    input = "\n\{\"type\":\n"
      + retract("nobody", "1")
      + announce("wam", "gone", "missing")
      + announce("gulf", "g1", "metro")
    run = run_command(command, input: input)
    expect run.exit_code == 1 and summary(run.stdout) == ["1: g1 x1"]
    expect run.stderr.lines() == [
      "storyfold: skipped line 2 of \"standard input\": must be JSON, but ends too soon",
      "storyfold: skipped line 3 of \"standard input\": \"nobody\" isn't a listed outlet",
      "storyfold: skipped article gone of wam: the peer refused it: 404",
    ]
  })
}

test "the worker stops if nobody is reading its updates" {
  with_outlets(() => {
    process = start_command(command)
    process.close_output()
    process.type_text(announce("wam", "w1", "metro") + announce("wam", "w2", "rain", 9s))
    expect process.wait_for_exit(5s) == 3
    expect process.stderr() == "storyfold: an update was lost: \"standard output\": it's closed\n"
  })
}

// ## Mistakes in the settings

test "a mistake in the operator's files stops the worker from starting" {
  with_outlets(() => {
    write_file("arabic.json", `{"variants": {"a": "b"}, "marks": "b"}`)
    expect run_command(command) == CommandResult {
      exit_code: 2,
      stderr: "storyfold: the spelling table lists U+0062 twice\n",
    }

    write_outlets([wam(max_fetches: 0)])
    expect run_command(command) == CommandResult {
      exit_code: 2,
      stderr: "storyfold: \"outlets.json\":1: max_fetches must be at least 1\n",
    }
  })
}

test "an Arabic letter can't be both a variant and a mark" {
  with_outlets(() => {
    write_file("arabic.json", `{"variants": {"ا": "أإآ"}, "marks": "ـأ"}`)
    run = run_command(command, input: carry("wam", "a0", "", forecast))
    expect run.exit_code == 2 and run.stdout == "" and run.stderr.contains("U+0623")
  })
}

test "--min-words is at least 1" {
  with_outlets(() => {
    run = run_command("{command} --min-words 0")
    expect run.exit_code == 2 and run.stdout == "" and run.stderr.contains("--min-words")
  })
}

test "--resend needs --state" {
  with_outlets(() => {
    run = run_command("{command} --resend", input: carry("wam", "w1", metro))
    expect run.exit_code == 2 and run.stdout == "" and run.stderr.contains("--resend needs --state")
  })
}
