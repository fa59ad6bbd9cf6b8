// Stock bodies. A text that any outlet lists counts for every outlet.
import server/scenarios { Peers, kill, run_command, start_command, wait, write_file }
import /src/samples {
  airport, closure, cup, forecast, gold, new_line, paywall, paywall_respelled, quake, stock,
  twenty_words,
}
import ./helpers/fake_outlets { Outlets }
import ./helpers/feed { announce, carry, paid }
import ./helpers/machine {
  command, gulf, outlets_file, output_of, saving, wam, with_outlets, write_outlets,
}
import ./helpers/printed { headlined, page_after, summary }

with scenarios
with Peers = Outlets()

test "articles with a listed paywall text are stories of their own, fetched or carried" {
  with_outlets(() => {
    write_outlets([wam(), gulf(stock_bodies: [paywall])])
    lines = [
      paid("d1", closure),
      paid("d2", cup),
      each(paid("d3", new_line), announce("gulf", "d3", "paywall", 1s, new_line)),
      announce("gulf", "d4", "paywall", 2s, quake),
    ]
    expect headlined(output_of(command, lines))
      == [("1: d1 x1", closure), ("2: d2 x1", cup), ("3: d3 x1", new_line), ("4: d4 x1", quake)]
  })
}

test "a text that one outlet lists is stock at every outlet" {
  with_outlets(() => {
    write_outlets([wam(), gulf(stock_bodies: [paywall])])
    var lines: List<Text> = [carry("wam", "a0", gold)]
    for at, headline in [quake, airport, cup] {
      lines += [carry("wam", "a{at + 1}", paywall, headline), paid("d{at + 1}", headline)]
    }

    expect headlined(output_of(command, lines))
      == [("1: a0 x1", "خبر"), ("2: a1 x2", quake), ("3: a2 x2", airport), ("4: a3 x2", cup)]
  })
}

test "an outlet may list several texts, and their spaces and punctuation don't count" {
  with_outlets(() => {
    cookies =
      "نستخدم ملفات تعريف الارتباط لتحسين تجربتك على موقعنا يرجى الموافقة عليها لمتابعة القراءة"
    punctuated = "  {paywall.replace("فقط ", "فقط.\n\n").replace("كاملا", "كاملا،")}!\n"
    write_outlets([wam(), gulf(stock_bodies: [paywall, "«{cookies}»."])])
    output = output_of(command, [
      carry("gulf", "d1", punctuated, closure),
      carry("gulf", "d2", punctuated, cup),
      carry("gulf", "d3", cookies, new_line),
      carry("gulf", "d4", cookies, quake),
    ])
    expect headlined(output)
      == [("1: d1 x1", closure), ("2: d2 x1", cup), ("3: d3 x1", new_line), ("4: d4 x1", quake)]
  })
}

test "a listed text loses its byte-order mark as a body does, whatever the table says" {
  with_outlets(() => {
    write_file("arabic.json", `{"variants": {}, "marks": ""}`)
    write_outlets([wam(), gulf(stock_bodies: ["\u{feff}{paywall}"])])
    expect headlined(output_of(command, [paid("d1", closure), paid("d2", cup)]))
      == [("1: d1 x1", closure), ("2: d2 x1", cup)]
  })
}

test "a paid article joins a flash by its headline, which is also its completeness" {
  with_outlets(() => {
    write_outlets([wam(), gulf(stock_bodies: [paywall])])
    (outlet, body) = each(("wam", ""), ("gulf", stock))
    output = output_of(command, [
      carry("wam", "a0", gold),
      paid("d1", closure),
      carry(outlet, "flash", body, "{closure} اليوم"),
      paid("d2", cup),
    ])
    expect headlined(output)
      == [("1: a0 x1", "خبر"), ("2: flash x2", "{closure} اليوم"), ("3: d2 x1", cup)]
  })
}

test "a first paragraph above the paywall text is compared as a body" {
  with_outlets(() => {
    write_outlets([wam(), gulf(stock_bodies: [paywall])])
    output = output_of(command, [
      carry("wam", "a0", gold),
      carry("gulf", "d1", "{twenty_words(1)} {paywall}", closure),
      carry("gulf", "d2", "{twenty_words(1)} w21 w22 {paywall}", cup),
      paid("d3", new_line),
    ])
    expect headlined(output) == [("1: a0 x1", "خبر"), ("2: d2 x2", cup), ("3: d3 x1", new_line)]
  })
}

test "stock_bodies has to be a list of strings" {
  with_outlets(() => {
    value = each("\"{paywall}\"", "null", "7", `{}`, "[7]", `["a", null]`, `[["a"]]`)
    write_file("outlets.json", outlets_file([wam(), gulf(stock_bodies: [])]).replace("[]", value))
    run = run_command(command, input: paid("d1", closure))
    expect run.exit_code == 2 and run.stdout == "" and run.stderr.contains("stock_bodies")
  })
}

// ## Lists that change between runs

test "a new list applies to new articles and unfinished fetches, and splits no saved story" {
  with_outlets(() => {
    process = start_command(saving)
    process.type_text(carry("wam", "a0", gold) + paid("d1", closure) + paid("d2", cup))
    process.type_text(announce("gulf", "d5", "paywall", 9s, forecast))
    wait(5s)
    expect summary(process.stdout()) == ["1: a0 x1", "2: d1 x2"]
    kill()

    write_outlets([wam(), gulf(stock_bodies: [paywall])])
    expect summary(output_of("{saving} --resend", [paid("d3", new_line), paid("d4", quake)]))
      == ["1: a0 x1!", "2: d1 x2!", "3: d3 x1", "4: d4 x1", "5: d5 x1"]

    write_outlets([wam(), gulf(stock_bodies: [])])
    expect summary(output_of(saving, [paid("d6", "خبر")])) == ["2: d1 x3"]
  })
}

test "a new list applies to every outlet's new articles, and splits no saved story" {
  with_outlets(() => {
    first = [
      carry("wam", "a0", gold),
      carry("wam", "a1", paywall, quake),
      carry("wam", "a2", paywall, airport),
    ]
    expect summary(output_of(saving, first)) == ["1: a0 x1", "2: a1 x2"]
    write_outlets([wam(), gulf(stock_bodies: [paywall])])
    expect summary(output_of(saving, [
      carry("wam", "a3", paywall, cup),
      carry("wam", "a4", paywall, new_line),
    ])) == ["3: a3 x1", "4: a4 x1"]
  })
}

// ## Copies

test "copies with a listed body share a story across outlets, in any order of tasks" {
  with_outlets(() => {
    write_outlets([wam(), gulf(stock_bodies: [paywall])])
    (headline, respelled) = each((closure, "اغلاق مطار دبي بسبب الضباب الكثيف"), ("🔴", "🔴ـ"))
    write_file("first", paid("d1", headline) + announce("gulf", "d2", "paywall", 0s, respelled))
    write_file(
      "second",
      announce("wam", "a1", "paywall", 0s, headline) + carry("wam", "a2", paywall, respelled),
    )
    run = simulate(only: [], () => run_command("{command} --pace 0s first second"))
    expect run.exit_code == 0 and page_after(run.stdout) is [only] and only.articles == 4
  })
}

test "another outlet's copies of paid articles don't tie their stories together" {
  with_outlets(() => {
    write_outlets([wam(), gulf(stock_bodies: [paywall])])
    expect summary(output_of(saving, [paid("d1", closure), paid("d2", cup)]))
      == ["1: d1 x1", "2: d2 x1"]
    expect summary(output_of(saving, [
      carry("wam", "a1", paywall, closure),
      carry("wam", "a2", paywall, cup),
    ])) == ["1: a1 x2", "2: a2 x2"]
  })
}

test "a copy follows its original when the list changes, and has its own completeness" {
  with_outlets(() => {
    expect summary(output_of(saving, [paid("d1", closure)])) == ["1: d1 x1"]
    write_outlets([wam(), gulf(stock_bodies: [paywall])])
    expect summary(output_of(saving, [paid("d2", closure), paid("d3", cup)]))
      == ["1: d1 x2", "2: d3 x1"]
    write_outlets([wam(), gulf(stock_bodies: [])])
    expect summary(output_of(saving, [paid("d4", cup)])) == ["2: d4 x2"]
  })
}

// ## Any lists and copies

table Headline | text: Str | has_words: Bool {
  closure      | closure   | true
  cup          | cup       | true
  red          | "🔴"      | false
}

data PaidArticle { is_gulf: Bool, headline: Headline, is_respelled: Bool, is_punctuated: Bool }
data PaidRun { wam_lists: Bool, gulf_lists: Bool, articles: PaidArticles }
type PaidArticles = List<PaidArticle> where it.size <= 5
type PaidRuns = List<PaidRun> where it.size <= 3

// Each outlet lists a text of its own too.
fn texts_of(outlet: Str, lists_paywall: Bool) -> List<Text> {
  if lists_paywall { [outlet, paywall] } else { [outlet] }
}

// Two articles share a story just if they went by the same thing.
type Basis = body | headline(Headline) | whole(is_punctuated: Bool)

test "whoever lists a text, an article goes by what its first copy did" (runs: PaidRuns) {
  with_outlets(() => {
    var first_copies = Map<(Headline, Bool), Basis>(), stories = Map<Basis, Int>(), output = ""
    for number, run in runs {
      write_outlets([
        wam(stock_bodies: texts_of("wam", run.wam_lists)),
        gulf(stock_bodies: texts_of("gulf", run.gulf_lists)),
      ])
      var input = ""
      for at, article in run.articles {
        PaidArticle { is_gulf, headline, is_respelled, is_punctuated } = article
        words = if is_respelled { paywall_respelled } else { paywall }
        body = words + if is_punctuated { "!" } else { "" }
        input.add(carry(if is_gulf { "gulf" } else { "wam" }, "{number}-{at}", body, headline.text))

        own: Basis = if not (run.wam_lists or run.gulf_lists) {
          :body
        } else if headline.has_words {
          :headline(headline)
        } else {
          :whole(is_punctuated)
        }

        stories.increment(first_copies.get_or_insert((headline, is_punctuated), own))
      }

      ended = run_command(saving, input: input)
      expect ended.exit_code == 0
      output.add(ended.stdout)
    }

    expect page_after(output).map(card => Int(card.articles)) == stories.values()
  })
}
