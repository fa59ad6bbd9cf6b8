// Which articles share a story, and which of them leads it.
import server/scenarios { Peers, run_command, write_file }
import /src/samples {
  airport, cup, first_words, football, forecast, gold, new_line, paywall, quake, stock, ten_words,
  twenty_words, warning,
}
import ./helpers/fake_outlets { Outlets }
import ./helpers/feed { announce, carry, correct }
import ./helpers/machine { command, gulf, output_of, wam, with_outlets, write_outlets }
import ./helpers/printed { headlined, summary, updates }

with scenarios
with Peers = Outlets()

test "copies from several outlets become one story, with its headline untouched" {
  with_outlets(() => {
    headline = " إفتِتاحُ خطٍّ جديـــد\u{200f} \"\u{fefb}\" ١٤\u{a0}ا\u{654} "
    input = announce("gulf", "g1", "metro")
      + announce("gulf", "g2", "rain", 100ms)
      + announce("wam", "w1", "respelled", 200ms, headline)
    run = run_command(command, input: input)
    expect run.exit_code == 0 and run.stderr == ""
    expect summary(run.stdout) == ["1: g1 x1", "2: g2 x1", "1: w1 x2"]
    expect updates(run.stdout)[2] is :story(last) and last.headline == headline
  })
}

test "copies that arrive at the same moment make one story, in any order of tasks" {
  with_outlets(() => {
    input = announce("wam", "w1", "metro", 1s)
      + announce("wam", "w2", "respelled", 1s)
      + announce("gulf", "g1", "respelled", 1s)
      + announce("gulf", "g2", "metro", 1s)
    run = simulate(only: [], () => run_command("{command} --pace 0s", input: input))
    expect run.exit_code == 0
    expect summary(run.stdout).all(line => line.starts_with("1: "))
    expect updates(run.stdout).last() is some(:story(last))
      and last.articles == 4
      and last.outlet == "wam"
  })
}

// The last update, once the whole report and one other have been read.
fn second_update(other: Str, options: Str) -> Text {
  input = announce("wam", "w1", "metro") + announce("wam", "w2", other, 1s)
  summary(run_command("{command} {options}", input: input).stdout)[1]
}

test "by default articles have to share over half of their runs of three words" {
  with_outlets(() => {
    expect second_update("over_half", "") == "1: w1 x2"
    expect second_update("half", "") == "2: w2 x1"
    expect second_update("half", "--similarity 49") == "1: w1 x2"
    expect second_update("half", "--run-length 2") == "1: w1 x2"
    expect second_update("over_half", "--run-length 4") == "1: w1 x2"
    expect second_update("over_half", "--run-length 5") == "2: w2 x1"
  })
}

test "--run-length and --similarity work together, and exactly that share isn't enough" {
  with_outlets(() => {
    output = output_of("{command} --run-length 2 --similarity 60", [
      carry("wam", "a0", "", forecast),
      carry("gulf", "d1", "{twenty_words(1)} w21"),
      carry("gulf", "d2", first_words(twenty_words(1), 13)),
      carry("gulf", "d3", first_words(twenty_words(101), 14)),
      carry("gulf", "d4", "{twenty_words(101)} w121"),
    ])
    expect summary(output) == ["1: a0 x1", "2: d1 x1", "3: d2 x1", "4: d4 x2"]
  })
}

// ## Flashes, which go by their headlines

test "unrelated flashes with the same short body, or with no words at all, are two stories" {
  with_outlets(() => {
    (body, first, second) =
      each(("stock", "زلزال يضرب جنوب إيران", "إغلاق مطار دبي بسبب الضباب"), ("empty", "🔴", "⚽"))
    input = announce("wam", "w1", body, 0s, first) + announce("wam", "w2", body, 100ms, second)
    expect summary(run_command(command, input: input).stdout) == ["1: w1 x1", "2: w2 x1"]
  })
}

test "flashes in notices go by their headlines, however those are spelled" {
  with_outlets(() => {
    respelled = "اغلاقُ مطار دبـي بسبب الضباب"
    output = output_of(command, [
      carry("wam", "a1", stock, quake),
      carry("gulf", "d1", stock, airport),
      carry("wam", "a2", "يتبع", respelled),
    ])
    expect headlined(output) == [("1: a1 x1", quake), ("2: a2 x2", respelled)]
  })
}

test "by default a body needs ten words to be compared in place of its headline" {
  with_outlets(() => {
    (body, option, expected) = each(
      ("nine", "", "2: w2 x1"),
      ("ten", "", "1: w1 x2"),
      ("nine", "--min-words 9", "1: w1 x2"),
      ("ten", "--min-words 11", "2: w2 x1"),
    )
    input = announce("wam", "w1", body, 0s, "أمطار") + announce("wam", "w2", body, 1s, "طقس")
    expect summary(run_command("{command} {option}", input: input).stdout)[1] == expected
  })
}

test "a fuller headline leads its flash, and a body of ten words outweighs its headline" {
  with_outlets(() => {
    nine_words = "هذا خبر عاجل وسنوافيكم بالمزيد من التفاصيل فور ورودها"
    output = output_of(command, [
      carry("gulf", "d1", nine_words, quake),
      carry("gulf", "d2", nine_words, airport),
      carry("gulf", "d3", "يتبع", "{airport} الكثيف"),
      carry("gulf", "d4", ten_words, "خط جديد للمترو"),
      carry("gulf", "d5", ten_words, "دبي توسع شبكة النقل العام"),
    ])
    expect headlined(output)
      == [("1: d1 x1", quake), ("2: d3 x2", "{airport} الكثيف"), ("3: d4 x2", "خط جديد للمترو")]
  })
}

test "with --min-words 1, a short body is compared like any other" {
  with_outlets(() => {
    lines = [
      carry("wam", "a0", "", forecast),
      carry("wam", "a1", stock, quake),
      carry("gulf", "d1", stock, airport),
    ]
    expect headlined(output_of("{command} --min-words 1", lines))
      == [("1: a0 x1", forecast), ("2: a1 x2", quake)]
  })
}

test "a flash whose headline has no words only joins its equals" {
  with_outlets(() => {
    output = output_of(command, [
      carry("wam", "a0", "", forecast),
      carry("gulf", "d1", "", "🔴"),
      carry("gulf", "d2", "", "⚽"),
      carry("wam", "a1", "ـ", "🔴"),
      carry("gulf", "d3", "يتبع", "🔴"),
    ])
    expect headlined(output)
      == [("1: a0 x1", forecast), ("2: a1 x2", "🔴"), ("3: d2 x1", "⚽"), ("4: d3 x1", "🔴")]
  })
}

test "a flash goes by the headline that it was announced with, whatever corrections come" {
  with_outlets(() => {
    output = output_of(command, [
      carry("wam", "a0", "", forecast),
      correct("gulf", "d1", cup),
      carry("gulf", "d1", "", quake),
      correct("gulf", "d1", airport),
      carry("gulf", "d2", "", airport),
      carry("gulf", "d3", "", quake),
    ])
    expect headlined(output)
      == [("1: a0 x1", forecast), ("2: d1 x2", airport), ("3: d2 x1", airport)]
  })
}

// ## Invisible characters

test "flashes headed by colored emoji, or emoji between direction marks, only join their equals" {
  with_outlets(() => {
    (red, ball) = ("\u{202b}🔴\u{202c}", "\u{202b}⚽\u{202c}")
    output = output_of(command, [
      carry("gulf", "d1", stock, warning),
      carry("gulf", "d2", stock, football),
      carry("gulf", "d3", stock, red),
      carry("gulf", "d4", stock, ball),
      carry("gulf", "d5", "التفاصيل لاحقا", football),
    ])
    expect headlined(output)
      == [("1: d1 x1", warning), ("2: d2 x2", football), ("3: d3 x1", red), ("4: d4 x1", ball)]
  })
}

test "a colored emoji doesn't hide a listed text, or a headline's first word" {
  with_outlets(() => {
    write_outlets([wam(), gulf(stock_bodies: [paywall])])
    output = output_of(command, [
      carry("wam", "a0", gold),
      carry("gulf", "d1", "{warning} {paywall}", airport),
      carry("gulf", "d2", "{warning} {paywall}", cup),
      carry("gulf", "d3", "", quake),
      carry("wam", "a1", "", "{warning}{quake}"),
    ])
    expect headlined(output) == [
      ("1: a0 x1", "خبر"),
      ("2: d1 x1", airport),
      ("3: d2 x1", cup),
      ("4: a1 x2", "{warning}{quake}"),
    ]
  })
}

test "an invisible character doesn't make a short body long enough, and does separate words" {
  with_outlets(() => {
    short = "{first_words(twenty_words(1), 9)} {warning}"
    output = output_of(command, [
      carry("wam", "a0", gold),
      carry("gulf", "d1", short, airport),
      carry("gulf", "d2", short, cup),
      carry("gulf", "d3", twenty_words(101).replace(" ", "\u{2060}"), new_line),
      carry("gulf", "d4", twenty_words(101), quake),
    ])
    expect headlined(output)
      == [("1: a0 x1", "خبر"), ("2: d1 x1", airport), ("3: d2 x1", cup), ("4: d3 x2", new_line)]
  })
}

test "a keycap's frame is a word, unless the table lists it as a mark" {
  with_outlets(() => {
    lines = [
      carry("wam", "a0", "", forecast),
      carry("gulf", "d1", "", "#\u{fe0f}\u{20e3}"),
      carry("gulf", "d2", "", "*\u{fe0f}\u{20e3}"),
    ]
    expect summary(output_of(command, lines)) == ["1: a0 x1", "2: d1 x2"]
    write_file("arabic.json", `{"variants": {}, "marks": "\u20e3"}`)
    expect summary(output_of(command, lines)) == ["1: a0 x1", "2: d1 x1", "3: d2 x1"]
  })
}
