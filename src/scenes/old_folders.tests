// Folders that earlier versions of the worker saved.
import server/scenarios { Peers, write_file }
import /src/samples {
  cup, first_words, football, new_line, paywall, quake, rain, twenty_words, warning,
}
import ./helpers/fake_outlets { Outlets }
import ./helpers/feed { carry, paid }
import ./helpers/machine { gulf, output_of, saving, wam, with_outlets, write_outlets }
import ./helpers/printed { summary }

with scenarios
with Peers = Outlets()

// The program saved this before it had lists, with the table below. Story 1 is wam's flash a0, and
// story 2 has gulf's paywall text twice: d1 under `closure`, and d2 under `cup`.
const journal_before_lists: [u8] = embed "../../test/before_lists.journal"

// Two earlier versions saved this, with the table below, and `flashes_before_invisibles` as gulf's
// d1 to d6. The first four are from before there were lists.
const journal_before_invisibles: [u8] = embed "../../test/before_invisibles.journal"

fn flashes_before_invisibles() -> List<(Text, Text)> {
  [
    (warning, ""),
    (football, ""),
    ("{warning}{quake}", ""),
    ("خبر", "{first_words(twenty_words(1), 9)} {warning}"),
    ("☀\u{fe0f}", ""),
    ("خبر", "{first_words(twenty_words(101), 9)} {warning}"),
  ]
}

test "a folder from before there were lists keeps its stories, and copies still join them" {
  with_outlets(() => {
    write_file("arabic.json", `{"variants": {"ا": "أإآ"}, "marks": "ـُ"}`)
    write_file("saved/journal", journal_before_lists)
    write_outlets([wam(), gulf(stock_bodies: [paywall])])
    expect summary(output_of("{saving} --resend", [paid("d3", new_line), paid("d4", quake)]))
      == ["1: a0 x1!", "2: d1 x2!", "3: d3 x1", "4: d4 x1"]
    expect summary(output_of(saving, [paid("d5", "اغلاق مطار دبي بسبب الضباب الكثيف")]))
      == ["2: d1 x3"]

    // The same headline isn't enough, under another listed text.
    write_outlets([wam(), gulf(stock_bodies: [paywall, rain])])
    expect summary(output_of(saving, [carry("gulf", "d6", rain, cup)])) == ["5: d6 x1"]
  })
}

test "a folder from when invisible characters were words keeps its stories, and their copies" {
  with_outlets(() => {
    write_file("arabic.json", `{"variants": {"ا": "أإآ"}, "marks": "ـُ"}`)
    write_file("saved/journal", journal_before_invisibles)
    expect summary(output_of("{saving} --resend"))
      == ["1: d1 x3!", "2: d3 x1!", "3: d4 x1!", "4: d6 x1!"]

    var copies = List<Text>()
    for at, (headline, body) in flashes_before_invisibles() {
      copies += summary(output_of(saving, [carry("gulf", "copy {at}", body, "{headline}ـ")]))
    }

    expect copies == ["1: d1 x4", "1: d1 x5", "2: d3 x2", "3: d4 x2", "1: d1 x6", "4: d6 x2"]
    expect summary(output_of(saving, [carry("gulf", "new", "", "✈\u{fe0f}")])) == ["5: new x1"]
  })
}
