import unicode
import ./comparison { MinWords }
import ./samples { first_words, metro, metro_respelled, paywall, paywall_respelled, rain }
import ./similarity { is_similar }
import ./spelling { Spelling }

fn wording(body: Str, headline: Str = "", min_words: MinWords = 1, listed: [Text] = []) -> Wording {
  Reading(
    headline,
    body,
    samples.stock_bodies(listed),
    samples.arabic_comparison(min_words),
  ).wording
}

test "marks and variants don't change a wording" {
  expect wording(metro_respelled) == wording(metro)
  expect wording(metro).word_count == 22 and wording(metro).runs.size == 20
}

test "a mark never splits a word or makes one" (at: u8) {
  var marked = ""
  for i, c in metro.char_list() {
    if i == at {
      marked.add(each("\u{64e}", "\u{640}", "\u{200f}", "\u{651}\u{200b}"))
    }

    marked.push_char(c)
  }

  expect wording(marked) == wording(metro)
}

test "punctuation and spacing only separate words" {
  expect wording("«قال»،  الوزير:\n\u{a0}نعم؟") == wording("قال الوزير نعم")
  expect wording("قال الوزير نعم") != wording("قا لالوزير نعم")
}

test "every invisible character that the table leaves is read as a symbol is" {
  ranges = unicode.property_ranges("Default_Ignorable_Code_Point") else panic("it's a property")
  plain = Spelling(spelling.Table { variants: Map(), marks: "" })
  stock = StockBodies(["قال الوزير"], plain)
  comparison = Comparison { run_length: 3, similarity: 50, min_words: 2, spelling: plain }
  for range in ranges.chunks(2) {
    for code in range[0]..=range[1] {
      c = Char.of(u32(code)) else panic("no surrogate is invisible")
      for (headline, body) in [("+خبر+عاجل +", "+"), ("خبر", "قال+الوزير +"), ("", "لا+ + نعم+")] {
        hidden = Reading(headline.replace("+", "{c}"), body.replace("+", "{c}"), stock, comparison)
        expect hidden.wording == Reading(headline, body, stock, comparison).wording
      }
    }
  }
}

test "an article with no words in its body is compared by its headline" {
  expect wording(each("", " … ", "\u{64e}"), headline: metro) == wording(metro)
  expect wording(rain, headline: metro) == wording(rain)
  expect wording("").word_count == 0
}

test "a body counts once it has enough words, and marks aren't words" {
  expect wording(first_words(rain, 10), metro, min_words: 10) == wording(first_words(rain, 10))
  expect wording("{first_words(rain, 9)} \u{640}", metro, min_words: 10) == wording(metro)
}

test "a listed body gives way to its headline, however either text is spelled or punctuated" {
  forms: List<Text> = [paywall, paywall_respelled, " «{paywall.replace(" ", "،\n")}»! \u{640}"]
  expect wording(each(forms), metro, listed: [rain, each(forms)]) == wording(metro)
}

test "a body with more words than a listed text, or fewer, or in another order, is compared" {
  body = each(
    "عاجل {paywall}",
    "{paywall} عاجل",
    "{paywall} {paywall}",
    first_words(paywall, 14),
    paywall.replace("متاح للمشتركين", "للمشتركين متاح"),
    paywall.replace("متاح للمشتركين", "متاحللمشتركين"),
  )
  expect wording(body, metro, listed: ["", paywall]) == wording(body)
}

test "a listed body under a headline with no words only matches its equal" {
  red = wording(paywall, "🔴", listed: [paywall])
  expect red.word_count == 0 and red == wording(paywall_respelled, "🔴", listed: [paywall])
  expect not is_similar(red, wording(paywall, "⚽", listed: [paywall]), 0)
  expect not is_similar(red, wording("{paywall}!", "🔴", listed: [paywall]), 0)
}

// Texts that only differ in their spelling have the same number.
table Short  | text: Str                | number: Int                      | has_words: Bool {
  quake      | "زلزال يضرب جنوب إيران"  | 1                                | true
  respelled  | "زلزالٌ يضـرب جنوب ايران" | 1                                | true
  stock      | "التفاصيل لاحقاً"         | 2                                | true
  nine_words | "هذا خبر عاجل وسنوافيكم بالمزيد من التفاصيل فور ورودها" | 3 | true
  red        | "🔴"                     | 4                                | false
  red_marked | "🔴\u{200f}"             | 4                                | false
  red_spaced | "🔴 "                    | 5                                | false
  space      | " "                      | 6                                | false
  ball       | "⚽"                     | 7                                | false
  empty      | ""                       | 8                                | false
  mark       | "\u{640}"                | 8                                | false
}

test "flashes match by their headlines, and by their bodies too if the headlines have no words" {
  (headline, body) = (each(Short.all), each(Short.all))
  flash = wording(body.text, headline.text, min_words: 10)
  for other_headline in Short.all {
    for other_body in Short.all {
      expect is_similar(flash, wording(other_body.text, other_headline.text, min_words: 10), 0)
        == (headline.number == other_headline.number
          and (headline.has_words or body.number == other_body.number))
    }
  }
}
