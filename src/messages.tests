import ./samples { key }
import ./stories { Card }

test "each kind of notice is read, and fields that a feed adds are ignored" {
  expect parse_notice(
    `{"type":"article","outlet":"wam","id":"7","url":"u","headline":" \u0623\u064e ","lang":"ar"}`
  ) == :article(Announcement { outlet: "wam", id: "7", url: "u", headline: " أَ " })
  expect parse_notice(`{"outlet":"wam","id":"7","type":"retraction"}`)
    == :retraction(Retraction { outlet: "wam", id: "7" })
  expect parse_notice(`{"type":"correction","outlet":"wam","id":"7","headline":"h"}`)
    == :correction(Correction { outlet: "wam", id: "7", headline: "h" })
}

fn with_body(value: Str) -> Notice {
  parse_notice(
    `{"type":"article","outlet":"wam","id":"7","url":"u","headline":"h","body":` + value + "}"
  )
}

test "an article's body is a string, or null for none" {
  expect with_body(`"خبر\n"`) is :article(about) and about.body == "خبر\n"
  expect with_body(`""`) is :article(empty) and empty.body == ""
  expect with_body("null") is :article(absent) and absent.body is none
  expect with_body(each("7", "false", "[]", `["خبر"]`, "\{}", `"\ud83d"`)) fails json.Error { .. }
}

test "a damaged notice is refused" {
  expect parse_notice(
    each(`{"type":"article","outlet":"wam","id":"7"}`, `{"type":"ad"}`, `{"type":"retr`, "[]")
  ) fails json.Error { .. }
}

test "a headline that can't be kept exactly is refused, and not repaired" {
  headline: List<u8> = each(copy `\ud83d`.bytes, [0xc7, 0xe1])
  expect parse_notice(concat([
    `{"type":"correction","outlet":"wam","id":"7","headline":"`,
    headline,
    `"}`,
  ])) fails json.Error { .. }
}

fn line_for(headline: Str) -> Text {
  card = Card { lead: key("7"), url: "u", headline, article_count: 2 }
  encode_update(Update { story: 1, card, is_urgent: false })
}

test "updates are written as README.md shows" {
  expect line_for("دُبـي")
    == `{"type":"story","story":1,"headline":"دُبـي","outlet":"wam","id":"7","url":"u","articles":2,"urgent":false}`
  expect encode_update(Update { story: 1, card: none, is_urgent: true })
    == `{"type":"removed","story":1,"urgent":true}`
}

test "no headline can break its line" (start: Text) {
  line = line_for("{start}\r\n\"")
  expect not line.has('\n') and not line.has('\r')
}
