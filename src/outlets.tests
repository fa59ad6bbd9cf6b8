import ./changes { ChangeQueue, Changes }
import ./pauses { Pauses }

fn wam() -> Outlet { Outlet("wam", "https://wam.example/ar", 1, 2, 10s) }

with Http = web.FakeHttp {},
  Pauses = pauses.PauseEnds(),
  Changes = ChangeQueue(keeps_changes: false)

test "a body is fetched, even from an address in Arabic" {
  Http.by_url["https://wam.example/ar/%D8%AF%D8%A8%D9%8A?v=2"] =
    web.reply(200, "خبر", [("content-type", "Text/Plain; charset=utf-8")])
  expect wam().fetch_body("https://wam.example/ar/{each("دبي", "%D8%AF%D8%A8%D9%8A")}?v=2#top")
    == "خبر"
}

test "a byte-order mark isn't part of a body" {
  body = each("خبر عاجل", "")
  Http.replies = [web.reply(200, "\u{feff}{body}")]
  expect wam().fetch_body("https://wam.example/ar/1") == body
  expect wam().carried_body("https://wam.example/ar/1", "\u{feff}{body}") == body
}

test "a feed can't send a fetch outside its outlet" {
  url = each(
    "https://other.example/ar/1",
    "https://wam.example/admin",
    "https://wam.example/ar/../admin",
    "https://wam.example@other.example/ar/1",
    "file:///ar/1",
    "",
  )
  expect wam().fetch_body(url) fails error.Error { .. }
  expect wam().carried_body(url, "خبر") fails error.Error { .. }
  expect Http.sent.is_empty()
}

test "an outlet that's in trouble gets three tries" {
  Http.replies = [web.reply(500), web.reply(429), web.reply(200, "خبر")]
  expect wam().fetch_body("https://wam.example/ar/1") == "خبر"

  Http.replies = List.filled(4, web.reply(503))
  expect wam().fetch_body("https://wam.example/ar/1") fails error.Error { .. }
  expect Http.sent.size == 6
}

test "each status of an outlet in trouble is tried again" {
  Http.replies = [web.reply(each(429, 500, 502, 503, 504)), web.reply(200, "خبر")]
  expect wam().fetch_body("https://wam.example/ar/1") == "خبر"
}

test "a fetch waits as long as its outlet asks, up to two minutes" {
  (asked, expected) = each(
    ("35", 35s),
    ("37", 37s),
    ("120", 120s),
    ("121", 120s),
    ("99999999999999999999999", 120s),
    ("Fri, 31 Dec 9999 23:59:59 GMT", 120s),
    ("Thu, 01 Jan 1970 00:00:00 GMT", 0s),
    ("0", 0s),
    ("-5", 0s),
    ("soon", 0s),
  )
  began = Clock.monotonic()
  Http.replies =
    List.filled(2, web.reply(429, "", [("retry-after", asked)])) + [web.reply(200, "خبر")]
  expect wam().fetch_body("https://wam.example/ar/1") == "خبر"
  expect expected * 2 <= Clock.monotonic() - began < expected * 2 + 1s
}

test "a Retry-After pauses its outlet just if the status is retried" {
  var paused = List<Int>()
  for status in 200..600 {
    Http.replies = [web.reply(u16(status), "", [("retry-after", "5")]), web.reply(200, "خبر")]
    began = Clock.monotonic()
    _ = wam().fetch_body("https://wam.example/ar/1") catch _ {}
    expect Http.replies.is_empty() == (Pauses.end_of("wam") > began)
    if Http.replies.is_empty() { paused.push(status) }
  }

  expect paused == [429, 500, 502, 503, 504, 507]
}

test "a body over the limit is refused and not cut short, and doesn't hide a Retry-After" {
  huge = "a".repeat((16 << 20) + 1)
  began = Clock.monotonic()
  Http.replies = [web.reply(429, huge, [("retry-after", "60")]), web.reply(200, huge)]
  expect wam().fetch_body("https://wam.example/ar/1") fails error.Error { .. }
  expect Http.sent.size == 2 and Clock.monotonic() - began >= 60s
}

test "a body may have 16 MiB and no more, whether it's fetched or comes in a notice" {
  url = "https://wam.example/ar/1"
  largest = "خ".repeat(8 << 20)
  Http.replies = [web.reply(200, largest)]
  expect wam().fetch_body(url).size == 16 << 20
  expect wam().carried_body(url, largest).size == 16 << 20
  expect wam().carried_body(url, largest + ".") fails error.Error { .. }
}

test "a body that breaks off is tried again" {
  Http.replies = [:truncated(200, :ended_early), web.reply(200, "خبر")]
  expect wam().fetch_body("https://wam.example/ar/1") == "خبر"
}

test "a redirect can't send a fetch outside its outlet" {
  location = each("https://other.example/ar/1", "https://wam.example/admin", "../admin")
  Http.replies = [web.reply(302, "", [("location", location)]), web.reply(200, "خبر")]
  expect wam().fetch_body("https://wam.example/ar/1") fails error.Error { .. }
  expect Http.sent.size == 1
}

test "an error page, a web page or another encoding isn't taken for a body" {
  Http.replies = [
    each(
      web.reply(404, "غير موجود"),
      web.reply(200, "<p>خبر</p>", [("content-type", "text/html")]),
      :response(web.Response { status: 200, body: [0xce, 0xc8, 0xd1] }),
    ),
  ]
  expect wam().fetch_body("https://wam.example/ar/1") fails error.Error { .. }
  expect Http.sent.size == 1
}

test "a note to come back later, or a body in UTF-16, isn't taken for the article" {
  Http.replies = [
    each(
      web.reply(202, "جارٍ التحضير"),
      // This is "خبر", and its bytes are valid as UTF-8 too.
      web.reply(200, ".\u{6}(\u{6}1\u{6}", [("content-type", "text/plain; charset=UTF-16LE")]),
    ),
  ]
  expect wam().fetch_body("https://wam.example/ar/1") fails error.Error { .. }
}

// ## Any response

// The word "خبر", as an outlet may send it. Some outlets call all that they serve Latin-1.
table Encoding | charset: Str | bytes: Str           | is_utf8: Bool {
  utf8         | "utf-8"      | "خبر"                | true
  mislabeled   | "ISO-8859-1" | "خبر"                | true
  utf16        | "utf-16"     | "\u{6}.\u{6}(\u{6}1" | false
  utf16_le     | `"UTF-16LE"` | ".\u{6}(\u{6}1\u{6}" | false
  utf32_le     | "UTF-32LE"   | ".\u{6}\u{0}\u{0}(\u{6}\u{0}\u{0}1\u{6}\u{0}\u{0}" | false
}

test "whatever an outlet answers, a fetch gives the whole article as it was written, or fails" {
  encoding = each(Encoding.all)
  headers: [(Str, Str)] = [("content-type", "text/plain; charset={encoding.charset}")]
  var accepted = List<Int>()
  for status in 200..600 {
    Http.replies = List.filled(3, web.reply(u16(status), encoding.bytes, headers))
    body = wam().fetch_body("https://wam.example/ar/1") catch _ { continue }
    expect body == if status == 204 { "" } else { "خبر" }
    accepted.push(status)
  }

  // HTTP only promises the whole resource with these. A 204 says that it's empty.
  expect accepted == if encoding.is_utf8 { [200, 203, 204] } else { [] }
}
