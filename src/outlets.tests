fn wam() -> Outlet { Outlet("https://wam.example/ar", 1, 2, 10s) }

with Http = web.FakeHttp {}

test "a body is fetched, even from an address in Arabic" {
  Http.by_url["https://wam.example/ar/%D8%AF%D8%A8%D9%8A?v=2"] =
    web.reply(200, "خبر", [("content-type", "Text/Plain; charset=utf-8")])
  expect wam().fetch_body("https://wam.example/ar/{each("دبي", "%D8%AF%D8%A8%D9%8A")}?v=2#top")
    == "خبر"
}

test "a byte-order mark isn't part of a body" {
  body = each("خبر عاجل", "")
  Http.replies = [web.reply(200, "\u{feff}{body}")]
  expect wam().fetch_body("https://wam.example/ar/1") == body
}

test "a feed can't send a fetch outside its outlet" {
  url = each(
    "https://other.example/ar/1",
    "https://wam.example/admin",
    "https://wam.example/ar/../admin",
    "https://wam.example@other.example/ar/1",
    "file:///ar/1",
    "",
  )
  expect wam().fetch_body(url) fails error.Error { .. }
  expect Http.sent.is_empty()
}

test "an outlet that's in trouble gets three tries" {
  Http.replies = [web.reply(500), web.reply(429), web.reply(200, "خبر")]
  expect wam().fetch_body("https://wam.example/ar/1") == "خبر"

  Http.replies = List.filled(4, web.reply(503))
  expect wam().fetch_body("https://wam.example/ar/1") fails error.Error { .. }
  expect Http.sent.size == 6
}

test "each status of an outlet in trouble is tried again" {
  Http.replies = [web.reply(each(429, 500, 502, 503, 504)), web.reply(200, "خبر")]
  expect wam().fetch_body("https://wam.example/ar/1") == "خبر"
}

test "a fetch waits as long as its outlet asks, or fails at once if that's too long" {
  began = Clock.monotonic()
  Http.replies = [web.reply(429, "", [("retry-after", "35")]), web.reply(200, "خبر")]
  expect wam().fetch_body("https://wam.example/ar/1") == "خبر"
  expect Clock.monotonic() - began >= 35s

  Http.replies = [web.reply(429, "", [("retry-after", "37")]), web.reply(200, "خبر")]
  expect wam().fetch_body("https://wam.example/ar/1") fails error.Error { .. }
  expect Http.sent.size == 3
}

test "a redirect can't send a fetch outside its outlet" {
  location = each("https://other.example/ar/1", "https://wam.example/admin", "../admin")
  Http.replies = [web.reply(302, "", [("location", location)]), web.reply(200, "خبر")]
  expect wam().fetch_body("https://wam.example/ar/1") fails error.Error { .. }
  expect Http.sent.size == 1
}

test "an error page, a web page or another encoding isn't taken for a body" {
  Http.replies = [
    each(
      web.reply(404, "غير موجود"),
      web.reply(200, "<p>خبر</p>", [("content-type", "text/html")]),
      :response(web.Response { status: 200, body: [0xce, 0xc8, 0xd1] }),
    ),
  ]
  expect wam().fetch_body("https://wam.example/ar/1") fails error.Error { .. }
  expect Http.sent.size == 1
}

test "a note to come back later, or a body in UTF-16, isn't taken for the article" {
  Http.replies = [
    each(
      web.reply(202, "جارٍ التحضير"),
      // This is "خبر", and its bytes are valid as UTF-8 too.
      web.reply(200, ".\u{6}(\u{6}1\u{6}", [("content-type", "text/plain; charset=UTF-16LE")]),
    ),
  ]
  expect wam().fetch_body("https://wam.example/ar/1") fails error.Error { .. }
}

// ## Any response

// The word "خبر", as an outlet may send it. Some outlets call all that they serve Latin-1.
table Encoding | charset: Str | bytes: Str           | is_utf8: Bool {
  utf8         | "utf-8"      | "خبر"                | true
  mislabeled   | "ISO-8859-1" | "خبر"                | true
  utf16        | "utf-16"     | "\u{6}.\u{6}(\u{6}1" | false
  utf16_le     | `"UTF-16LE"` | ".\u{6}(\u{6}1\u{6}" | false
  utf32_le     | "UTF-32LE"   | ".\u{6}\u{0}\u{0}(\u{6}\u{0}\u{0}1\u{6}\u{0}\u{0}" | false
}

test "whatever an outlet answers, a fetch gives the whole article as it was written, or fails" {
  encoding = each(Encoding.all)
  headers: [(Str, Str)] = [("content-type", "text/plain; charset={encoding.charset}")]
  var accepted = List<Int>()
  for status in 200..600 {
    Http.replies = List.filled(3, web.reply(u16(status), encoding.bytes, headers))
    body = wam().fetch_body("https://wam.example/ar/1") catch _ { continue }
    expect body == if status == 204 { "" } else { "خبر" }
    accepted.push(status)
  }

  // HTTP only promises the whole resource with these. A 204 says that it's empty.
  expect accepted == if encoding.is_utf8 { [200, 203, 204] } else { [] }
}
