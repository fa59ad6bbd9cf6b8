import ./samples { article, key }

fn two_outlets() -> FetchQueue { FetchQueue(Map.of_pairs([("wam", 2), ("gulf", 1)])) }

fn FetchQueue.start_all(edit self) -> Text {
  var started = List<Text>()
  while @start_next() is some(next) { started.push("{next.key.outlet}/{next.key.id}") }
  started.join(" ")
}

test "each outlet is fetched in order, up to its own limit" {
  var queue = two_outlets()
  for id in ["1", "2", "3", "4"] {
    queue.add(article(id))
    queue.add(Article { ..article(id), key: ArticleKey { outlet: "gulf", id } })
  }

  expect queue.start_all() == "wam/1 wam/2 gulf/1"
  _ = queue.finish(ArticleKey { outlet: "gulf", id: "1" }, was_fetched: true)
  expect queue.start_all() == "gulf/2"
  expect queue.finish(key("2"), was_fetched: false) == article("2")
  expect queue.start_all() == "wam/3"
}

test "an article that's announced again is only fetched again after a failure" {
  var queue = two_outlets()
  queue.add(article("1"))
  queue.add(article("1"))
  expect not queue.is_idle() and queue.start_all() == "wam/1"
  queue.add(article("1"))
  expect not queue.is_idle() and queue.start_all() == ""

  was_fetched = each(true, false)
  expect queue.finish(key("1"), was_fetched) == article("1")
  expect queue.is_idle()
  queue.add(article("1"))
  expect queue.start_all() == if was_fetched { "" } else { "wam/1" }
}
