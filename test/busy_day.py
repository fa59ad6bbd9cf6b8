#!/usr/bin/env python3
"""Runs the built program, $PROGRAM, against real HTTP outlets and two named pipes.

Every outlet runs its own copy of every report. A retraction is sent on the second pipe while the
first is still open, and its backlog is being fetched. To measure a larger day, pass the number of
reports.
"""
import collections, gzip, os, random, threading, time
from harness import SITE, VOCABULARY, Worker, day_size, notice, serve, write_feed, write_outlets

REPORTS = day_size(100)
OUTLETS = 30
MAX_FETCHES = 2
COPYRIGHT = "جميع الحقوق محفوظة ولا يجوز نشر هذا الخبر دون إذن مسبق من الناشر"


def body(outlet, report):
    """Outlet 0 has all 400 words. The others trim the end, change a word and respell the rest."""
    words = random.Random(report).choices(VOCABULARY, k=400)[: 400 - 3 * outlet]
    words[outlet * 7] = f"تعديل{outlet}"
    text = " ".join(words)
    if outlet % 2:
        text = text.replace("ا", "أ").replace("ب", "ب\u064e\u0640")
    return f"{text}\n{COPYRIGHT}".encode()


def headline(outlet, report):
    return f"إعلانٌ عاجـل\u200f {report} من {outlet}"


lock = threading.Lock()
open_fetches = collections.Counter()
most_open = collections.Counter()
sent_gzip = threading.Event()


def answer(request):
    outlet, report = map(int, request.path.split("/")[1:])
    with lock:
        open_fetches[outlet] += 1
        most_open[outlet] = max(most_open[outlet], open_fetches[outlet])
    time.sleep(0.01)
    text = body(outlet, report)
    with lock:
        open_fetches[outlet] -= 1
    headers = {"content-type": "text/plain; charset=utf-8"}
    if outlet % 3 == 0 and "gzip" in request.headers.get("accept-encoding", ""):
        text = gzip.compress(text)
        headers["content-encoding"] = "gzip"
        sent_gzip.set()
    return text, headers


retraction_left = threading.Event()


def announce_all():
    with open("articles", "w") as feed:
        for report in range(REPORTS):
            for outlet in range(OUTLETS):
                fields = {"url": f"{SITE}/{outlet}/{report}", "headline": headline(outlet, report)}
                feed.write(notice("article", outlet, report, escaped=True, **fields))

        # A feed that has gone quiet mustn't hold up another's retraction.
        feed.flush()
        retraction_left.wait(30)


serve(answer)
write_outlets(
    {n: {"url": f"{SITE}/{n}", "rank": n + 1, "max_fetches": MAX_FETCHES} for n in range(OUTLETS)}
)
os.mkfifo("articles")
os.mkfifo("retractions")
threading.Thread(target=announce_all, daemon=True).start()

page, retracted, retracted_at, delay = {}, None, None, None
with Worker("articles", "retractions", pace="5ms", limit=120 + REPORTS / 10) as worker:
    for update in worker.updates():
        assert update["type"] == "story", update
        assert update["headline"] == headline(update["outlet"], update["id"]), update
        page[update["story"]] = update
        if update["urgent"]:
            delay = time.monotonic() - retracted_at
            retraction_left.set()
        if delay is not None:
            assert (update["outlet"], update["id"]) != retracted, update

        # Outlet 0 has the best rank, so only the retraction can take this lead off the page.
        if retracted is None and update["outlet"] == "0" and update["articles"] > 1:
            retracted, retracted_at = ("0", update["id"]), time.monotonic()
            write_feed("retractions", [notice("retraction", *retracted)])
    worker.finish()

expected = [
    (str(report), "1", OUTLETS - 1) if str(report) == retracted[1] else (str(report), "0", OUTLETS)
    for report in range(REPORTS)
]
assert sorted((it["id"], it["outlet"], it["articles"]) for it in page.values()) == sorted(expected)
assert max(most_open.values()) == MAX_FETCHES, most_open
assert sent_gzip.is_set()
assert delay is not None and delay < 5, delay

print(
    f"{REPORTS * OUTLETS} articles in {worker.seconds:.1f} s, with"
    f" {worker.cpu_seconds:.1f} s of CPU and {worker.megabytes} MB."
    f" The retraction took {delay * 1000:.0f} ms."
)
