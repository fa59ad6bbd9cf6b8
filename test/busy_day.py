#!/usr/bin/env python3
"""Runs the built program, $PROGRAM, against real HTTP outlets and two named pipes.

Every outlet runs its own copy of every report. A retraction is sent on the second pipe while the
first is still open, and its backlog is being fetched. To measure a larger day, pass the number of
reports.
"""
import collections, gzip, http.server, json, os, random, resource, subprocess, sys, threading, time

REPORTS = int(sys.argv[1]) if len(sys.argv) > 1 else 100
OUTLETS = 30
MAX_FETCHES = 2
PORT = int(os.environ["PORT"])
SPELLING = os.path.join(os.path.dirname(os.path.abspath(__file__)), "..", "example", "arabic.json")

rng = random.Random(1)
VOCABULARY = ["".join(rng.choices("ابتجحدرسصعفقكلمنهوي", k=5)) for _ in range(20_000)]
COPYRIGHT = "جميع الحقوق محفوظة ولا يجوز نشر هذا الخبر دون إذن مسبق من الناشر"


def body(outlet, report):
    """Outlet 0 has all 400 words. The others trim the end, change a word and respell the rest."""
    words = random.Random(report).choices(VOCABULARY, k=400)[: 400 - 3 * outlet]
    words[outlet * 7] = f"تعديل{outlet}"
    text = " ".join(words)
    if outlet % 2:
        text = text.replace("ا", "أ").replace("ب", "ب\u064e\u0640")
    return f"{text}\n{COPYRIGHT}".encode()


def headline(outlet, report):
    return f"إعلانٌ عاجـل\u200f {report} من {outlet}"


lock = threading.Lock()
open_fetches = collections.Counter()
most_open = collections.Counter()
sent_gzip = threading.Event()


class Outlets(http.server.BaseHTTPRequestHandler):
    protocol_version = "HTTP/1.1"
    disable_nagle_algorithm = True

    def do_GET(self):
        outlet, report = map(int, self.path.split("/")[1:])
        with lock:
            open_fetches[outlet] += 1
            most_open[outlet] = max(most_open[outlet], open_fetches[outlet])
        time.sleep(0.01)
        text = body(outlet, report)
        with lock:
            open_fetches[outlet] -= 1
        self.send_response(200)
        self.send_header("content-type", "text/plain; charset=utf-8")
        if outlet % 3 == 0 and "gzip" in self.headers.get("accept-encoding", ""):
            text = gzip.compress(text)
            self.send_header("content-encoding", "gzip")
            sent_gzip.set()
        self.send_header("content-length", str(len(text)))
        self.end_headers()
        self.wfile.write(text)

    def log_message(self, *_):
        pass


class Server(http.server.ThreadingHTTPServer):
    request_queue_size = 128


def site(outlet):
    return f"http://127.0.0.1:{PORT}/{outlet}"


retraction_left = threading.Event()


def announce_all():
    with open("articles", "w") as feed:
        for report in range(REPORTS):
            for outlet in range(OUTLETS):
                notice = {"type": "article", "outlet": str(outlet), "id": str(report)}
                notice.update(url=f"{site(outlet)}/{report}", headline=headline(outlet, report))
                print(json.dumps(notice), file=feed)

        # A feed that has gone quiet mustn't hold up another's retraction.
        feed.flush()
        retraction_left.wait(30)


threading.Thread(target=Server(("127.0.0.1", PORT), Outlets).serve_forever, daemon=True).start()
with open("outlets.json", "w") as file:
    listings = {n: {"url": site(n), "rank": n + 1, "max_fetches": MAX_FETCHES} for n in range(OUTLETS)}
    json.dump(listings, file)
os.mkfifo("articles")
os.mkfifo("retractions")

began = time.monotonic()
options = ["--outlets", "outlets.json", "--spelling", SPELLING, "--pace", "5ms"]
worker = subprocess.Popen(
    [os.environ["PROGRAM"], *options, "articles", "retractions"], stdout=subprocess.PIPE
)
watchdog = threading.Timer(120 + REPORTS / 10, worker.kill)
watchdog.daemon = True
watchdog.start()
threading.Thread(target=announce_all, daemon=True).start()

page, retracted, retracted_at, delay = {}, None, None, None
try:
    for line in worker.stdout:
        update = json.loads(line)
        assert update["type"] == "story", update
        assert update["headline"] == headline(update["outlet"], update["id"]), update
        page[update["story"]] = update
        if update["urgent"]:
            delay = time.monotonic() - retracted_at
            retraction_left.set()
        if delay is not None:
            assert (update["outlet"], update["id"]) != retracted, update

        # Outlet 0 has the best rank, so only the retraction can take this lead off the page.
        if retracted is None and update["outlet"] == "0" and update["articles"] > 1:
            retracted, retracted_at = ("0", update["id"]), time.monotonic()
            with open("retractions", "w") as feed:
                print(json.dumps({"type": "retraction", "outlet": "0", "id": update["id"]}), file=feed)
    assert worker.wait() == 0
finally:
    worker.kill()

expected = [
    (str(report), "1", OUTLETS - 1) if str(report) == retracted[1] else (str(report), "0", OUTLETS)
    for report in range(REPORTS)
]
assert sorted((it["id"], it["outlet"], it["articles"]) for it in page.values()) == sorted(expected)
assert max(most_open.values()) == MAX_FETCHES, most_open
assert sent_gzip.is_set()
assert delay is not None and delay < 5, delay

usage = resource.getrusage(resource.RUSAGE_CHILDREN)
print(
    f"{REPORTS * OUTLETS} articles in {time.monotonic() - began:.1f} s, with"
    f" {usage.ru_utime + usage.ru_stime:.1f} s of CPU and {usage.ru_maxrss >> 10} MB."
    f" The retraction took {delay * 1000:.0f} ms."
)
