#!/usr/bin/env python3
"""Checks that a notice doesn't cost the built program, $PROGRAM, more as its page or its folder grows.

The tasks share one core, so a retraction has to wait for whatever came just before it. This compares
the CPU time of a short day and a long one, so the machine's speed makes no difference.
"""
import http.server, json, os, subprocess, threading

DAYS = 2_000, 32_000
SAVED_DAYS = 1_000, 8_000  # These are shorter, since each update waits for the disk.
SITE = f"http://127.0.0.1:{os.environ['PORT']}"
SPELLING = os.path.join(os.path.dirname(os.path.abspath(__file__)), "..", "example", "arabic.json")


class Outlet(http.server.BaseHTTPRequestHandler):
    protocol_version = "HTTP/1.1"
    disable_nagle_algorithm = True

    def do_GET(self):
        text = f"خبر {self.path}".encode()
        self.send_response(200)
        self.send_header("content-length", str(len(text)))
        self.end_headers()
        self.wfile.write(text)

    def log_message(self, *_):
        pass


def notice(kind, number, **fields):
    return json.dumps({"type": kind, "outlet": "wam", "id": f"{number:08}", **fields}) + "\n"


def cpu_for_each_article(count, is_saved):
    """Each article is a story of its own, which goes through every kind of notice."""
    options = ["--outlets", "outlets.json", "--spelling", SPELLING, "--pace", "0s", "--min-words", "1"]
    if is_saved:
        options += ["--state", f"state {count}"]
    worker = subprocess.Popen(
        [os.environ["PROGRAM"], *options],
        stdin=subprocess.PIPE,
        stdout=subprocess.PIPE,
        encoding="utf-8",
    )
    watchdog = threading.Timer(240, worker.kill)
    watchdog.daemon = True
    watchdog.start()

    def exchange(notices):
        """Sends the notices in one burst, and returns an update for each article."""
        worker.stdin.writelines(notices)
        worker.stdin.flush()
        return [json.loads(worker.stdout.readline()) for _ in range(count)]

    try:
        numbers = range(count)
        articles = [notice("article", n, url=f"{SITE}/{n}", headline="خبر") for n in numbers]
        updates = exchange(articles)
        assert sorted(int(update["id"]) for update in updates) == list(numbers)

        # Neither a repeat nor a notice about an unknown article makes an update.
        worker.stdin.writelines(articles)
        worker.stdin.writelines(notice("retraction", count + n) for n in numbers)
        updates = exchange(notice("correction", n, headline="تصحيح") for n in numbers)
        assert all(update["headline"] == "تصحيح" and update["urgent"] for update in updates)

        updates = exchange(notice("retraction", n) for n in numbers)
        assert all(update["type"] == "removed" and update["urgent"] for update in updates)

        worker.stdin.close()
        assert worker.stdout.read() == ""
        _, status, usage = os.wait4(worker.pid, 0)
        assert status == 0
    finally:
        worker.kill()

    return (usage.ru_utime + usage.ru_stime) / count


server = http.server.ThreadingHTTPServer(("127.0.0.1", int(os.environ["PORT"])), Outlet)
threading.Thread(target=server.serve_forever, daemon=True).start()
with open("outlets.json", "w") as file:
    json.dump({"wam": {"url": SITE, "rank": 1, "max_fetches": 4}}, file)

for days, is_saved in [(DAYS, False), (SAVED_DAYS, True)]:
    short, long = (cpu_for_each_article(count, is_saved) for count in days)
    print(f"An article took {short * 1e6:.0f} us on the short day, and {long * 1e6:.0f} us on the long.")
    assert long < 2 * short
