#!/usr/bin/env python3
"""Kills the built program, $PROGRAM, again and again during a day, and restarts it on one folder.

Each report comes from two outlets, and every third loses its better copy. After a kill the feed
sends the whole day again. To measure a larger day, pass the number of reports.
"""
import json, os, random, resource, subprocess, sys, time

REPORTS = int(sys.argv[1]) if len(sys.argv) > 1 else 600
KILLS = 6
SITE = f"http://127.0.0.1:{os.environ['PORT']}"
SPELLING = os.path.join(os.path.dirname(os.path.abspath(__file__)), "..", "example", "arabic.json")
OPTIONS = ["--outlets", "outlets.json", "--spelling", SPELLING, "--pace", "0s", "--state", "state"]
COMMAND = [os.environ["PROGRAM"], *OPTIONS]

rng = random.Random(1)
VOCABULARY = ["".join(rng.choices("ابتجحدرسصعفقكلمنهوي", k=5)) for _ in range(20_000)]

with open("outlets.json", "w") as file:
    json.dump({"wam": {"url": SITE, "rank": 1}, "gulf": {"url": SITE, "rank": 2}}, file)

with open("feed", "w", encoding="utf-8") as feed:

    def send(kind, outlet, report, **fields):
        notice = {"type": kind, "outlet": outlet, "id": str(report), **fields}
        print(json.dumps(notice, ensure_ascii=False), file=feed)

    for report in range(1, REPORTS + 1):
        words = rng.choices(VOCABULARY, k=400)
        send("article", "wam", report, url=SITE, headline="خبر", body=" ".join(words))
        send("article", "gulf", report, url=SITE, headline="خبر", body=" ".join(words[9:]))
        if report % 3 == 0:
            send("retraction", "wam", report)

page = {}


def show(line):
    update = json.loads(line)
    story, outlet = update["story"], update["outlet"]
    assert str(story) == update["id"], update

    # Only a retraction lets gulf lead, and a restart mustn't forget one that has been shown.
    assert not (outlet == "wam" and page.get(story) == ("gulf", 1)), update
    page[story] = (outlet, update["articles"])


def run(*arguments):
    """Returns the number of updates, and the seconds that the run took."""
    began = time.monotonic()
    lines = subprocess.check_output([*COMMAND, *arguments], stdin=subprocess.DEVNULL).splitlines()
    seconds = time.monotonic() - began
    for line in lines:
        show(line)
    return len(lines), seconds


for kill in range(1, KILLS + 1):
    with subprocess.Popen([*COMMAND, "feed"], stdout=subprocess.PIPE) as worker:
        try:
            for line in worker.stdout:
                show(line)
                if len(page) >= REPORTS * kill / (KILLS + 1):
                    worker.kill()
        finally:
            worker.kill()

run("feed")
expected = {n: ("wam", 2) if n % 3 else ("gulf", 1) for n in range(1, REPORTS + 1)}
assert page == expected

count, restart_time = run()
assert count == 0

page.clear()
count, resend_time = run("--resend")
assert count == REPORTS and list(page.items()) == list(expected.items())

print(
    f"{2 * REPORTS} articles take {os.path.getsize('state/journal') / 1e6:.0f} MB on disk."
    f" A restart took {restart_time:.1f} s, or {resend_time:.1f} s with --resend,"
    f" and {resource.getrusage(resource.RUSAGE_CHILDREN).ru_maxrss >> 10} MB of memory."
)
