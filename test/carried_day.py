#!/usr/bin/env python3
"""Gives the built program, $PROGRAM, a day of articles that carry their own bodies.

Each report comes twice, and the first copy is retracted on the next line. The last report is as long
as a body may be, and a copy with one more byte is skipped. Nothing listens at the outlet's address.
To measure a larger day, pass the number of reports.
"""
import json, os, random, resource, subprocess, sys, time

REPORTS = int(sys.argv[1]) if len(sys.argv) > 1 else 3_000
MAX_BODY = 16 << 20
SITE = f"http://127.0.0.1:{os.environ['PORT']}"
SPELLING = os.path.join(os.path.dirname(os.path.abspath(__file__)), "..", "example", "arabic.json")

rng = random.Random(1)
VOCABULARY = ["".join(rng.choices("ابتجحدرسصعفقكلمنهوي", k=5)) for _ in range(20_000)]

with open("outlets.json", "w") as file:
    json.dump({"wam": {"url": SITE, "rank": 1}}, file)

with open("feed", "w", encoding="utf-8") as feed:

    def send(kind, id, **fields):
        notice = {"type": kind, "outlet": "wam", "id": id, **fields}
        print(json.dumps(notice, ensure_ascii=False), file=feed)

    for report in range(REPORTS):
        words = rng.choices(VOCABULARY, k=400 if report < REPORTS - 1 else MAX_BODY // 11)
        body = " ".join(words)
        if report == REPORTS - 1:
            body += "." * (MAX_BODY - len(body.encode()))
            send("article", "huge", url=SITE, headline="خبر", body=body + ".")
        send("article", f"first {report}", url=SITE, headline="خبر", body=body)
        send("retraction", f"first {report}")
        send("article", f"second {report}", url=SITE, headline="خبر", body=" ".join(words[9:]))

began = time.monotonic()
options = ["--outlets", "outlets.json", "--spelling", SPELLING, "--pace", "0s"]
run = subprocess.run([os.environ["PROGRAM"], *options, "feed"], capture_output=True)
assert run.stderr == b"storyfold: skipped article huge of wam: its body is too large\n", run.stderr
assert run.returncode == 1

last_updates = {update["story"]: update for update in map(json.loads, run.stdout.splitlines())}
assert {story: (it["id"], it["articles"]) for story, it in last_updates.items()} == {
    report + 1: (f"second {report}", 1) for report in range(REPORTS)
}

usage = resource.getrusage(resource.RUSAGE_CHILDREN)
print(f"{2 * REPORTS} articles in {time.monotonic() - began:.1f} s, with {usage.ru_maxrss >> 10} MB.")
