#!/usr/bin/env python3
"""Gives the built program, $PROGRAM, a day of unrelated articles that all have listed bodies.

The outlet lists a thousand texts that differ only in their last word, and one that's as long as a
body may be. To measure a larger day, pass the number of articles.
"""
import json, os, resource, subprocess, sys, time

ARTICLES = int(sys.argv[1]) if len(sys.argv) > 1 else 5_000
MAX_BODY = 16 << 20
SITE = f"http://127.0.0.1:{os.environ['PORT']}"
SPELLING = os.path.join(os.path.dirname(os.path.abspath(__file__)), "..", "example", "arabic.json")

TEXTS = [f"هذا المحتوى متاح للمشتركين فقط اشترك الآن لقراءة المقال كاملا {n}" for n in range(1_000)]
LONGEST = "اشترك الآن ".ljust(23, ".") * (MAX_BODY // 32)
assert len(LONGEST.encode()) == MAX_BODY

with open("outlets.json", "w") as file:
    json.dump({"gulf": {"url": SITE, "rank": 1, "stock_bodies": [LONGEST, *TEXTS]}}, file)

with open("feed", "w", encoding="utf-8") as feed:
    for n in range(1, ARTICLES + 1):
        notice = {"type": "article", "outlet": "gulf", "id": str(n), "url": SITE}
        notice.update(headline=f"خبر {n}", body=LONGEST if n <= 2 else TEXTS[n % len(TEXTS)])
        print(json.dumps(notice, ensure_ascii=False), file=feed)

began = time.monotonic()
options = ["--outlets", "outlets.json", "--spelling", SPELLING, "--pace", "0s"]
lines = subprocess.check_output([os.environ["PROGRAM"], *options, "feed"]).splitlines()
assert [(it["story"], it["id"], it["articles"]) for it in map(json.loads, lines)] == [
    (n, str(n), 1) for n in range(1, ARTICLES + 1)
]

usage = resource.getrusage(resource.RUSAGE_CHILDREN)
print(f"{ARTICLES} articles in {time.monotonic() - began:.1f} s, with {usage.ru_maxrss >> 10} MB.")
