#!/usr/bin/env python3
"""Gives the built program, $PROGRAM, a day of unrelated articles that all have listed bodies.

The outlet lists a thousand texts that differ only in their last word, and one that's as long as a
body may be. To measure a larger day, pass the number of articles.
"""
from harness import MAX_BODY, Worker, carry, day_size, write_feed, write_outlets

ARTICLES = day_size(5_000)
TEXTS = [f"هذا المحتوى متاح للمشتركين فقط اشترك الآن لقراءة المقال كاملا {n}" for n in range(1_000)]
LONGEST = "اشترك الآن ".ljust(23, ".") * (MAX_BODY // 32)
assert len(LONGEST.encode()) == MAX_BODY


def day():
    for n in range(1, ARTICLES + 1):
        yield carry("gulf", n, LONGEST if n <= 2 else TEXTS[n % len(TEXTS)], f"خبر {n}")


write_outlets({"gulf": {"rank": 1, "stock_bodies": [LONGEST, *TEXTS]}})
write_feed("feed", day())
with Worker("feed") as worker:
    updates = [(it["story"], it["id"], it["articles"]) for it in worker.updates()]
    worker.finish()

assert updates == [(n, str(n), 1) for n in range(1, ARTICLES + 1)]
print(f"{ARTICLES} articles in {worker.seconds:.1f} s, with {worker.megabytes} MB.")
