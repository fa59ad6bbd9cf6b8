#!/usr/bin/env python3
"""Checks that a notice doesn't cost the built program, $PROGRAM, more as its page or its folder grows.

The tasks share one core, so a retraction has to wait for whatever came just before it. This compares
the CPU time of a short day and a long one, so the machine's speed makes no difference.
"""
from harness import SITE, Worker, notice, serve, write_outlets

DAYS = 2_000, 32_000
SAVED_DAYS = 1_000, 8_000  # These are shorter, since each update waits for the disk.


def about(kind, number, **fields):
    return notice(kind, "wam", f"{number:08}", **fields)


def cpu_for_each_article(count, is_saved):
    """Each article is a story of its own, which goes through every kind of notice."""
    state = ["--state", f"state {count}"] if is_saved else []
    with Worker("--min-words", "1", *state) as worker:

        def exchange(lines):
            """Sends the notices in one burst, and returns an update for each article."""
            worker.send(lines)
            return [worker.next_update() for _ in range(count)]

        numbers = range(count)
        articles = [about("article", n, url=f"{SITE}/{n}", headline="خبر") for n in numbers]
        updates = exchange(articles)
        assert sorted(int(update["id"]) for update in updates) == list(numbers)

        # Neither a repeat nor a notice about an unknown article makes an update.
        worker.send(articles)
        worker.send(about("retraction", count + n) for n in numbers)
        updates = exchange(about("correction", n, headline="تصحيح") for n in numbers)
        assert all(update["headline"] == "تصحيح" and update["urgent"] for update in updates)

        updates = exchange(about("retraction", n) for n in numbers)
        assert all(update["type"] == "removed" and update["urgent"] for update in updates)
        worker.finish()

    return worker.cpu_seconds / count


serve(lambda request: (f"خبر {request.path}".encode(), {}))
write_outlets({"wam": {"rank": 1, "max_fetches": 4}})
for days, is_saved in [(DAYS, False), (SAVED_DAYS, True)]:
    short, long = (cpu_for_each_article(count, is_saved) for count in days)
    print(f"An article took {short * 1e6:.0f} us on the short day, and {long * 1e6:.0f} us on the long.")
    assert long < 2 * short
