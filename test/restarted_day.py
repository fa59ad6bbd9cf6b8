#!/usr/bin/env python3
"""Kills the built program, $PROGRAM, again and again during a day, and restarts it on one folder.

Each report comes from two outlets, and every third loses its better copy. After a kill the feed
sends the whole day again. To measure a larger day, pass the number of reports.
"""
import os
from harness import VOCABULARY, Worker, carry, day_size, notice, rng, write_feed, write_outlets

REPORTS = day_size(600)
KILLS = 6

page = {}


def day():
    for report in range(1, REPORTS + 1):
        words = rng.choices(VOCABULARY, k=400)
        yield carry("wam", report, " ".join(words))
        yield carry("gulf", report, " ".join(words[9:]))
        if report % 3 == 0:
            yield notice("retraction", "wam", report)


def show(update):
    story, outlet = update["story"], update["outlet"]
    assert str(story) == update["id"], update

    # Only a retraction lets gulf lead, and a restart mustn't forget one that has been shown.
    assert not (outlet == "wam" and page.get(story) == ("gulf", 1)), update
    page[story] = (outlet, update["articles"])


def run(*arguments):
    """Returns the number of updates, and the finished worker."""
    with Worker("--state", "state", *arguments) as worker:
        worker.process.stdin.close()
        updates = list(worker.updates())
        worker.finish()
    for update in updates:
        show(update)
    return len(updates), worker


write_outlets({"wam": {"rank": 1}, "gulf": {"rank": 2}})
write_feed("feed", day())
for kill in range(1, KILLS + 1):
    with Worker("--state", "state", "feed") as worker:
        for update in worker.updates():
            show(update)
            if len(page) >= REPORTS * kill / (KILLS + 1):
                worker.kill()

run("feed")
expected = {n: ("wam", 2) if n % 3 else ("gulf", 1) for n in range(1, REPORTS + 1)}
assert page == expected

count, restart = run()
assert count == 0

page.clear()
count, resend = run("--resend")
assert count == REPORTS and list(page.items()) == list(expected.items())

print(
    f"{2 * REPORTS} articles take {os.path.getsize('state/journal') / 1e6:.0f} MB on disk."
    f" A restart took {restart.seconds:.1f} s and {restart.megabytes} MB of memory,"
    f" or {resend.seconds:.1f} s and {resend.megabytes} MB with --resend."
)
