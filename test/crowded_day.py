#!/usr/bin/env python3
"""Checks that the built program, $PROGRAM, keeps up when a day's articles have text in common.

Each article is sent after the last one's update, and then a restart has to act on a retraction. This
compares the CPU time of a short day and a long one, so the machine's speed makes no difference. To
measure other days, pass their two sizes.
"""
import shutil, sys
from harness import Worker, carry, notice, write_outlets

SIZES = [int(size) for size in sys.argv[1:]] or [1_500, 12_000]
LEAST_SECONDS = 0.03  # A time that's any shorter is mostly noise.
PAY = "هذا المحتوى متاح للمشتركين فقط اشترك الآن لقراءة المقال كاملا أو سجل الدخول إلى حسابك"


class TrickledWorker(Worker):
    """Gets one notice at a time, and keeps each story's count of articles in `page`."""

    def __init__(self, page):
        super().__init__("--state", "state")
        self.page = page

    def exchange(self, line):
        """Sends a notice, and returns its last update. Any merged stories are removed first."""
        self.send([line])
        while True:
            update = self.next_update()
            if update["type"] == "story":
                self.page[update["story"]] = update["articles"]
                return update
            del self.page[update["story"]]
            if update["urgent"]:
                return update

    def carry(self, number, body):
        return self.exchange(carry("wam", number, body, f"خبر {number}"))

    def correct(self, number, headline):
        return self.exchange(notice("correction", "wam", number, headline=headline))

    def retract(self, number):
        return self.exchange(notice("retraction", "wam", number))


def measure(day, listed, size):
    """Returns the CPU time of the day, and of a restart that has a new rank."""
    shutil.rmtree("state", ignore_errors=True)
    page = {}
    write_outlets({"wam": {"rank": 1, "stock_bodies": listed}})
    with TrickledWorker(page) as first:
        lead = day(first, size)
        first.finish()

    write_outlets({"wam": {"rank": 2, "stock_bodies": listed}})
    with TrickledWorker(page) as restart:
        update = restart.retract(lead)
        assert update["urgent"] and update.get("id") != str(lead)
        restart.finish()

    return first.cpu_seconds, restart.cpu_seconds


# Each day checks its stories, and returns an article that leads one.


def one_story(worker, size):
    for n in range(size):
        worker.carry(n, PAY)
    assert worker.page == {1: size}
    return 0


def one_story_losing_its_leads(worker, size):
    """Every kind of notice reaches a story that's full of standing articles, or retracted ones."""
    one_story(worker, size // 3)
    last = size // 3 - 1
    for n in range(last):
        assert worker.correct(n, "تصحيح")["headline"] == "تصحيح"
        assert worker.retract(n)["id"] == str(n + 1)
    assert worker.page == {1: 1}
    return last


def one_story_losing_each_copy(worker, size):
    worker.carry(0, PAY)
    for n in range(1, size // 2):
        assert worker.carry(n, PAY)["articles"] == 2
        assert worker.retract(n)["articles"] == 1
    return 0


def words(owner, count):
    return " ".join(f"ك{owner}x{at}" for at in range(count))


def separate_stories(worker, bodies):
    for n, body in enumerate(bodies):
        worker.carry(n, body)
    assert list(worker.page.values()) == [1] * len(bodies)
    return 0


def paragraphs_above_a_paywall(worker, size):
    return separate_stories(worker, [f"{words(n, 12)}\n{PAY}" for n in range(size)])


def paragraphs_above_a_footer(worker, size):
    return separate_stories(worker, [f"{words(n, 30)}\n{words('all', 40)}" for n in range(size)])


def paragraphs_of_every_length(worker, size):
    """Those under 12 words share a story, by way of the shortest. Some have just half of PAY."""
    halves = [" ".join(PAY.split()[:8]), " ".join(PAY.split()[7:])]
    lengths = [1 + n % 30 for n in range(size)]
    for n, length in enumerate(lengths):
        worker.carry(n, f"{words(n, length)} {PAY}")
        if n < 20:
            worker.carry(f"half {n}", f"{words(f'h{n}', 10 + n // 2)} {halves[n % 2]}")
    short = sum(length < 12 for length in lengths)
    assert list(worker.page.values()) == [short] + [1] * (size - short + 20)
    return 11


def paragraphs_that_come_together(worker, size):
    """The first short one merges all of the stories, and the rest join them."""
    for n in range(size):
        worker.carry(n, f"{words(n, 10 if n < size // 2 else 1)} {PAY}")
    assert worker.page == {1: size}
    return 0


def paragraphs_with_copies(worker, size):
    """A copy differs in its first word, so nearly all of its runs are known."""
    for n in range(size):
        worker.carry(n, f"{n} {words(n // 2, 11)} {PAY}")
    assert list(worker.page.values()) == [2] * (size // 2)
    return 0


DAYS = [
    (one_story, []),
    (one_story_losing_its_leads, []),
    (one_story_losing_each_copy, []),
    (paragraphs_above_a_paywall, [PAY]),
    (paragraphs_above_a_footer, []),
    (paragraphs_of_every_length, [PAY]),
    (paragraphs_that_come_together, [PAY]),
    (paragraphs_with_copies, [PAY]),
]

slow = []
for day, listed in DAYS:
    for part, short, long in zip(["day", "restart"], *(measure(day, listed, n) for n in SIZES)):
        print(f"{day.__name__}: the {part} took {short:.2f} s, and {long:.2f} s when it was long.")
        if long / SIZES[1] > 2.5 * max(short, LEAST_SECONDS) / SIZES[0]:
            slow.append(f"{day.__name__}'s {part}")

assert not slow, f"An article costs more on the long day in {', '.join(slow)}."
