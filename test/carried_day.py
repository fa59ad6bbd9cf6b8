#!/usr/bin/env python3
"""Gives the built program, $PROGRAM, a day of articles that carry their own bodies.

Each report comes twice, and the first copy is retracted on the next line. The last report is as long
as a body may be, and a copy with one more byte is skipped. Nothing listens at the outlet's address.
To measure a larger day, pass the number of reports.
"""
import subprocess
from harness import MAX_BODY, VOCABULARY, Worker, rng
from harness import carry, day_size, notice, write_feed, write_outlets

REPORTS = day_size(3_000)


def day():
    for report in range(REPORTS):
        words = rng.choices(VOCABULARY, k=400 if report < REPORTS - 1 else MAX_BODY // 11)
        body = " ".join(words)
        if report == REPORTS - 1:
            body += "." * (MAX_BODY - len(body.encode()))
            yield carry("wam", "huge", body + ".")
        yield carry("wam", f"first {report}", body)
        yield notice("retraction", "wam", f"first {report}")
        yield carry("wam", f"second {report}", " ".join(words[9:]))


write_outlets({"wam": {"rank": 1}})
write_feed("feed", day())
with Worker("feed", stderr=subprocess.PIPE) as worker:
    page = {it["story"]: (it.get("id"), it.get("articles")) for it in worker.updates()}
    errors = worker.process.stderr.read()
    assert errors == "storyfold: skipped article huge of wam: its body is too large\n", errors
    worker.finish(exit_code=1)

assert page == {report + 1: (f"second {report}", 1) for report in range(REPORTS)}
print(f"{2 * REPORTS} articles in {worker.seconds:.1f} s, with {worker.megabytes} MB.")
