"""What the scripts here share: the operator's files, notices, outlets, and running $PROGRAM."""
import http.server, json, os, random, signal, subprocess, sys, threading, time

PORT = int(os.environ["PORT"])
SITE = f"http://127.0.0.1:{PORT}"
SPELLING = os.path.join(os.path.dirname(os.path.abspath(__file__)), "..", "example", "arabic.json")
OPTIONS = ["--outlets", "outlets.json", "--spelling", SPELLING]
MAX_BODY = 16 << 20

rng = random.Random(1)
VOCABULARY = ["".join(rng.choices("ابتجحدرسصعفقكلمنهوي", k=5)) for _ in range(20_000)]


def day_size(default):
    """The script's argument, which is for measuring a larger day by hand."""
    return int(sys.argv[1]) if len(sys.argv) > 1 else default


def write_outlets(listings):
    """An outlet's url is SITE, unless it's given one."""
    with open("outlets.json", "w") as file:
        json.dump({name: {"url": SITE, **listing} for name, listing in listings.items()}, file)


def notice(kind, outlet, id, escaped=False, **fields):
    """A line of a feed. If it's escaped, it's all ASCII."""
    fields = {"type": kind, "outlet": str(outlet), "id": str(id), **fields}
    return json.dumps(fields, ensure_ascii=escaped) + "\n"


def carry(outlet, id, body, headline="خبر"):
    return notice("article", outlet, id, url=SITE, headline=headline, body=body)


def write_feed(path, lines):
    with open(path, "w", encoding="utf-8") as feed:
        feed.writelines(lines)


def serve(answer):
    """Serves SITE until the script ends. `answer` takes a request, and gives a body and headers."""

    class Handler(http.server.BaseHTTPRequestHandler):
        protocol_version = "HTTP/1.1"
        disable_nagle_algorithm = True

        def do_GET(self):
            body, headers = answer(self)
            self.send_response(200)
            for name, value in {**headers, "content-length": len(body)}.items():
                self.send_header(name, value)
            self.end_headers()
            self.wfile.write(body)

        def log_message(self, *_):
            pass

    class Server(http.server.ThreadingHTTPServer):
        request_queue_size = 128

    threading.Thread(target=Server(("127.0.0.1", PORT), Handler).serve_forever, daemon=True).start()


class Worker:
    """One run of $PROGRAM, which is killed when its `with` block ends, or after `limit` seconds.

    After the block it has the run's `seconds`, its `cpu_seconds` and its peak `megabytes`.
    """

    def __init__(self, *arguments, pace="0s", limit=240, stderr=None):
        self.began = time.monotonic()
        self.process = subprocess.Popen(
            [os.environ["PROGRAM"], *OPTIONS, "--pace", pace, *arguments],
            stdin=subprocess.PIPE,
            stdout=subprocess.PIPE,
            stderr=stderr,
            encoding="utf-8",
        )
        self.watchdog = threading.Timer(limit, self.kill)

    def __enter__(self):
        self.watchdog.start()
        return self

    def __exit__(self, *_):
        self.watchdog.cancel()
        self.kill()
        self.wait()

    def send(self, lines):
        self.process.stdin.writelines(lines)
        self.process.stdin.flush()

    def next_update(self):
        return json.loads(self.process.stdout.readline())

    def updates(self):
        """Gives each update as it comes, until the worker ends."""
        return map(json.loads, self.process.stdout)

    def finish(self, exit_code=0):
        """Ends the input, and expects this exit code with no more updates."""
        self.process.stdin.close()
        assert self.process.stdout.read() == ""
        assert self.wait() == exit_code, self.process.returncode

    def kill(self):
        # Popen's own kill may reap the process, and its usage would then be lost.
        if self.process.returncode is None:
            os.kill(self.process.pid, signal.SIGKILL)

    def wait(self):
        if self.process.returncode is None:
            _, status, usage = os.wait4(self.process.pid, 0)
            self.process.returncode = os.waitstatus_to_exitcode(status)
            self.seconds = time.monotonic() - self.began
            self.cpu_seconds = usage.ru_utime + usage.ru_stime
            self.megabytes = usage.ru_maxrss >> 10
        return self.process.returncode
