"""Serves the built site, and drives a Chromium over its DevTools pipe. The scripts share it."""
import contextlib
import fcntl
import functools
import http.server
import json
import os
import signal
import subprocess
import sys
import threading
import time

# Chromium would otherwise give up the GPU at the third crash, and quit at the sixth.
KEEP_RESTARTING = "--disable-gpu-process-crash-limit"


class Browser:
    """A Chromium with one tab, which is open on an address."""

    def __init__(self, profile, address, flags):
        (its_input, self.requests), (self.replies, its_output) = os.pipe(), os.pipe()

        def connect():
            # Chromium reads from descriptor 3 and writes to 4, which the pipes may be using.
            ends = [fcntl.fcntl(end, fcntl.F_DUPFD, 10) for end in (its_input, its_output)]
            for number, end in enumerate(ends, start=3):
                os.dup2(end, number)

        command = [
            os.environ.get("CHROME_PATH", "chromium"),
            "--headless",
            "--disable-background-networking",
            "--remote-debugging-pipe",
            f"--user-data-dir={profile}",
            *flags,
        ] + (["--no-sandbox"] if os.geteuid() == 0 else [])
        self.process = subprocess.Popen(
            command,
            preexec_fn=connect,
            close_fds=False,
            start_new_session=True,
            stderr=subprocess.DEVNULL,
        )
        os.close(its_input)
        os.close(its_output)
        self.unread, self.last_id, self.tab = b"", 0, {}
        target = self.call("Target.createTarget", url="about:blank")
        self.tab = self.call("Target.attachToTarget", flatten=True, **target)
        self.call("Page.navigate", url=address)

    def call(self, method, **params):
        self.last_id += 1
        request = {"id": self.last_id, "method": method, "params": params, **self.tab}
        os.write(self.requests, json.dumps(request).encode() + b"\0")
        while True:
            while b"\0" not in self.unread:
                self.unread += os.read(self.replies, 65536) or sys.exit("Chromium has gone")
            message, self.unread = self.unread.split(b"\0", 1)
            reply = json.loads(message)
            if reply.get("id") == self.last_id:
                return reply.get("result", {})

    def evaluate(self, code):
        reply = self.call("Runtime.evaluate", expression=code, returnByValue=True)
        return reply.get("result", {}).get("value")

    def crash_graphics(self):
        """Crashes the graphics process, and waits until the page has lost a canvas."""
        self.evaluate(
            """window.wasLost = false
            addEventListener('contextlost', () => wasLost = true, { capture: true, once: true })"""
        )
        self.call("Browser.crashGpuProcess")
        assert becomes_true(lambda: self.evaluate("wasLost")), "no canvas was lost"

    def kill(self):
        os.killpg(self.process.pid, signal.SIGKILL)
        self.process.wait()
        os.close(self.requests)
        os.close(self.replies)


def becomes_true(condition, seconds=20):
    deadline = time.monotonic() + seconds
    while not condition():
        if time.monotonic() > deadline:
            return False
        time.sleep(0.1)
    return True


def at_rest(look):
    """What `look` gives, once the page's animations have ended."""
    pictures = []

    def is_still():
        time.sleep(0.2)
        pictures.append(look())
        return pictures[-3:].count(pictures[-1]) == 3

    # A software GPU takes about ten seconds over its first picture.
    assert becomes_true(is_still, seconds=90), "the page never came to rest"
    return pictures[-1]


@contextlib.contextmanager
def doomed_browser(profile, address, flags=()):
    browser = Browser(profile, address, flags)
    try:
        yield browser
    finally:
        browser.kill()


class QuietHandler(http.server.SimpleHTTPRequestHandler):
    def log_message(self, *_):
        pass


@contextlib.contextmanager
def served_site():
    """Serves the site that $SITE names, and gives its address."""
    handler = functools.partial(QuietHandler, directory=os.environ["SITE"])
    with http.server.ThreadingHTTPServer(("127.0.0.1", 0), handler) as server:
        threading.Thread(target=server.serve_forever, daemon=True).start()
        try:
            yield "http://%s:%d" % server.server_address
        finally:
            server.shutdown()
