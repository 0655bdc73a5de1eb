"""Serves the built site, and drives a Chromium on it over its DevTools pipe."""
import contextlib
import fcntl
import functools
import http.server
import json
import os
import signal
import subprocess
import sys
import threading
import time


class Browser:
    """A Chromium with one tab, which is open on the game."""

    def __init__(self, profile, flags):
        (its_input, self.requests), (self.replies, its_output) = os.pipe(), os.pipe()

        def connect():
            # Chromium reads from descriptor 3 and writes to 4, which the pipes may be using.
            ends = [fcntl.fcntl(end, fcntl.F_DUPFD, 10) for end in (its_input, its_output)]
            for number, end in enumerate(ends, start=3):
                os.dup2(end, number)

        command = [
            os.environ.get("CHROME_PATH", "chromium"),
            "--headless",
            "--disable-background-networking",
            "--remote-debugging-pipe",
            f"--user-data-dir={profile}",
            *flags,
        ] + (["--no-sandbox"] if os.geteuid() == 0 else [])
        self.process = subprocess.Popen(
            command,
            preexec_fn=connect,
            close_fds=False,
            start_new_session=True,
            stderr=subprocess.DEVNULL,
        )
        os.close(its_input)
        os.close(its_output)
        self.unread, self.last_id, self.tab = b"", 0, {}
        target = self.call("Target.createTarget", url="about:blank")
        self.tab = self.call("Target.attachToTarget", flatten=True, **target)
        self.call("Page.navigate", url="http://%s:%d" % server.server_address)

    def call(self, method, **params):
        self.last_id += 1
        request = {"id": self.last_id, "method": method, "params": params, **self.tab}
        os.write(self.requests, json.dumps(request).encode() + b"\0")
        while True:
            while b"\0" not in self.unread:
                self.unread += os.read(self.replies, 65536) or sys.exit("Chromium has gone")
            message, self.unread = self.unread.split(b"\0", 1)
            reply = json.loads(message)
            if reply.get("id") == self.last_id:
                return reply.get("result", {})

    def evaluate(self, code):
        reply = self.call("Runtime.evaluate", expression=code, returnByValue=True)
        return reply.get("result", {}).get("value")

    def shown(self):
        """The field's number, the funds, the weeks that are left and the free shelves."""
        return self.evaluate(
            "[...document.querySelectorAll('.byline span, .accounts dd')].map(it => it.innerText)"
        )

    def use(self, tool):
        """Surveys or digs the chosen square, or the middle one if none has been chosen."""
        button = f"document.querySelector('[aria-label={tool}]')"
        choose = """document.querySelector('.field').dispatchEvent(
            new KeyboardEvent('keydown', { key: 'ArrowUp', bubbles: true, cancelable: true }))"""
        assert becomes_true(lambda: self.evaluate(f"!!{button} || ({choose}, false)"))
        before = self.shown()
        self.evaluate(f"{button}.click()")
        assert becomes_true(lambda: self.shown() != before), f"{tool} did nothing"

    def kill(self):
        os.killpg(self.process.pid, signal.SIGKILL)
        self.process.wait()
        os.close(self.requests)
        os.close(self.replies)


def becomes_true(condition, seconds=20):
    deadline = time.monotonic() + seconds
    while not condition():
        if time.monotonic() > deadline:
            return False
        time.sleep(0.1)
    return True


@contextlib.contextmanager
def doomed_browser(profile, flags=()):
    browser = Browser(profile, flags)
    try:
        yield browser
    finally:
        browser.kill()


class QuietHandler(http.server.SimpleHTTPRequestHandler):
    def log_message(self, *_):
        pass


handler = functools.partial(QuietHandler, directory=os.environ["SITE"])
server = http.server.ThreadingHTTPServer(("127.0.0.1", 0), handler)
threading.Thread(target=server.serve_forever, daemon=True).start()
