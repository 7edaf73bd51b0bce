"""Drives the built site in a real Chromium, for what a page test can't do."""
import contextlib
import functools
import http.server
import json
import os
import shutil
import signal
import subprocess
import tempfile
import threading
import time

CHROMIUM = os.environ.get("CHROME_PATH") or shutil.which("chromium") or "google-chrome"


class QuietHandler(http.server.SimpleHTTPRequestHandler):
    def log_message(self, *_):
        pass


def serve_site():
    """Serves the site on a free port until the script ends, and returns its address."""
    handler = functools.partial(QuietHandler, directory=os.environ["SITE"])
    server = http.server.ThreadingHTTPServer(("127.0.0.1", 0), handler)
    threading.Thread(target=server.serve_forever, daemon=True).start()
    return f"http://127.0.0.1:{server.server_port}/"


def new_profile():
    return tempfile.TemporaryDirectory(ignore_cleanup_errors=True)


@contextlib.contextmanager
def open_tab(address, profile):
    """Starts a browser, and kills it without warning when the block ends."""
    # Chromium reads its commands from descriptor 3, and answers on 4.
    browser = subprocess.Popen(
        ["sh", "-c", 'exec "$@" 3<&0 4>&1 >/dev/null 2>&1', "sh", CHROMIUM, "--headless",
         "--no-sandbox", "--disable-gpu", "--disable-background-networking",
         "--remote-debugging-pipe", f"--user-data-dir={profile}"],
        stdin=subprocess.PIPE, stdout=subprocess.PIPE, start_new_session=True)
    try:
        yield Tab(browser, address)
    finally:
        os.killpg(browser.pid, signal.SIGKILL)
        browser.wait()


class Tab:
    def __init__(self, browser, address):
        self.browser, self.address, self.unread, self.session = browser, address, b"", {}
        target = self.call("Target.createTarget", url="about:blank")
        self.session = self.call("Target.attachToTarget", flatten=True, **target)
        self.load()

    def call(self, method, **params):
        command = {"id": 1, "method": method, "params": params, **self.session}
        self.browser.stdin.write(json.dumps(command).encode() + b"\0")
        self.browser.stdin.flush()
        while True:
            while b"\0" not in self.unread:
                more = self.browser.stdout.read1(1 << 20)
                assert more, "Chromium has stopped"
                self.unread += more
            line, self.unread = self.unread.split(b"\0", 1)
            reply = json.loads(line)
            if "id" in reply:
                assert "result" in reply, reply
                return reply["result"]

    def run(self, script):
        reply = self.call("Runtime.evaluate", expression=script, returnByValue=True, awaitPromise=True)
        assert "exceptionDetails" not in reply, reply
        return reply["result"].get("value")

    def wait_for(self, condition):
        deadline = time.monotonic() + 30
        while not self.run(f"Boolean({condition})"):
            assert time.monotonic() < deadline, f"this never came true: {condition}"
            time.sleep(0.05)

    def expect_text(self, text):
        self.wait_for(f"document.body.textContent.includes({json.dumps(text)})")

    def load(self):
        self.call("Page.navigate", url=self.address)
        self.wait_for("document.querySelector('.headline')")

    def click(self, label):
        button = f"""[...document.querySelectorAll('button, input')]
            .find(it => (it.ariaLabel ?? it.textContent) == {json.dumps(label)})"""
        self.wait_for(button)
        self.run(f"{button}.click()")
