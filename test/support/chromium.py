"""Opens the built site in a headless Chromium, which is driven over a pipe."""
import contextlib
import fcntl
import functools
import http.server
import json
import os
import shutil
import subprocess
import tempfile
import threading
import time


def wait_until(check, complaint, seconds=20):
    """Gives the first true value of `check()`, or fails with `complaint()` if none comes in time."""
    deadline = time.monotonic() + seconds
    while not (value := check()):
        assert time.monotonic() < deadline, complaint()
        time.sleep(0.02)
    return value


class QuietHandler(http.server.SimpleHTTPRequestHandler):
    def log_message(self, *_):
        pass


@contextlib.contextmanager
def serving(folder):
    """Serves a folder on the loopback address, and gives its URL."""
    handler = functools.partial(QuietHandler, directory=folder)
    with http.server.ThreadingHTTPServer(("127.0.0.1", 0), handler) as server:
        threading.Thread(target=server.serve_forever, daemon=True).start()
        try:
            yield f"http://127.0.0.1:{server.server_port}"
        finally:
            server.shutdown()


@contextlib.contextmanager
def running(profile=None):
    """Starts Chromium, which is found as `stet test` finds it, and gives a Browser.

    It keeps its storage in the folder `profile`, or else in one of its own.
    """
    program = os.environ.get("CHROME") or os.environ.get("CHROME_PATH") or shutil.which("chromium")
    if not program:
        raise SystemExit("Chromium isn't on PATH, and CHROME_PATH isn't set.")
    flags = ["--headless", "--remote-debugging-pipe", "--disable-background-networking"]
    if os.environ.get("STET_NO_BROWSER_SANDBOX"):
        flags.append("--no-sandbox")

    its_input, requests = os.pipe()
    replies, its_output = os.pipe()

    # Chromium reads descriptor 3 and writes 4. The pipes may have those numbers the other way round.
    def place_pipes():
        moved = [fcntl.fcntl(end, fcntl.F_DUPFD_CLOEXEC, 5) for end in (its_input, its_output)]
        os.dup2(moved[0], 3)
        os.dup2(moved[1], 4)

    with tempfile.TemporaryDirectory(ignore_cleanup_errors=True) as scratch:
        process = subprocess.Popen(
            [program, *flags, f"--user-data-dir={profile or scratch}"],
            preexec_fn=place_pipes,
            close_fds=False,
            stdout=subprocess.DEVNULL,
            stderr=subprocess.DEVNULL,
        )
        os.close(its_input)
        os.close(its_output)
        try:
            with open(requests, "wb") as writer, open(replies, "rb") as reader:
                yield Browser(process, writer, reader)
        finally:
            # It quits once its pipe is closed.
            try:
                process.wait(20)
            except subprocess.TimeoutExpired:
                process.kill()


class Browser:
    def __init__(self, process, writer, reader):
        self.process, self.writer, self.reader = process, writer, reader
        self.unread = b""
        self.last_id = 0

    def call(self, method, session=None, **params):
        self.last_id += 1
        request = {"id": self.last_id, "method": method, "params": params}
        if session:
            request["sessionId"] = session
        self.writer.write(json.dumps(request).encode() + b"\0")
        self.writer.flush()
        while (reply := self.next_message()).get("id") != self.last_id:
            pass
        if "error" in reply:
            raise RuntimeError(f"{method}: {reply['error']}")
        return reply["result"]

    def next_message(self):
        while b"\0" not in self.unread:
            more = self.reader.read1(1 << 20)
            if not more:
                raise EOFError("Chromium has quit")
            self.unread += more
        message, self.unread = self.unread.split(b"\0", 1)
        return json.loads(message)


class Tab:
    """A page, which has storage of its own if it's private. `first_script` runs before its own."""

    def __init__(self, browser, url, first_script="", is_private=True):
        context = browser.call("Target.createBrowserContext") if is_private else {}
        target = browser.call("Target.createTarget", url="about:blank", **context)
        session = browser.call("Target.attachToTarget", flatten=True, **target)["sessionId"]
        self.call = functools.partial(browser.call, session=session)
        self.call("Page.enable")
        self.call("Page.addScriptToEvaluateOnNewDocument", source=first_script)
        self.call("Page.navigate", url=url)

    def evaluate(self, script):
        reply = self.call(
            "Runtime.evaluate", expression=script, awaitPromise=True, returnByValue=True
        )
        if "exceptionDetails" in reply:
            raise RuntimeError(f"{script}: {reply['exceptionDetails']}")
        return reply["result"].get("value")

    def click(self, label):
        """Clicks the button whose label starts this way, once there is one."""
        button = f"""[...document.querySelectorAll("button:enabled")].find(
            button => (button.ariaLabel ?? button.textContent).startsWith({json.dumps(label)}))"""
        wait_until(
            lambda: self.evaluate(f"Boolean({button})"),
            lambda: f"no button is labeled {label}",
            seconds=60,
        )
        self.evaluate(f"{button}.click(), new Promise(done => setTimeout(done))")

    def texts(self, selector):
        return self.evaluate(
            f"[...document.querySelectorAll({json.dumps(selector)})].map(it => it.textContent)"
        )

    def weld(self, word):
        for letter in word:
            self.click(f"{letter}, ")
        self.click("Weld onto")

    def draft_tune(self, title):
        """Writes G3 A3 B3 under this title, and leaves it to be saved."""
        self.click("Tune")
        self.click("Write a tune")
        self.evaluate(f"""
            for (const [field, text] of [["input", {json.dumps(title)}], ["textarea", "G3 A3 B3"]]) {{
                document.querySelector(field).value = text;
                document.querySelector(field).dispatchEvent(new Event("input", {{ bubbles: true }}));
            }}""")
