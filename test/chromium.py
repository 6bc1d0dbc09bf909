"""Serves the built site and drives it in Chromium, for the scripts in this folder."""
import contextlib
import fcntl
import functools
import http.server
import json
import os
import shutil
import signal
import subprocess
import tempfile
import threading
import time


class Tab:
    """A tab that's driven through Chromium's debugging pipes."""

    def __init__(self, requests, replies):
        self.requests, self.replies, self.session = requests, replies, {}
        target = self.call("Target.createTarget", url="about:blank")
        self.session = self.call("Target.attachToTarget", flatten=True, **target)
        self.call("Page.enable")
        self.set_media({})

    def set_media(self, features):
        """The page is always asked for less motion, so that its camera settles at once."""
        features = {"prefers-reduced-motion": "reduce"} | features
        listed = [{"name": name, "value": value} for name, value in features.items()]
        self.call("Emulation.setEmulatedMedia", features=listed)

    def call(self, method, **params):
        request = {"id": 1, "method": method, "params": params, **self.session}
        self.requests.write(json.dumps(request).encode() + b"\0")
        while "id" not in (reply := self.next_message()):
            pass
        assert "result" in reply, reply
        return reply["result"]

    def next_message(self):
        message = bytearray()
        while (byte := self.replies.read(1)) != b"\0":
            assert byte, "Chromium has stopped"
            message += byte
        return json.loads(message)

    def value(self, code):
        answer = self.call("Runtime.evaluate", expression=code, returnByValue=True, awaitPromise=True)
        assert "exceptionDetails" not in answer, answer
        return answer["result"].get("value")

    def expect(self, code, is_right):
        deadline = time.monotonic() + 90
        while not is_right(found := self.value(code)):
            assert time.monotonic() < deadline, f"{code} is {found!r}"
            time.sleep(0.1)

    def expect_text(self, text):
        self.expect("document.body?.innerText ?? ''", lambda shown: text in shown)

    def press(self, key, times=1):
        for kind in ["keyDown", "keyUp"] * times:
            self.call("Input.dispatchKeyEvent", type=kind, key=key)

    def press_escape(self):
        """The browser closes a dialog only for a key that has its code."""
        for kind in ["rawKeyDown", "keyUp"]:
            self.call("Input.dispatchKeyEvent", type=kind, key="Escape", windowsVirtualKeyCode=27)

    def enter(self, selector):
        """One Escape would close all the dialogs that a script had opened with no real key press."""
        self.value(f"document.querySelector({json.dumps(selector)}).focus()")
        for kind in ["keyDown", "keyUp"]:
            self.call("Input.dispatchKeyEvent", type=kind, key="Enter", text="\r", windowsVirtualKeyCode=13)

    def open_batch(self, site, number, notebook=None):
        """Starts afresh at a batch, with nothing saved but this notebook."""
        self.call("Page.navigate", url=f"{site}/icon.svg")
        self.expect("location.pathname", lambda path: path == "/icon.svg")
        self.value("localStorage.clear()")
        if notebook:
            self.value(f"localStorage.notebook = {json.dumps(json.dumps(notebook))}")
        self.call("Page.navigate", url=f"{site}/?batch={number}")
        self.expect_text("Turn the cage")

    def point_at(self, x, y):
        box = self.value("document.querySelector('#dome').getBoundingClientRect().toJSON()")
        scale = box["width"] / 1000
        place = {"x": box["x"] + x * scale, "y": box["y"] + y * scale}
        self.call("Input.dispatchMouseEvent", type="mouseMoved", **place)


@contextlib.contextmanager
def open_tab():
    names = [os.environ.get("CHROME"), os.environ.get("CHROME_PATH"), "chromium", "google-chrome"]
    program = next(name for name in names if name and shutil.which(name))
    flags = ["--headless", "--remote-debugging-pipe", "--window-size=1280,900"]
    flags += ["--disable-background-networking"]
    if os.geteuid() == 0:
        flags.append("--no-sandbox")  # Root can't have Chromium's own sandbox.
    (their_input, requests), (replies, their_output) = os.pipe(), os.pipe()

    def move_pipes_to_3_and_4():
        copies = [fcntl.fcntl(end, fcntl.F_DUPFD_CLOEXEC, 5) for end in (their_input, their_output)]
        os.dup2(copies[0], 3)
        os.dup2(copies[1], 4)

    with tempfile.TemporaryDirectory(ignore_cleanup_errors=True) as profile:
        command = [program, *flags, f"--user-data-dir={profile}"]
        browser = subprocess.Popen(
            command,
            preexec_fn=move_pipes_to_3_and_4,
            close_fds=False,
            stderr=subprocess.DEVNULL,
            start_new_session=True,
        )
        os.close(their_input)
        os.close(their_output)
        try:
            yield Tab(open(requests, "wb", buffering=0), open(replies, "rb"))
        finally:
            os.killpg(browser.pid, signal.SIGKILL)
            browser.wait()


def serve_site():
    files = functools.partial(http.server.SimpleHTTPRequestHandler, directory=os.environ["SITE"])
    server = http.server.ThreadingHTTPServer(("127.0.0.1", 0), files)
    threading.Thread(target=server.serve_forever, daemon=True).start()
    return f"http://127.0.0.1:{server.server_port}"


def full_notebook():
    """Batches 60 down to 1, whose every try is the third gap of batch 1's Fan, with no aim saved."""
    fan = {"rank": 3, "gap": 189, "widest": 217, "berry": 180, "passed": True}
    return {"batches": [{"number": number, "verdicts": [fan] * 5} for number in range(60, 0, -1)], "best": 195}
