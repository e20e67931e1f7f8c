"""Opens the built site in Chromium, for what a page test can't ask."""
import contextlib
import functools
import http.server
import json
import os
import shutil
import signal
import subprocess
import tempfile
import threading
import time


class QuietHandler(http.server.SimpleHTTPRequestHandler):
    def log_message(self, *_):
        pass


class Browser:
    """A browser with one tab, driven by the DevTools protocol."""

    def __init__(self, url, profile):
        self.url, self.profile = url, profile

    def start(self):
        program = os.environ.get("CHROME_PATH") or shutil.which("chromium") or "google-chrome"
        flags = ["--headless", "--no-sandbox", "--remote-debugging-pipe", "--window-size=1280,900"]

        # Chromium takes its commands from file 3, and answers on file 4.
        self.process = subprocess.Popen(
            ["sh", "-c", 'exec "$@" 3<&0 4>&1 >/dev/null 2>&1', "sh", program]
            + flags
            + [f"--user-data-dir={self.profile}"],
            stdin=subprocess.PIPE,
            stdout=subprocess.PIPE,
            start_new_session=True,
        )
        self.tab = {}
        target = self.send("Target.createTarget", url="about:blank")
        self.tab = self.send("Target.attachToTarget", **target, flatten=True)

    def kill(self):
        os.killpg(self.process.pid, signal.SIGKILL)
        self.process.wait()

    def send(self, method, **params):
        command = {"id": 1, "method": method, "params": params, **self.tab}
        self.process.stdin.write(json.dumps(command).encode() + b"\0")
        self.process.stdin.flush()
        while True:
            message = self.receive()
            assert "error" not in message, message
            if "id" in message:
                return message["result"]

    def receive(self):
        text = bytearray()
        while (byte := self.process.stdout.read(1)) != b"\0":
            assert byte, "Chromium has gone"
            text += byte
        return json.loads(text)

    def run(self, code):
        answer = self.send("Runtime.evaluate", expression=code, returnByValue=True, awaitPromise=True)
        assert "exceptionDetails" not in answer, (code, answer["result"])
        return answer["result"].get("value")

    def wait_for(self, condition, pause=0.05):
        deadline = time.monotonic() + 30
        while not self.run(f"Boolean({condition})"):
            assert time.monotonic() < deadline, f"never true: {condition}"
            time.sleep(pause)

    def visit(self, path):
        self.send("Page.navigate", url=self.url + path)
        self.wait_for(f"location.pathname == {path!r} && document.readyState == 'complete'")

    def find_button(self, label):
        """Waits until the button can be pressed, and returns the code that finds it."""
        button = f"""[...document.querySelectorAll('button:not([aria-disabled=true])')]
            .find(button => (button.ariaLabel ?? button.textContent) == {label!r})"""
        self.wait_for(button)
        return button

    def click(self, label):
        self.run(f"{self.find_button(label)}.click()")

    def click_at(self, x, y):
        """Unlike `click`, this and `press` are taken for a person's own."""
        for kind in ["mousePressed", "mouseReleased"]:
            self.send("Input.dispatchMouseEvent", type=kind, x=x, y=y, button="left", clickCount=1)

    def press(self, key):
        for kind in ["keyDown", "keyUp"]:
            self.send("Input.dispatchKeyEvent", type=kind, key=key)


@contextlib.contextmanager
def open_site():
    handler = functools.partial(QuietHandler, directory=os.environ["SITE"])
    server = http.server.ThreadingHTTPServer(("127.0.0.1", 0), handler)
    threading.Thread(target=server.serve_forever, daemon=True).start()
    with tempfile.TemporaryDirectory(ignore_cleanup_errors=True) as folder:
        browser = Browser(f"http://127.0.0.1:{server.server_port}", f"{folder}/profile")
        browser.start()
        try:
            yield browser
        finally:
            browser.kill()
