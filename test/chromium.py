"""Opens the built site in Chromium, at a font size that Stet's own tabs can't be given."""
import contextlib
import functools
import http.server
import json
import os
import shutil
import subprocess
import tempfile
import threading
import time


class QuietHandler(http.server.SimpleHTTPRequestHandler):
    def log_message(self, *_):
        pass


class Tab:
    def __init__(self, chromium, address):
        self.chromium, self.unread, self.last_id, self.session = chromium, b"", 0, {}
        target = self.call("Target.createTarget", url="about:blank")
        self.session = self.call("Target.attachToTarget", flatten=True, **target)
        self.call("Page.navigate", url=address)
        self.wait_until("document.querySelector('.gap') != null")

    def call(self, method, **params):
        self.last_id += 1
        request = {"id": self.last_id, "method": method, "params": params, **self.session}
        self.chromium.stdin.write(json.dumps(request).encode() + b"\0")
        self.chromium.stdin.flush()
        while (reply := self.read_message()).get("id") != self.last_id:
            pass
        assert "error" not in reply, reply
        return reply["result"]

    def read_message(self):
        while b"\0" not in self.unread:
            more = self.chromium.stdout.read1()
            assert more, "Chromium has gone"
            self.unread += more
        message, self.unread = self.unread.split(b"\0", 1)
        return json.loads(message)

    def ask(self, code):
        reply = self.call("Runtime.evaluate", expression=code, returnByValue=True, awaitPromise=True)
        assert "exceptionDetails" not in reply, reply
        return reply["result"].get("value")

    def wait_until(self, code):
        deadline = time.monotonic() + 60
        while not self.ask(code):
            assert time.monotonic() < deadline, f"never true: {code}"
            time.sleep(0.02)

    def load(self, saves):
        self.ask(f"Object.assign(localStorage, {json.dumps(saves)}); window.isOld = true")
        self.call("Page.reload")
        self.wait_until("!window.isOld && document.querySelector('.gap') != null")

    def settle(self):
        self.ask("new Promise(done => requestAnimationFrame(() => requestAnimationFrame(done)))")

    def click(self, selector):
        self.ask(f"document.querySelector({json.dumps(selector)}).click()")
        self.settle()

    def resize(self, width, height):
        self.call(
            "Emulation.setDeviceMetricsOverride",
            width=width, height=height, deviceScaleFactor=1, mobile=False,
        )
        self.settle()


@contextlib.contextmanager
def open_tab(font_size):
    program = os.environ.get("CHROME_PATH") or shutil.which("chromium")
    handler = functools.partial(QuietHandler, directory=os.environ["SITE"])
    with (
        http.server.ThreadingHTTPServer(("127.0.0.1", 0), handler) as server,
        tempfile.TemporaryDirectory(ignore_cleanup_errors=True) as profile,
    ):
        threading.Thread(target=server.serve_forever, daemon=True).start()
        flags = [
            "--headless", "--remote-debugging-pipe", "--disable-background-networking",
            "--mute-audio", f"--user-data-dir={profile}",
            f"--blink-settings=defaultFontSize={font_size}",
        ]

        # Chromium won't start its sandbox for root.
        if os.geteuid() == 0:
            flags.append("--no-sandbox")

        # It talks on descriptors 3 and 4, and quits when they close.
        command = ["sh", "-c", 'exec "$@" 3<&0 4>&1 >/dev/null 2>&1', "sh", program, *flags]
        with subprocess.Popen(command, stdin=subprocess.PIPE, stdout=subprocess.PIPE) as chromium:
            tab = Tab(chromium, f"http://127.0.0.1:{server.server_port}/")
            assert tab.ask("getComputedStyle(document.documentElement).fontSize") == f"{font_size}px"
            yield tab
        server.shutdown()
