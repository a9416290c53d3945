"""Opens the built site in Chromium, and talks to it over the DevTools pipe."""
import contextlib
import functools
import http.server
import json
import os
import pathlib
import shutil
import signal
import subprocess
import sys
import tempfile
import threading

TESTS = pathlib.Path(__file__).parent.parent


def chromium_or_skip():
    names = [os.environ.get("CHROME"), os.environ.get("CHROME_PATH"), "chromium", "google-chrome"]
    for name in filter(None, names):
        if path := shutil.which(name):
            return path

    pathlib.Path(os.environ["SKIP_FILE"]).write_text("There's no Chromium.")
    sys.exit()


def give_up_after(seconds):
    """Nothing that waits for the page has a limit of its own. Each call replaces the last."""
    signal.signal(signal.SIGALRM, lambda *_: sys.exit("The page never got to what was waited for."))
    signal.alarm(seconds)


class QuietHandler(http.server.SimpleHTTPRequestHandler):
    def log_message(self, *_):
        pass


class Tab:
    def __init__(self, commands, replies):
        self.commands, self.replies = commands, replies
        self.unread, self.last_id, self.session = b"", 0, {}
        target = self.call("Target.createTarget", url="about:blank")
        self.session = self.call("Target.attachToTarget", flatten=True, **target)

    def call(self, method, **params):
        self.last_id += 1
        command = {"id": self.last_id, "method": method, "params": params, **self.session}
        self.commands.write(json.dumps(command).encode() + b"\0")
        self.commands.flush()
        reply = self.wait_for(lambda message: message.get("id") == self.last_id)
        assert "error" not in reply, reply
        return reply["result"]

    def wait_for(self, is_wanted):
        while True:
            while b"\0" not in self.unread:
                more = self.replies.read1()
                assert more, "Chromium has gone"
                self.unread += more
            text, self.unread = self.unread.split(b"\0", 1)
            if is_wanted(message := json.loads(text)):
                return message

    def run(self, code):
        """Runs JavaScript in the page, and waits for its value."""
        reply = self.call("Runtime.evaluate", expression=code, awaitPromise=True, returnByValue=True)
        assert "exceptionDetails" not in reply, reply["result"].get("description")
        return reply["result"].get("value")

    def resize(self, width, height, mobile=False):
        size = {"width": width, "height": height, "deviceScaleFactor": 1, "mobile": mobile}
        self.call("Emulation.setDeviceMetricsOverride", **size)
        self.draw()

    def draw(self):
        """Waits until the page has drawn what it was last told."""
        self.run("new Promise((done) => requestAnimationFrame(() => requestAnimationFrame(done)))")

    def until(self, condition):
        while not self.run(f"!!({condition})"):
            self.draw()

    def click(self, target):
        """The target is as for `click` in page.js."""
        self.run(f"click({target!r})")
        self.draw()

    def emulate_media(self, features):
        named = [{"name": name, "value": value} for name, value in features.items()]
        self.call("Emulation.setEmulatedMedia", features=named)


@contextlib.contextmanager
def open_site(*helpers, seconds):
    """A first visit to the site in SITE, with page.js and then these files of test/ run in it."""
    chromium = chromium_or_skip()
    give_up_after(seconds)
    handler = functools.partial(QuietHandler, directory=os.environ["SITE"])
    server = http.server.ThreadingHTTPServer(("127.0.0.1", 0), handler)
    threading.Thread(target=server.serve_forever, daemon=True).start()

    with tempfile.TemporaryDirectory(ignore_cleanup_errors=True) as profile:
        flags = ["--headless", "--remote-debugging-pipe", f"--user-data-dir={profile}"]
        if os.getuid() == 0:
            flags.append("--no-sandbox")  # Chromium can't start as root without it.

        # It reads commands from descriptor 3, and replies on 4.
        process = subprocess.Popen(
            ["sh", "-c", 'exec "$@" 3<&0 4>&1 >/dev/null 2>&1', "sh", chromium, *flags],
            stdin=subprocess.PIPE,
            stdout=subprocess.PIPE,
        )
        try:
            tab = Tab(process.stdin, process.stdout)
            tab.call("Page.enable")
            tab.call("Page.navigate", url=f"http://127.0.0.1:{server.server_port}/")
            tab.wait_for(lambda message: message.get("method") == "Page.loadEventFired")
            tab.until("document.querySelector('#map')")
            for helper in ["shared/page.js", *helpers]:
                tab.run((TESTS / helper).read_text() + "null")
            yield tab
        finally:
            process.terminate()
            process.wait()
