"""Drives a headless Chromium through a pair of pipes, for the scripts that need a real browser."""
import contextlib
import json
import os
import pathlib
import shutil
import subprocess
import sys
import tempfile


class Tab:
    def __init__(self, requests, replies):
        self.requests, self.replies = requests, replies
        self.unread, self.last_id, self.session = b"", 0, {}
        target = self.call("Target.createTarget", url="about:blank")
        self.session = self.call("Target.attachToTarget", flatten=True, **target)
        self.call("Page.enable")
        self.call("Emulation.setScrollbarsHidden", hidden=True)
        self.call("Emulation.setDefaultBackgroundColorOverride", color=dict(r=0, g=0, b=0, a=0))

    def receive(self):
        while b"\0" not in self.unread:
            chunk = self.replies.read1()
            assert chunk, "Chromium stopped"
            self.unread += chunk
        message, self.unread = self.unread.split(b"\0", 1)
        return json.loads(message)

    def send(self, method, **params):
        self.last_id += 1
        request = dict(id=self.last_id, method=method, params=params, **self.session)
        self.requests.write(json.dumps(request).encode() + b"\0")
        self.requests.flush()

    def call(self, method, **params):
        self.send(method, **params)
        while (reply := self.receive()).get("id") != self.last_id:
            pass
        assert "error" not in reply, reply
        return reply["result"]

    def open(self, path, width, height):
        window = dict(width=width, height=height, deviceScaleFactor=1, mobile=False)
        self.call("Emulation.setDeviceMetricsOverride", **window)
        self.send("Page.navigate", url="file://" + os.path.abspath(path))
        while self.receive().get("method") != "Page.frameNavigated":
            pass
        self.run("document.readyState == 'complete' || new Promise(done => onload = () => done())")

    def run(self, script):
        reply = self.call("Runtime.evaluate", expression=script, awaitPromise=True, returnByValue=True)
        assert "exceptionDetails" not in reply, reply
        return reply["result"].get("value")

    def screenshot(self):
        """Returns a PNG in base64."""
        return self.call("Page.captureScreenshot", optimizeForSpeed=True)["data"]


def chromium_or_skip():
    """Returns Chromium's path, or ends the script as skipped."""
    chromium = next(filter(None, map(shutil.which, ["chromium", "chromium-browser"])), None)
    if chromium is None:
        pathlib.Path(os.environ["SKIP_FILE"]).write_text("Chromium isn't installed")
        sys.exit()
    return chromium


@contextlib.contextmanager
def open_tab(chromium):
    with tempfile.TemporaryDirectory(ignore_cleanup_errors=True) as profile:
        # Chromium takes requests on descriptor 3, and replies on 4. It only opens our own pictures,
        # and its sandbox can't start in most containers.
        command = ["sh", "-c", 'exec "$@" 3<&0 4>&1 </dev/null >/dev/null 2>&1', "sh", chromium]
        command += ["--headless", "--no-sandbox", "--disable-gpu", "--disable-lcd-text"]
        command += ["--disable-background-networking", "--remote-debugging-pipe"]
        command += [f"--user-data-dir={profile}"]
        with subprocess.Popen(command, stdin=subprocess.PIPE, stdout=subprocess.PIPE) as process:
            try:
                yield Tab(process.stdin, process.stdout)
            finally:
                # It quits when its requests end.
                process.stdin.close()
                process.stdout.read()
