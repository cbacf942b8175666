"""Opens the built site in Chromium, for what a page test can't do: force colors, and read pixels."""
import base64
import contextlib
import functools
import http.server
import json
import os
import shutil
import signal
import subprocess
import sys
import tempfile
import threading
import time


class Tab:
    def __init__(self, commands, replies, address):
        self.commands, self.replies, self.address = commands, replies, address
        self.last_id, self.session = 0, {}
        target = self.send("Target.createTarget", url="about:blank")
        self.session = self.send("Target.attachToTarget", **target, flatten=True)
        self.send("Page.enable")

    def send(self, method, **params):
        self.last_id += 1
        command = {"id": self.last_id, "method": method, "params": params, **self.session}
        self.commands.write(json.dumps(command).encode() + b"\0")
        for reply in self.replies:
            if reply.get("id") == self.last_id:
                assert "result" in reply, reply
                return reply["result"]
        sys.exit("Chromium has gone")

    def run(self, script):
        reply = self.send("Runtime.evaluate", expression=script, awaitPromise=True, returnByValue=True)
        assert "exceptionDetails" not in reply, reply
        return reply["result"].get("value")

    def visit(self, wait_for):
        self.run("window.isOld = true")
        self.send("Page.navigate", url=self.address)
        self.wait_for(wait_for)

    def wait_for(self, selector):
        while not self.run(f"!window.isOld && !!document.querySelector({json.dumps(selector)})"):
            time.sleep(0.05)

    def picture(self):
        """A function that gives the red, green and blue of the window at x and y."""
        png = self.send("Page.captureScreenshot")["data"]
        width, encoded = self.run(f"""createImageBitmap(new Blob([Uint8Array.fromBase64("{png}")])).then(image => {{
            const pen = new OffscreenCanvas(image.width, image.height).getContext("2d")
            pen.drawImage(image, 0, 0)
            const pixels = pen.getImageData(0, 0, image.width, image.height).data
            return [image.width, new Uint8Array(pixels.buffer).toBase64()]
        }})""")
        pixels = base64.b64decode(encoded)
        return lambda x, y: pixels[(y * width + x) * 4:(y * width + x) * 4 + 3]


def messages(pipe):
    rest = b""
    while chunk := pipe.read(1 << 20):
        *whole, rest = (rest + chunk).split(b"\0")
        yield from map(json.loads, whole)


class QuietHandler(http.server.SimpleHTTPRequestHandler):
    def log_message(self, *_):
        pass


@contextlib.contextmanager
def open_tab(seconds):
    """Serves the folder that SITE names. The script fails if it takes over `seconds`."""
    program = os.environ.get("CHROME_PATH") or shutil.which("chromium") or shutil.which("google-chrome")
    if not program:
        sys.exit("Chromium wasn't found, on PATH or by CHROME_PATH")

    signal.signal(signal.SIGALRM, lambda *_: sys.exit(f"took over {seconds} seconds"))
    signal.alarm(seconds)
    handler = functools.partial(QuietHandler, directory=os.environ["SITE"])
    server = http.server.ThreadingHTTPServer(("127.0.0.1", 0), handler)
    threading.Thread(target=server.serve_forever, daemon=True).start()
    with tempfile.TemporaryDirectory(ignore_cleanup_errors=True) as profile:
        # Chromium takes commands on descriptor 3, and replies on 4. Its sandbox won't start for root.
        browser = subprocess.Popen(
            ["sh", "-c", 'exec "$@" 3<&0 4>&1 >/dev/null 2>&1', "sh", program, "--headless",
             "--remote-debugging-pipe", f"--user-data-dir={profile}", "--disable-background-networking"]
            + ["--no-sandbox"] * (os.getuid() == 0),
            stdin=subprocess.PIPE, stdout=subprocess.PIPE, bufsize=0)
        try:
            yield Tab(browser.stdin, messages(browser.stdout), f"http://127.0.0.1:{server.server_port}/")
        finally:
            browser.terminate()
            browser.wait()
