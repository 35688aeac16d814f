"""Drives the built site in Chromium, for the scripts in this folder.

Stet's page tests skip CSS animations, and can't kill the browser or read the page's pixels. Test
anything else with those.
"""
import http.server
import json
import os
import shutil
import signal
import subprocess
import threading
import time

SITE = os.environ["SITE"]
PATIENCE_SECONDS = 60


class Host(http.server.SimpleHTTPRequestHandler):
    def __init__(self, *arguments):
        super().__init__(*arguments, directory=SITE)

    def do_GET(self):
        if not os.path.isfile(self.translate_path(self.path)):
            self.path = "/index.html"
        super().do_GET()

    def log_message(self, *_):
        pass


def serve():
    """Serves the site until the script ends, and returns its address."""
    server = http.server.ThreadingHTTPServer(("127.0.0.1", 0), Host)
    threading.Thread(target=server.serve_forever, daemon=True).start()
    return "http://%s:%d" % server.server_address


class Browser:
    """A browser with one tab, which is killed without warning when its `with` block ends."""

    def __init__(self, profile):
        program = os.environ.get("CHROME_PATH") or shutil.which("chromium")
        assert program, "put chromium on the PATH, or set CHROME_PATH"
        flags = ["--headless", "--no-sandbox", "--disable-background-networking"]

        # Chromium reads its commands from descriptor 3, and answers on 4.
        self.process = subprocess.Popen(
            ["sh", "-c", 'exec "$@" 3<&0 4>&1 </dev/null >/dev/null 2>&1', "sh", program]
            + flags + ["--remote-debugging-pipe", f"--user-data-dir={profile}"],
            stdin=subprocess.PIPE, stdout=subprocess.PIPE, start_new_session=True,
        )
        self.session = {}
        tab = self.call("Target.createTarget", url="about:blank")
        self.session = self.call("Target.attachToTarget", **tab, flatten=True)
        self.call("Emulation.setFocusEmulationEnabled", enabled=True)

    def __enter__(self):
        return self

    def __exit__(self, *_):
        os.killpg(self.process.pid, signal.SIGKILL)
        self.process.wait()

    def call(self, method, **params):
        command = {"id": 1, "method": method, "params": params, **self.session}
        self.process.stdin.write(json.dumps(command).encode() + b"\0")
        self.process.stdin.flush()
        while True:
            message = self.receive()
            if "id" in message:
                assert "error" not in message, message
                return message["result"]

    def receive(self):
        message = bytearray()
        while (byte := self.process.stdout.read(1)) != b"\0":
            assert byte, "Chromium has stopped"
            message += byte
        return json.loads(message)

    def run(self, code):
        answer = self.call("Runtime.evaluate", expression=code, returnByValue=True, awaitPromise=True)
        assert "exceptionDetails" not in answer, answer
        return answer["result"].get("value")

    def wait_for(self, selector):
        deadline = time.monotonic() + PATIENCE_SECONDS
        while not self.run(f"document.querySelector({json.dumps(selector)}) !== null"):
            assert time.monotonic() < deadline, f"nothing matches {selector}"
            time.sleep(0.02)

    def visit(self, address, selector):
        """Opens a page, and waits until it has drawn something that matches the selector."""
        self.call("Page.navigate", url=address)
        self.wait_for(selector)
