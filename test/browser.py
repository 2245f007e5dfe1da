"""For the scripts that look at the built server's page in Chromium."""
import contextlib
import json
import os
import pathlib
import shutil
import subprocess
import sys
import tempfile
import time

from server import URL, cookies, signed_in_as_editor


@contextlib.contextmanager
def chromium(path):
    """Yields a function that sends a DevTools command to one tab."""
    with tempfile.TemporaryDirectory(ignore_cleanup_errors=True) as profile:
        flags = ["--headless", "--no-sandbox", "--no-proxy-server", "--remote-debugging-pipe", f"--user-data-dir={profile}"]
        command = ["sh", "-c", 'exec "$@" 3<&0 4>&1 >/dev/null 2>&1', "sh", path, *flags]
        with subprocess.Popen(command, stdin=subprocess.PIPE, stdout=subprocess.PIPE) as browser:
            session, unread = {}, bytearray()

            def ask(method, **params):
                browser.stdin.write(json.dumps({"id": 1, "method": method, "params": params} | session).encode() + b"\0")
                browser.stdin.flush()
                while True:
                    while b"\0" not in unread:
                        unread.extend(browser.stdout.read1() or sys.exit("Chromium stopped."))
                    message = json.loads(unread[: unread.index(0)])
                    del unread[: unread.index(0) + 1]
                    if "id" in message:
                        return message["result"]

            try:
                tab = ask("Target.createTarget", url="about:blank")["targetId"]
                session["sessionId"] = ask("Target.attachToTarget", targetId=tab, flatten=True)["sessionId"]
                yield ask
            finally:
                browser.terminate()


class Tab:
    def __init__(self, ask):
        self.ask = ask

    def evaluate(self, expression):
        reply = self.ask("Runtime.evaluate", expression=expression, returnByValue=True, awaitPromise=True)
        assert "exceptionDetails" not in reply, reply["exceptionDetails"]
        return reply["result"].get("value")

    def wait_until(self, condition):
        deadline = time.monotonic() + 120
        while not self.evaluate(f"Boolean({condition})"):
            assert time.monotonic() < deadline, f"This never came true: {condition}"
            time.sleep(0.05)

    def visit(self, path, showing):
        """Returns once the page has an element that matches the selector `showing`."""
        self.ask("Page.navigate", url=URL + path)
        self.wait_until(f"document.readyState == 'complete' && document.querySelector({showing!r})")


@contextlib.contextmanager
def editors_tab():
    """Starts the server, and yields a Tab in which its editor is signed in."""
    path = os.environ.get("CHROME_PATH") or shutil.which("chromium")
    if not path:
        pathlib.Path(os.environ["SKIP_FILE"]).write_text("Chromium isn't installed.")
        sys.exit()
    with signed_in_as_editor(), chromium(path) as ask:
        ask("Network.setCookies", cookies=[{"name": it.name, "value": it.value, "url": URL} for it in cookies])
        yield Tab(ask)
