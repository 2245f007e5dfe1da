"""For the scripts that start the built server and call it as its editor."""
import contextlib
import http.cookiejar
import json
import os
import subprocess
import tempfile
import time
import urllib.request
import uuid

URL = os.environ["URL"].rstrip("/")
EDITOR_EMAIL = "eri@example.com"
LONGEST_TITLE = "絵" * 60
LONGEST_NOTE = "良" * 1000
cookies = http.cookiejar.CookieJar()
browser = urllib.request.build_opener(urllib.request.ProxyHandler({}), urllib.request.HTTPCookieProcessor(cookies))


def call(export, **arguments):
    headers = {"Content-Type": "application/json", "Idempotency-Key": str(uuid.uuid4())}
    request = urllib.request.Request(f"{URL}/_calls/{export}", json.dumps(arguments).encode(), headers)
    with browser.open(request, timeout=60) as reply:
        return json.loads(reply.read() or "null")


def wait_for_server():
    for _ in range(300):
        try:
            return browser.open(f"{URL}/healthz", timeout=5).close()
        except OSError:
            time.sleep(0.1)
    raise SystemExit("The server didn't start.")


@contextlib.contextmanager
def signed_in_as_editor():
    with tempfile.TemporaryDirectory() as folder:
        settings = {"DATA": f"{folder}/data", "ADMIN_EMAIL": EDITOR_EMAIL, "ADMIN_PASSWORD": "a-password"}
        server = subprocess.Popen([os.environ["PROGRAM"]], env=os.environ | settings)
        try:
            wait_for_server()
            call("account/sign_in", email=EDITOR_EMAIL, password="a-password")
            yield
        finally:
            server.terminate()
            server.wait()


def send(picture, title):
    """Returns the new puzzle's id."""
    puzzle_id = call("authoring/create", design={"title": title, "picture": picture})
    call("authoring/send", id=puzzle_id, revision=1)
    return puzzle_id


def decide(decision, puzzle_id, note):
    version = call("puzzles/one", id=puzzle_id)["version"]
    call(f"desk/{decision}", id=puzzle_id, opened=version, note=note)


def accept_solved(pictures, count, title, note):
    """Accepts the first `count` of these pictures that don't get stuck, and returns their ids.

    Nothing else may be waiting.
    """
    ids = []
    while len(ids) < count:
        puzzle_id = send(next(pictures), title)
        [waiting] = call("trays/list", tray="waiting", query={})["rows"]
        if "solved" in waiting["grade"]:
            decide("accept", puzzle_id, note)
            ids.append(puzzle_id)
        else:
            call("authoring/delete", id=puzzle_id, revision=1)
    return ids


def random_picture(generator, width, height, squares):
    """Each square is drawn from `squares`, so "##." fills two in three."""
    return " ".join("".join(generator.choices(squares, k=width)) for _ in range(height))
