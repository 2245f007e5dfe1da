#!/usr/bin/env python3
"""Sends 300 of the largest puzzles to the built server, checks their grades, and accepts one."""
import contextlib
import http.cookiejar
import json
import os
import random
import subprocess
import tempfile
import time
import urllib.request
import uuid

URL = os.environ["URL"].rstrip("/")
COUNT = 300
cookies = http.cookiejar.CookieJar()
browser = urllib.request.build_opener(urllib.request.ProxyHandler({}), urllib.request.HTTPCookieProcessor(cookies))


def call(export, **arguments):
    headers = {"Content-Type": "application/json", "Idempotency-Key": str(uuid.uuid4())}
    request = urllib.request.Request(f"{URL}/_calls/{export}", json.dumps(arguments).encode(), headers)
    with browser.open(request, timeout=60) as reply:
        return json.loads(reply.read() or "null")


def wait_for_server():
    for _ in range(300):
        try:
            return browser.open(f"{URL}/healthz", timeout=5).close()
        except OSError:
            time.sleep(0.1)
    raise SystemExit("The server didn't start.")


def send(picture):
    puzzle_id = call("authoring/create", design={"title": "絵" * 60, "picture": picture})
    call("authoring/send", id=puzzle_id, revision=1)
    return puzzle_id


def decide(decision, puzzle_id):
    version = call("puzzles/one", id=puzzle_id)["version"]
    call(f"desk/{decision}", id=puzzle_id, opened=version, note="良" * 1000)


def send_puzzles():
    generator = random.Random(1)
    for _ in range(COUNT):
        picture = " ".join("".join(generator.choices("##.", k=20)) for _ in range(20))
        decide("send_back", send(picture))  # Only 20 of them could wait at once.


def check_grades(grades):
    """These figures came from a separate solver, which tried every placing of each line's runs."""
    scores = [grade["solved"][0] for grade in grades if "solved" in grade]
    open_counts = [grade["stuck"] for grade in grades if "stuck" in grade]
    assert (len(scores), sum(scores), max(scores)) == (233, 43804, 282)
    assert (len(open_counts), sum(open_counts)) == (67, 2879)
    assert scores == sorted(scores)


def accept_hardest():
    started = time.monotonic()
    tray = call("trays/list", tray="returned", query={"sort": "grade", "page_size": COUNT})
    print(f"Sorting and listing {COUNT} puzzles took {time.monotonic() - started:.1f} s.")
    assert len(tray["rows"]) == COUNT
    check_grades([row["grade"] for row in tray["rows"]])
    hardest = [row for row in tray["rows"] if "solved" in row["grade"]][-1]
    call("authoring/send", id=hardest["id"], revision=1)
    waiting = call("trays/list", tray="waiting", query={})["rows"]
    assert [row | {"sent_at": hardest["sent_at"]} for row in waiting] == [hardest]
    decide("accept", hardest["id"])
    assert call("trays/list", tray="accepted", query={})["rows"] == waiting


@contextlib.contextmanager
def signed_in_as_editor():
    with tempfile.TemporaryDirectory() as folder:
        settings = {"DATA": f"{folder}/data", "ADMIN_EMAIL": "eri@example.com", "ADMIN_PASSWORD": "a-password"}
        server = subprocess.Popen([os.environ["PROGRAM"]], env=os.environ | settings)
        try:
            wait_for_server()
            call("account/sign_in", email="eri@example.com", password="a-password")
            yield
        finally:
            server.terminate()
            server.wait()


if __name__ == "__main__":
    with signed_in_as_editor():
        send_puzzles()
        accept_hardest()
