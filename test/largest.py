#!/usr/bin/env python3
"""Runs the largest building that the app allows through the built server."""
import http.client
import json
import os
import subprocess
import tempfile
import time
from collections import defaultdict
from concurrent.futures import ThreadPoolExecutor

PORT = int(os.environ["PORT"])
LOGIN = {"email": "admin@example.com", "password": "a-long-password"}
headers = {"content-type": "application/json", "origin": f"http://127.0.0.1:{PORT}"}
times = defaultdict(list)


def call(export, **arguments):
    started = time.monotonic()
    connection = http.client.HTTPConnection("127.0.0.1", PORT, timeout=60)
    connection.request("POST", f"/_calls/{export}", json.dumps(arguments), headers)
    reply = connection.getresponse()
    body = reply.read()
    connection.close()
    assert reply.status == 200, (export, reply.status, body)
    if cookie := reply.getheader("set-cookie"):
        headers["cookie"] = cookie.split(";")[0]
    times[export].append(time.monotonic() - started)
    return json.loads(body)


def sign_in_when_ready():
    for _ in range(300):
        try:
            return call("account/sign_in", **LOGIN)
        except ConnectionRefusedError:
            time.sleep(0.1)
    raise TimeoutError("the server didn't start")


def fill_building():
    """Puts the superintendent in 50A, and someone in each of the other homes."""
    bounds = {"bottom": -9, "top": 150, "width": 99}
    assert call("building/add_floors", bounds=bounds, numbering="letters") == 160 * 99
    admin_id = call("people/list")[0]["id"]

    def move_in(home):
        name = home["name"]
        if name == "50A":
            call("residents/assign", id=admin_id, to=home["id"])
        else:
            call("people/invite", name=name, email=f"{name}@example.com", home_id=home["id"])

    with ThreadPoolExecutor(8) as pool:
        list(pool.map(move_in, call("building/homes")))


def send(aim, people):
    message = {"title": "t" * 100, "body": "b" * 2000}
    previewed = sorted(person["id"] for person in people)
    return call("notes/send", aim=aim, previewed=previewed, topic="leak", message=message)


def check_notes():
    everyone = call("people/list")
    neighbors = [person for person in everyone if person["apartment"] in ("51A", "50B", "49A")]
    note = call("threads/one", id=send({"neighbors": "adjoining"}, neighbors))
    assert [person["apartment"] for person in note["recipients"]] == ["51A", "50B", "49A"]

    notices = [send("building", everyone) for _ in range(19)]
    assert len(call("threads/one", id=notices[-1])["recipients"]) == 160 * 99
    assert len(call("board/list", folder="open", search="", page=1)["notes"]) == 20
    assert times["board/list"][-1] < 8, times["board/list"]
    return notices[-1]


def check_office_notes():
    """Picks 20 apartments in different lines and floors, and then writes to the office."""
    homes = call("building/homes")
    picked = [home for home in homes if home["place"]["floor"] == home["place"]["position"] <= 20]
    ids = [home["id"] for home in picked]
    for reach, side, count in [("line", "position", 20 * 160), ("floor", "floor", 20 * 99)]:
        reached = [home for home in homes if 1 <= home["place"][side] <= 20]
        people = [person for home in reached for person in home["residents"]]
        note = call("threads/one", id=send({"picked": [ids, reach]}, people))
        assert len(note["recipients"]) == count
        assert sum(window["is_picked"] for window in note["windows"]) == 20

    assert len(call("board/list", folder="open", search="20T", page=1)["notes"]) == 2
    assert call("threads/one", id=send("office", []))["recipients"] == []


def check_long_thread(notice_id):
    """Each reply goes over its thread to find whom to email, and other writers wait for that."""
    for _ in range(1000):
        call("replies/add", id=notice_id, text="r" * 2000)
    assert len(call("threads/one", id=notice_id)["replies"]) == 1000
    assert min(times["replies/add"][-5:]) < best_time("threads/one", id=notice_id)


def best_time(export, **arguments):
    for _ in range(5):
        call(export, **arguments)
    return min(times[export][-5:])


def check_reads_are_linear(notice_id):
    """Listing the homes is one pass over the building, so it's a measure that suits any machine.

    These reads take 1 to 3 passes. One that goes over the people for each home takes about 30.
    """
    one_pass = best_time("building/homes")
    assert one_pass < 0.5, one_pass
    for export, arguments in [
        ("threads/one", {"id": notice_id}),
        ("board/list", {"folder": "open", "search": "", "page": 1}),
        ("board/list", {"folder": "sent", "search": "leak bbb", "page": 1}),
        ("people/list", {}),
        ("notes/housemates", {}),
        ("building/editable_homes", {}),
    ]:
        passes = best_time(export, **arguments) / one_pass
        assert passes < 12, f"{export} took as long as {passes:.0f} passes over the building"


settings = {"ADMIN_EMAIL": LOGIN["email"], "ADMIN_PASSWORD": LOGIN["password"], "SMTP": "log"}
with tempfile.TemporaryDirectory() as folder:
    server = subprocess.Popen(
        [os.environ["PROGRAM"]],
        cwd=folder,
        env=os.environ | settings,
        stdout=subprocess.DEVNULL,
        stderr=subprocess.DEVNULL,
    )
    try:
        sign_in_when_ready()
        fill_building()
        check_office_notes()
        notice_id = check_notes()
        check_reads_are_linear(notice_id)
        check_long_thread(notice_id)
    finally:
        server.kill()
        server.wait()

for export, seconds in times.items():
    print(f"{export}: {max(seconds):.2f} s at most")
