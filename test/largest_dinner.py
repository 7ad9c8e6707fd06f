#!/usr/bin/env python3
"""Puts the largest dinner that's allowed through the built server, and then kills and restarts it."""
import contextlib
import json
import os
import subprocess
import time
import urllib.request
import uuid

URL = os.environ["URL"].rstrip("/")
ADMIN = {"ADMIN_EMAIL": "admin@example.com", "ADMIN_PASSWORD": "a-long-test-password"}
browser = urllib.request.build_opener(urllib.request.ProxyHandler({}))
cookies = {}


def call(export, **arguments):
    headers = {
        "Content-Type": "application/json",
        "Cookie": "; ".join(f"{name}={value}" for name, value in cookies.items()),
        "Idempotency-Key": str(uuid.uuid4()),
        "Origin": URL,
    }
    request = urllib.request.Request(f"{URL}/_calls/{export}", json.dumps(arguments).encode(), headers)
    with browser.open(request, timeout=30) as reply:
        for cookie in reply.headers.get_all("Set-Cookie", []):
            name, value = cookie.split(";")[0].split("=", 1)
            cookies[name] = value
        return json.loads(reply.read() or "null")


@contextlib.contextmanager
def running_server():
    server = subprocess.Popen([os.environ["PROGRAM"]], env={**os.environ, **ADMIN})
    try:
        for _ in range(300):
            with contextlib.suppress(OSError), browser.open(f"{URL}/healthz", timeout=5):
                break
            time.sleep(0.1)
        yield
    finally:
        server.kill()
        server.wait()


def seating(guests, tables):
    return [[guest, {"table_id": tables[at // 4], "number": at % 4 + 1}] for at, guest in enumerate(guests)]


with running_server():
    call("account/sign_in", email=ADMIN["ADMIN_EMAIL"], password=ADMIN["ADMIN_PASSWORD"])
    dinner = call("dinners/add", details={"title": "Gala", "date": "2999-12-31", "place": ""})
    call("guests/add", id=dinner, names="\n".join(f"{number:é>60}" for number in range(200)))
    call("tables/add", id=dinner, count=50, seat_count=24)
    for number in range(4, 9):
        call("courses/add", id=dinner, name=f"Course {number}")

    plan = call("dinners/board", id=dinner)["plan"]
    guests, tables = ([key for key, _ in plan[part]] for part in ("guests", "tables"))
    in_order = seating(guests, tables)
    for course in plan["courses"]:
        call("seats/arrange", id=dinner, course_id=course["id"], seen=[], wanted=in_order)

    guests[0], guests[-1] = guests[-1], guests[0]
    swapped = seating(guests, tables)
    call("seats/improve", id=dinner, course_id=plan["courses"][0]["id"], seen=in_order, wanted=swapped)

    # The last guest of the list is pinned to the second's seat, which disturbs every course.
    pin = {"id": dinner, "guest_id": guests[0], "seen": None, "seat": swapped[1][1]}
    question = call("pins/pin", **pin, agreed=[])
    moves = [named["move"] for course in question["courses"] for named in course["moves"]]
    assert len(question["courses"]) == 8 and len(moves) == 16
    assert call("pins/pin", **pin, agreed=moves * 100 + [{**moves[0], "to": None}]) == question
    assert call("pins/pin", **pin, agreed=moves) is None

with running_server():
    courses = call("dinners/board", id=dinner)["plan"]["courses"]
    for course, before in zip(courses, [swapped] + [in_order] * 7, strict=True):
        moved = {move["guest_id"]: move["to"] for move in moves if move["course_id"] == course["id"]}
        assert course["seating"]["seats"] == [[guest, moved.get(guest, seat)] for guest, seat in before]
