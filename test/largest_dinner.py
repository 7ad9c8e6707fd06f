#!/usr/bin/env python3
"""Puts the largest dinner that's allowed through the built server, and then kills and restarts it."""
import contextlib
import itertools
import json
import os
import random
import subprocess
import time
import urllib.request
import uuid

URL = os.environ["URL"].rstrip("/")
ADMIN = {"ADMIN_EMAIL": "admin@example.com", "ADMIN_PASSWORD": "a-long-test-password"}
browser = urllib.request.build_opener(urllib.request.ProxyHandler({}))
cookies = {}


def call(export, **arguments):
    headers = {
        "Content-Type": "application/json",
        "Cookie": "; ".join(f"{name}={value}" for name, value in cookies.items()),
        "Idempotency-Key": str(uuid.uuid4()),
        "Origin": URL,
    }
    request = urllib.request.Request(f"{URL}/_calls/{export}", json.dumps(arguments).encode(), headers)
    with browser.open(request, timeout=30) as reply:
        for cookie in reply.headers.get_all("Set-Cookie", []):
            name, value = cookie.split(";")[0].split("=", 1)
            cookies[name] = value
        return json.loads(reply.read() or "null")


@contextlib.contextmanager
def running_server():
    server = subprocess.Popen([os.environ["PROGRAM"]], env={**os.environ, **ADMIN})
    try:
        for _ in range(300):
            with contextlib.suppress(OSError), browser.open(f"{URL}/healthz", timeout=5):
                break
            time.sleep(0.1)
        yield
    finally:
        server.kill()
        server.wait()


def seating(guests, tables, size=4):
    return [[guest, {"table_id": tables[at // size], "number": at % size + 1}] for at, guest in enumerate(guests)]


NAMES = [f"{number:é>60}" for number in range(200)]


def largest_dinner():
    """Returns its id, and its guests', tables' and courses'."""
    dinner = call("dinners/add", details={"title": "Gala", "date": "2999-12-31", "place": ""})
    call("guests/add", id=dinner, names="\n".join(NAMES))
    call("tables/add", id=dinner, count=50, seat_count=24)
    for number in range(4, 9):
        call("courses/add", id=dinner, name=f"Course {number}")

    plan = call("dinners/board", id=dinner)["plan"]
    guests, tables = ([key for key, _ in plan[part]] for part in ("guests", "tables"))
    return dinner, guests, tables, [course["id"] for course in plan["courses"]]


def add_most_relations(dinner, guests):
    """Leaves each pair who are kept apart at different tables of four, and room for one more pair."""
    for staying, yielding in itertools.islice(itertools.combinations(guests[4:104:4], 2), 299):
        assert call("apart/keep", id=dinner, staying=staying, yielding=yielding, agreed=[]) is None

    for _ in range(299):
        call("circles/add", id=dinner, circle={"guests": guests})
    call("circles/add_pasted", id=dinner, lines=", ".join(NAMES))

    rng = random.Random(1)
    for _ in range(24):
        source, theirs, tables, courses = largest_dinner()
        for course in courses:
            rng.shuffle(theirs)
            call("seats/arrange", id=source, course_id=course, seen=[], wanted=seating(theirs, tables, 24))
        assert call("history/bring_in", id=dinner, source_id=source) == 200


with running_server():
    call("account/sign_in", email=ADMIN["ADMIN_EMAIL"], password=ADMIN["ADMIN_PASSWORD"])
    dinner, guests, tables, course_ids = largest_dinner()
    add_most_relations(dinner, guests)
    in_order = seating(guests, tables)
    for course in course_ids:
        call("seats/arrange", id=dinner, course_id=course, seen=[], wanted=in_order)

    guests[0], guests[-1] = guests[-1], guests[0]
    swapped = seating(guests, tables)
    call("seats/improve", id=dinner, course_id=course_ids[0], seen=in_order, wanted=swapped)

    # The last guest of the list is pinned to the second's seat, which disturbs every course.
    pin = {"id": dinner, "guest_id": guests[0], "seen": None, "seat": swapped[1][1]}
    question = call("pins/pin", **pin, agreed=[])
    moves = [named["move"] for course in question["courses"] for named in course["moves"]]
    assert len(question["courses"]) == 8 and len(moves) == 16
    assert call("pins/pin", **pin, agreed=moves * 100 + [{**moves[0], "to": None}]) == question
    assert call("pins/pin", **pin, agreed=moves) is None

with running_server():
    courses = call("dinners/board", id=dinner)["plan"]["courses"]
    for course, before in zip(courses, [swapped] + [in_order] * 7, strict=True):
        moved = {move["guest_id"]: move["to"] for move in moves if move["course_id"] == course["id"]}
        assert course["seating"]["seats"] == [[guest, moved.get(guest, seat)] for guest, seat in before]

    # Two guests who share a table in every course are kept apart, and then one is struck off.
    keep = {"id": dinner, "staying": guests[150], "yielding": guests[151]}
    assert [course["id"] for course in call("apart/keep", **keep, agreed=[])["courses"]] == course_ids
    assert call("apart/keep", **keep, agreed=course_ids) is None
    call("guests/remove", id=dinner, guest_id=guests[150], seen={"name": NAMES[150], "note": ""})
    call("history/drop", id=dinner, source_id=call("history/list", id=dinner)[0]["id"])
    plan = call("dinners/board", id=dinner)["plan"]
    assert [len(course["seating"]["seats"]) for course in plan["courses"]] == [198] * 8
    assert [len(circle["guests"]) for _, circle in plan["circles"]] == [199] * 300
    assert len(plan["apart"]) == 299 and sum(len(met) for _, met in plan["met_before"]) == 199 * 198 // 2

    # Everyone but the pinned guest is away for every course.
    absent = [guest for guest, _ in plan["guests"] if guest != guests[0]]
    for guest in absent:
        change = {"was": [], "now": course_ids}
        assert call("away/set_courses", id=dinner, guest_id=guest, change=change) == course_ids

with running_server():
    for course in call("dinners/board", id=dinner)["plan"]["courses"]:
        assert course["away"] == absent and course["seating"]["seats"] == [[guests[0], pin["seat"]]]
