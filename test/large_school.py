#!/usr/bin/env python3
"""Fills the built server with a large school, from several connections at once, and compares the
order of rooms with one that's worked out here. It also checks that a list takes about as long
whatever the reports say, and tries the first screen on a very busy day.
Set REPORTS to try a longer history."""
import json
import os
import random
import subprocess
import time
import urllib.request
import uuid
from collections import Counter
from concurrent.futures import ThreadPoolExecutor
from itertools import groupby
from timeit import timeit

URL = os.environ["URL"]
REPORTS = int(os.environ.get("REPORTS", 2_000))
EMAIL, PASSWORD = "custodian@example.com", "a-long-test-password"
browser = urllib.request.build_opener(urllib.request.HTTPCookieProcessor())


def call(export, **arguments):
    headers = {"Content-Type": "application/json", "Origin": URL, "Idempotency-Key": uuid.uuid4().hex}
    request = urllib.request.Request(f"{URL}/_calls/{export}", json.dumps(arguments).encode(), headers)
    with browser.open(request, timeout=30) as reply:
        return json.loads(reply.read() or "null")


def timed_call(export, **arguments):
    start = time.monotonic()
    result = call(export, **arguments)
    print(f"{export} took {1000 * (time.monotonic() - start):.0f} ms")
    return result


def wait_for_server():
    for _ in range(300):
        try:
            return browser.open(f"{URL}/healthz", timeout=5).close()
        except OSError:
            time.sleep(0.1)
    raise TimeoutError("the server didn't start")


def set_up_school():
    call("account/sign_in", email=EMAIL, password=PASSWORD)
    # It's about noon at the school, so the whole run is on one day.
    zone = f"Etc/GMT{time.gmtime().tm_hour - 12:+}"
    call("school_day/set_time_zone", change={"now": zone})
    call("rooms/add", names=[f"Room {number}" for number in range(400)], area="")
    rooms = [room["id"] for room in call("rooms/list")]
    for number in range(150):
        call("things/add", details={"name": f"Ladder {number}", "home_id": rooms[number]})
    return rooms, call("things/list")[0]["id"]


def check_order(rooms, ladder):
    def report(room, outcome="seen"):
        return call("reports/add", thing_id=ladder, room_id=room, outcome=outcome)

    sightings = random.Random(1).choices(rooms[:-1], k=REPORTS)
    with ThreadPoolExecutor(8) as pool:
        as_saved = [room for _, room in sorted(zip(pool.map(report, sightings), sightings))]
    finds = Counter(room for room, _ in groupby(as_saved))
    favorite = finds.most_common(1)[0][0]
    report(favorite, "not_there")
    report(rooms[-1])

    order = [stop["room_id"] for stop in timed_call("hunt/plan", id=ladder)["stops"]]
    assert sorted(order) == sorted(rooms)
    assert (order[0], order[-1]) == (rooms[-1], favorite)
    between = [finds[room] for room in order[1:-1]]
    assert between == sorted(between, reverse=True)
    assert len(timed_call("finder/cards")) == 150
    assert timed_call("homes/review")[0]["finds"] == sum(finds.values()) + 1


def check_a_busy_day(rooms):
    cart, *others = call("things/list")[1:]
    midnight = {**call("takings/offered_end"), "time": "00:00"}

    def borrow(room):
        call("lines/join", thing_id=cart["id"])
        return call("takings/add", thing_id=cart["id"], room_id=room, end=midnight)["saved"]

    for room in random.Random(1).choices(rooms, k=REPORTS // 4):
        borrow(room)
        call("takings/add_return", thing_id=cart["id"], room_id=room, way="left_here")
    latest = borrow(rooms[7])
    for thing in others:
        call("reports/add", thing_id=thing["id"], room_id=thing["details"]["home_id"], outcome="not_there")

    taken, *missing = timed_call("first_screen/listings")[1:]
    assert (taken["thing"]["holder"]["room"], taken["waiting"]) == ("Room 7", 0)
    assert [listing["look_first"] for listing in missing] == ["Room 0"] * len(others)
    call("reports/retract", thing_id=cart["id"], id=latest)
    assert timed_call("hunt/plan", id=cart["id"])["line"] == [{"name": "Custodian", "is_me": True}]


def check_keeping_everything(rooms):
    things = call("things/list")
    end = {**call("takings/offered_end"), "time": "22:30"}
    for thing, room in zip(things, rooms):
        call("takings/add", thing_id=thing["id"], room_id=room, end=end)
        call("takings/extend", thing_id=thing["id"])
    timed_call("takings/extend", thing_id=things[0]["id"])

    offers = [listing["thing"]["holder"]["may_extend"] for listing in timed_call("first_screen/listings")]
    assert offers == [False] + [True] * (len(things) - 1)


def thing_with_history(name, outcome, rooms):
    call("things/add", details={"name": name, "home_id": rooms[0]})
    [thing] = [listed["id"] for listed in call("things/list") if listed["details"]["name"] == name]

    def report(room):
        call("reports/add", thing_id=thing, room_id=room, outcome=outcome)

    with ThreadPoolExecutor(8) as pool:
        list(pool.map(report, random.Random(1).choices(rooms, k=2 * REPORTS)))
    return thing


def check_that_no_history_is_slow(rooms):
    # With ten times the rooms, any work that grows with rooms times reports stands out from the noise.
    call("rooms/add", names=[f"Closet {number}" for number in range(9 * len(rooms))], area="")
    things = [
        thing_with_history(f"{outcome} in {count}", outcome, rooms[:count])
        for outcome in ("seen", "not_there")
        for count in (1, len(rooms))
    ]

    # They take turns, and each keeps its best time, so that a busy machine doesn't skew the result.
    rounds = [[timeit(lambda: call("hunt/plan", id=thing), number=1) for thing in things] for _ in range(30)]
    best = [min(times) for times in zip(*rounds)]
    print("equally long histories took", ", ".join(f"{1000 * seconds:.1f} ms" for seconds in best))
    assert max(best) < 2.5 * min(best)


settings = {**os.environ, "ADMIN_EMAIL": EMAIL, "ADMIN_PASSWORD": PASSWORD}
with open("server.log", "w") as log:
    server = subprocess.Popen([os.environ["PROGRAM"]], env=settings, stderr=log)
    try:
        wait_for_server()
        rooms, ladder = set_up_school()
        check_order(rooms, ladder)
        check_a_busy_day(rooms)
        check_keeping_everything(rooms)
        check_that_no_history_is_slow(rooms)
    finally:
        server.terminate()
        server.wait()
