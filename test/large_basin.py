#!/usr/bin/env python3
"""Runs a flood through the built server, in a basin of 60 villages with years of reports.

One village has the most landmarks that are allowed. The script checks what each village is told,
and prints how long the slow calls took.
"""
import contextlib
import http.client
import json
import os
import subprocess
import time
import uuid

PORT = int(os.environ["PORT"])
ADMIN = {"email": "admin@example.com", "password": "a-long-password"}
cookie = ""


def call(export, **arguments):
    global cookie
    headers = {"Content-Type": "application/json", "Idempotency-Key": str(uuid.uuid4()), "Cookie": cookie}
    with contextlib.closing(http.client.HTTPConnection("127.0.0.1", PORT, timeout=60)) as server:
        server.request("POST", f"/_calls/{export}", json.dumps(arguments), headers)
        reply = server.getresponse()
        body = reply.read()
    assert reply.status == 200, (export, reply.status, body)
    cookie = (reply.getheader("Set-Cookie") or cookie).split(";")[0]
    return json.loads(body)


def timed(export, **arguments):
    began = time.monotonic()
    result = call(export, **arguments)
    print(f"{export}: {(time.monotonic() - began) * 1000:.0f} ms")
    return result


def wait_for_server():
    for _ in range(300):
        with contextlib.suppress(ConnectionError):
            return call("board/rivers")
        time.sleep(0.1)
    raise TimeoutError("the server didn't start")


def survey(village, landmarks, height):
    """Every other landmark floods at 8 m, and the rest never do."""
    observations = [
        {"landmark_id": landmark, "condition": "wet" if i % 2 == 0 and height >= 8 else "dry"}
        for i, landmark in enumerate(landmarks)
    ]
    round_ = {"height": height, "day": "2020-05-01", "observations": observations, "note": ""}
    return {"village_id": village, "round": round_}


def add_village(gauge, name, landmark_count, rounds):
    village = call("villages/add", gauge_id=gauge, name=name)
    details = [{"name": f"Place {i}", "kind": "road", "directions": ""} for i in range(landmark_count)]
    landmarks = [call("landmarks/add", village_id=village, details=one) for one in details]
    for i in range(rounds):
        call("reports/add", **survey(village, landmarks, 1 + i % 10))
    return village, landmarks


def flood():
    call("account/sign_in", **ADMIN)
    gauge = call("gauges/add", details={"name": "Bridge", "river": "Tana", "top": 12})
    largest, its_landmarks = add_village(gauge, "Largest", 100, rounds=100)
    for i in range(59):
        add_village(gauge, f"Village {i}", 20, rounds=30)

    timed("forecasts/post", gauge_id=gauge, seen=0, forecast={"height": 9, "message": ""})
    timed("reports/add", **survey(largest, its_landmarks, 9))
    marked = timed("warnings/current", village_id=largest)["marked"]
    assert [one["outlook"] for one in marked] == ["likely_flooded"] * 50 + ["previously_dry"] * 50
    assert len(timed("desk/of_gauge", gauge_id=gauge)["villages"]) == 60
    tiles = timed("board/rivers")[0]["tiles"]
    assert [len(tile["likely_flooded"]) for tile in tiles] == [50] + [10] * 59
    assert len(json.dumps(tiles)) < 50_000, "the board is too heavy for a weak signal"


settings = {"ADMIN_EMAIL": ADMIN["email"], "ADMIN_PASSWORD": ADMIN["password"], "DATA": "data"}
with open("server.log", "w") as log:
    process = subprocess.Popen([os.environ["PROGRAM"]], env=os.environ | settings, stdout=log, stderr=log)
    try:
        wait_for_server()
        flood()
    finally:
        process.terminate()
        process.wait()
