#!/usr/bin/env python3
"""Runs a flood through the built server, in a basin of 60 villages with years of reports.

One village has the most landmarks that are allowed. The script checks what each village is told,
and that a crowd of readers costs little more than one. It then does the same for a second basin,
whose reports are all by time. It prints how long the slow calls took.
"""
import concurrent.futures
import contextlib
import datetime
import http.client
import json
import os
import subprocess
import time
import uuid

PORT = int(os.environ["PORT"])
ADMIN = {"email": "admin@example.com", "password": "a-long-password"}
LONGEST_NOTE = "\N{WATER WAVE}" * 300
cookie = ""


def call(export, **arguments):
    global cookie
    headers = {"Content-Type": "application/json", "Idempotency-Key": str(uuid.uuid4()), "Cookie": cookie}
    with contextlib.closing(http.client.HTTPConnection("127.0.0.1", PORT, timeout=60)) as server:
        server.request("POST", f"/_calls/{export}", json.dumps(arguments), headers)
        reply = server.getresponse()
        body = reply.read()
    assert reply.status == 200, (export, reply.status, body)
    cookie = (reply.getheader("Set-Cookie") or cookie).split(";")[0]
    return json.loads(body)


def timed(export, **arguments):
    began = time.monotonic()
    result = call(export, **arguments)
    print(f"{export}: {(time.monotonic() - began) * 1000:.0f} ms")
    return result


def wait_for_server():
    for _ in range(300):
        with contextlib.suppress(ConnectionError):
            return call("board/rivers")
        time.sleep(0.1)
    raise TimeoutError("the server didn't start")


def survey(village, landmarks, height):
    """Every other landmark floods at 8 m, and the rest never do."""
    observations = [
        {"landmark_id": landmark, "condition": "wet" if i % 2 == 0 and height >= 8 else "dry"}
        for i, landmark in enumerate(landmarks)
    ]
    round_ = {"height": height, "day": "2020-05-01", "observations": observations, "note": ""}
    return {"village_id": village, "round": round_}


def hour(number):
    return (datetime.datetime(2020, 1, 1) + datetime.timedelta(hours=number)).isoformat() + "Z"


def survey_by_time(village, landmarks, number):
    """In the second basin, the river goes from 1 m to 10 m in each ten hours."""
    observations = survey(village, landmarks, 1 + number % 10)["round"]["observations"]
    return {"village_id": village, "round": {"time": hour(number), "observations": observations, "note": ""}}


def add_village(gauge, name, landmark_count, rounds):
    village = call("villages/add", gauge_id=gauge, name=name)
    details = [{"name": f"Place {i}", "kind": "road", "directions": LONGEST_NOTE} for i in range(landmark_count)]
    landmarks = [call("landmarks/add", village_id=village, details=one) for one in details]
    for i in range(rounds):
        call("reports/add", **survey(village, landmarks, 1 + i % 10))
    return village, landmarks


def cpu_seconds(work):
    """What this costs the server, which depends less on the machine's load than the time taken."""
    def so_far():
        with open(f"/proc/{process.pid}/stat") as stat:
            return sum(map(int, stat.read().split()[13:15])) / os.sysconf("SC_CLK_TCK")

    began = so_far()
    work()
    return so_far() - began


class Reader:
    """A visitor's open board, which follows changes as the page does."""

    def __init__(self, number):
        self.server = http.client.HTTPConnection("127.0.0.1", PORT, 60, (f"127.0.1.{number + 1}", 0))
        self.stamp, self.tag = "none", "0" * 48

    def next_board(self):
        while True:
            query = f"%2F_calls%2Fboard%2Frivers %7B%7D {self.tag}"
            headers = {"Prefer": "wait=25", "Stet-Stamp": self.stamp, "Stet-Queries": query}
            self.server.request("POST", "/_calls/live", headers=headers)
            self.stamp, result = self.server.getresponse().read().decode().split("\x1e")
            if result.startswith("200 "):
                _, self.tag, board = result.split(" ", 2)
                return json.loads(board)


def tell_a_crowd(gauge):
    readers = [Reader(number) for number in range(200)]
    with concurrent.futures.ThreadPoolExecutor(len(readers)) as pool:
        list(pool.map(Reader.next_board, readers))
        boards = pool.map(Reader.next_board, readers)
        time.sleep(1)

        def revise():
            call("forecasts/post", gauge_id=gauge, seen=1, forecast={"height": 9.5, "message": ""})
            assert [board[0]["bulletin"]["height"] for board in boards] == [9.5] * len(readers)

        together = cpu_seconds(revise)

    # The desk is as much work as a board, and is worked out afresh for each call.
    desks = cpu_seconds(lambda: [call("desk/of_gauge", gauge_id=gauge) for _ in range(50)])
    print(f"{len(readers)} readers: {together:.2f} s of CPU, where 50 desks take {desks:.2f} s")
    assert together < desks, "the board is worked out again for each of its readers"


def report_in_rounds(village, landmarks):
    """Every other save waits for a round, so a long one mustn't redo the warning for each report."""
    short = cpu_seconds(lambda: [call("reports/add", **survey(village, landmarks[:1], 9)) for _ in range(100)])
    long = cpu_seconds(lambda: [call("reports/add", **survey(village, landmarks, 9)) for _ in range(10)])
    print(f"10 rounds of {len(landmarks)}: {long:.2f} s of CPU, where 100 rounds of one take {short:.2f} s")
    assert long < short, "a round goes over the village's reports once for each landmark in it"


def revise_at_length(gauge, village, landmarks):
    """Makes the largest round and the longest revision that the page can send."""
    longest = survey(village, landmarks, 9)
    longest["round"]["spots"] = [
        {"landmark_id": landmark, "name": f"Place {i}", "directions": LONGEST_NOTE}
        for i, landmark in enumerate(landmarks)
    ]
    timed("reports/add", **longest)

    call("team/approve", village_id=village, user_id=call("people/list")[0]["id"])
    revision = call("warnings/current", village_id=village)["status"]["revision"]
    call("acknowledgments/give", village_id=village, seen=revision)
    timed("forecasts/post", gauge_id=gauge, seen=2, forecast={"height": 9.51, "message": LONGEST_NOTE})
    warning = timed("warnings/current", village_id=village)
    assert warning["status"]["standing"] == [] and warning["worse_since_read"] == []
    assert warning["worsening"] == [{"rise": [9.5, 9.51]}, "new_advice"]


def ring_round(gauge, largest):
    """Rings every village 20 times and the largest 1,000 more, and then revises the forecast 300 times."""
    def desk():
        villages = timed("desk/of_gauge", gauge_id=gauge)["villages"]
        return [(one["progress"], one["contacts"][0]["call"]["outcome"]) for one in villages]

    me = call("people/list")[0]["id"]
    call("phones/set_mine", change={"was": None, "now": "+254 700 000001"})
    for village in call("desk/of_gauge", gauge_id=gauge)["villages"]:
        to = {"village_id": village["id"], "user_id": me}
        call("team/approve", **to)
        for _ in range(1_019 if village["id"] == largest else 19):
            call("phone_calls/note_no_answer", **to)
        (timed if village["id"] == largest else call)("phone_calls/note_told", **to, seen=village["status"]["revision"])

    assert desk() == [("told", "told")] * 60
    assert len(timed("history/page", village_id=largest)["entries"][0]["calls"]) == 1_020
    for i in range(300):
        call("forecasts/post", gauge_id=gauge, seen=3 + i, forecast={"height": 9, "message": f"Advice {i}"})
    assert desk() == [("to_ring", "told")] * 60


def flood():
    call("account/sign_in", **ADMIN)
    gauge = call("gauges/add", details={"name": "Bridge", "river": "Tana", "top": 12})
    largest, its_landmarks = add_village(gauge, "Largest", 100, rounds=100)
    for i in range(59):
        add_village(gauge, f"Village {i}", 20, rounds=30)

    timed("forecasts/post", gauge_id=gauge, seen=0, forecast={"height": 9, "message": ""})
    timed("reports/add", **survey(largest, its_landmarks, 9))
    marked = timed("warnings/current", village_id=largest)["marked"]
    assert [one["outlook"] for one in marked] == ["likely_flooded"] * 50 + ["previously_dry"] * 50
    assert len(timed("desk/of_gauge", gauge_id=gauge)["villages"]) == 60
    tiles = timed("board/rivers")[0]["tiles"]
    assert [len(tile["likely_flooded"]) for tile in tiles] == [50] + [10] * 59
    assert len(json.dumps(tiles)) < 50_000, "the board is too heavy for a weak signal"
    tell_a_crowd(gauge)
    report_in_rounds(largest, its_landmarks)
    revise_at_length(gauge, largest, its_landmarks)
    ring_round(gauge, largest)


def flood_by_time():
    gauge = call("gauges/add", details={"name": "Weir", "river": "Athi", "top": 12})
    for i in range(60):
        village, landmarks = add_village(gauge, f"Timed {i}", 100 if i == 59 else 20, rounds=0)
        for j in range(100 if i == 59 else 30):
            call("reports/add_by_time", **survey_by_time(village, landmarks, i * 100 + j))

    needs = timed("desk/of_gauge", gauge_id=gauge)["needs"]
    assert len(needs) == 1_870 and sum(need["reports"] for need in needs) == 45_400
    for number in range(8_760):
        call("readings/log", gauge_id=gauge, reading={"height": 1 + number % 10, "time": hour(number)})

    for hours, before in [(72, 0), (0, 72)]:
        timed("villages/set_travel_time", id=village, hours={"was": before, "now": hours})

    timed("forecasts/post", gauge_id=gauge, seen=0, forecast={"height": 9, "message": ""})
    longest = survey_by_time(village, landmarks, 9_009)
    longest["round"]["note"] = LONGEST_NOTE
    longest["round"]["spots"] = [
        {"landmark_id": landmark, "name": f"Place {i}", "directions": LONGEST_NOTE}
        for i, landmark in enumerate(landmarks)
    ]
    timed("reports/add_by_time", **longest)

    def outlooks():
        return [one["outlook"] for one in timed("warnings/current", village_id=village)["marked"]]

    # The last round was wet at half of the landmarks, and this reading puts that at 1 m.
    timed("forecasts/post", gauge_id=gauge, seen=1, forecast={"height": 5, "message": ""})
    assert outlooks() == ["possibly_flooded"] * 50 + ["previously_dry"] * 50
    timed("readings/log", gauge_id=gauge, reading={"height": 1, "time": hour(9_009)})
    assert outlooks() == ["likely_flooded"] * 50 + ["previously_dry"] * 50
    timed("readings/withdraw", gauge_id=gauge, time=hour(9_009), number=1, reason=LONGEST_NOTE)
    assert outlooks() == ["possibly_flooded"] * 50 + ["previously_dry"] * 50
    assert [need["reports"] for need in timed("desk/of_gauge", gauge_id=gauge)["needs"]] == [100]
    assert len(timed("readings/page", gauge_id=gauge)["logged"]) == 20
    assert len(timed("reports/list", village_id=village, landmark_id=landmarks[0])) == 101
    assert len(timed("board/rivers")) == 2


settings = {"ADMIN_EMAIL": ADMIN["email"], "ADMIN_PASSWORD": ADMIN["password"], "DATA": "data"}
with open("server.log", "w") as log:
    process = subprocess.Popen([os.environ["PROGRAM"]], env=os.environ | settings, stdout=log, stderr=log)
    try:
        wait_for_server()
        flood()
        flood_by_time()
    finally:
        process.terminate()
        process.wait()
