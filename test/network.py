#!/usr/bin/env python3
"""Runs a made-up network through the built server, and compares its answers with the truth.

Usage: PROGRAM=... PORT=... network.py [STATIONS YEARS [CREEPS]]

CREEPS is the number of marked earthquakes, each of which reaches every station.
"""
import contextlib
import datetime
import http.client
import json
import math
import os
import random
import subprocess
import sys
import time

STATIONS, YEARS = map(int, sys.argv[1:3] or (40, 10))
CREEPS = int(sys.argv[3]) if len(sys.argv) > 3 else 0
DAYS = round(YEARS * 365.25)
START = datetime.date(2026, 1, 1) - datetime.timedelta(DAYS)
DATES = [str(START + datetime.timedelta(day)) for day in range(DAYS)]
MAX_BATCH = 10_000
JUMPER, SINKER = "S3", "S5"
JUMP_DAY = DAYS * 3 // 4
QUAKE_DAYS = [DAYS // 2 + 20 + k * (DAYS // 2 - 60) // CREEPS for k in range(CREEPS)]
TOKENS = {role: f"{role}-0123456789abcdef" for role in ("STAFF", "TECHNICIAN", "CENTER")}


def start_server():
    settings = {f"{role}_TOKENS": f"{role.lower()}:{token}" for role, token in TOKENS.items()}
    with open("server.log", "a") as log:
        server = subprocess.Popen(
            [os.environ["PROGRAM"]], env=os.environ | settings, stdout=subprocess.PIPE, stderr=log
        )
    assert server.stdout.readline(), "the server didn't start"
    return server


def connect():
    return http.client.HTTPConnection("127.0.0.1", int(os.environ["PORT"]), timeout=60)


def call(role, method, path, body=None):
    with contextlib.closing(connect()) as connection:
        return call_on(connection, role, method, path, body)


def call_on(connection, role, method, path, body):
    headers = {"content-type": "application/json"}
    if role:
        headers["authorization"] = f"Bearer {TOKENS[role]}"
    connection.request(method, path, None if body is None else json.dumps(body), headers)
    response = connection.getresponse()
    text = response.read()
    assert response.status < 300, (method, path, response.status, text)
    return json.loads(text)


def make_noise(rng):
    """A millimeter of white noise, and slower wanders."""
    weeks = months = 0
    for _ in range(DAYS):
        weeks = 0.9 * weeks + rng.gauss(0, 0.2)
        months = 0.99 * months + rng.gauss(0, 0.06)
        yield rng.gauss(0, 1) + weeks + months


def true_rate(code):
    return {"east": 20, "north": 15, "height": -20 if code == SINKER else 0}


def make_slip():
    """How far the earthquakes and their creep have moved the nearest station, on each day."""
    return [
        sum(200 + 60 * math.log1p((day - quake) / (30, 3, 200)[k % 3])
            for k, quake in enumerate(QUAKE_DAYS) if quake < day)
        for day in range(DAYS)
    ]


def make_positions(code, antenna_day, wobble, slip, rng):
    rate = true_rate(code)
    share = int(code[1:]) % 5 / 4  # Of the slip. A fifth of the stations have none.
    for day, own_east, own_north, own_height in zip(range(DAYS), *(make_noise(rng) for _ in range(3))):
        years = day / 365.25
        shared = wobble[day] + 2 * math.sin(math.tau * years)
        east = rate["east"] * years + shared + own_east + 15 * (code == JUMPER and day >= JUMP_DAY)
        north = rate["north"] * years - shared + own_north + share * slip[day]
        height = rate["height"] * years + 3 * (shared + own_height) + 40 * (day >= antenna_day)
        if day == JUMP_DAY or rng.random() > 0.02:
            yield {
                "station": code,
                "date": DATES[day],
                "east": round(2_600_000 + east / 1000, 5),
                "north": round(1_200_000 + north / 1000, 5),
                "height": round(900 + height / 1000, 5),
            }


def post_network():
    rng = random.Random(1)
    wobble = [2 * value for value in make_noise(rng)]
    slip = make_slip()
    for day in QUAKE_DAYS:
        quake = {"date": DATES[day], "latitude": 47, "longitude": 8, "magnitude": 7.5}
        recorded = call("TECHNICIAN", "POST", "/earthquakes", quake)
        call("TECHNICIAN", "PUT", f"/earthquakes/{recorded['id']}/creep", {})
    waiting = []
    for index in range(STATIONS):
        code, antenna_day = f"S{index}", rng.randrange(30, DAYS // 2)
        place = {"latitude": rng.uniform(46, 48), "longitude": rng.uniform(6, 10)}
        call("STAFF", "PUT", f"/stations/{code}", {"name": code} | place)
        change = {"station": code, "date": DATES[antenna_day], "equipment": "antenna"}
        call("TECHNICIAN", "POST", "/equipment-changes", change)
        waiting += make_positions(code, antenna_day, wobble, slip, rng)
        while len(waiting) >= MAX_BATCH or (waiting and index == STATIONS - 1):
            call("CENTER", "POST", "/positions", {"positions": waiting[:MAX_BATCH]})
            del waiting[:MAX_BATCH]


def solve():
    began, slowest = time.time(), 0
    path = "/solutions/" + call("STAFF", "POST", "/solutions", {"title": "Test"})["id"]
    while True:
        asked = time.time()
        status = call("STAFF", "GET", path)["status"]
        slowest = max(slowest, time.time() - asked)
        if status != "computing":
            break
        assert time.time() - began < 600, "the solution is taking too long"
        time.sleep(0.05)
    print(f"solved in {time.time() - began:.1f} s; the slowest reply meanwhile took {slowest:.2f} s")
    call("STAFF", "POST", path + "/publish")


def check_answers():
    rates = call(None, "GET", "/solutions/current/rates")["stations"]
    assert len(rates) == len(call(None, "GET", "/stations")["stations"]) == STATIONS
    for row in rates:
        for axis, expected in true_rate(row["station"]).items():
            miss = row["rate"]["mm_per_year"][axis] - expected
            assert abs(miss) < 4 * row["rate"]["sigma_mm_per_year"][axis], row

    review = call("STAFF", "GET", "/solutions/current/review")
    jumps = [(jump["station"], jump["step"]["date"]) for jump in review["unexplained_jumps"]]
    print(f"{len(jumps) - 1} false jumps in {STATIONS * YEARS} station-years")
    assert (JUMPER, DATES[JUMP_DAY]) in jumps and len(jumps) <= 1 + STATIONS * YEARS / 200, jumps
    assert [row["station"] for row in review["unlike_neighbors"]] == [SINKER]

    creeps = call(None, "GET", "/solutions/current/stations/S4").get("creep", [])
    assert [creep["date"] for creep in creeps] == [DATES[day] for day in QUAKE_DAYS]
    for creep in creeps:
        assert abs(creep["size_mm"]["north"] - 60) < 4 * creep["sigma_mm"]["north"], creep

    everything = f"/stations/S0/positions?from={DATES[0]}&through={DATES[-1]}"
    days = call(None, "GET", "/solutions/current/stations/S0")["days"]
    listed = [
        date for kind in ("used", "outliers", "event_days") for run in days[kind]
        for date in DATES if run["from"] <= date <= run["through"]
    ]
    assert sorted(listed) == [row["date"] for row in call("STAFF", "GET", everything)["positions"]]


def main():
    server = start_server()
    try:
        post_network()
        solve()
        check_answers()
        position = "/solutions/current/stations/S0/position?date=2026-06-01"
        first = call(None, "GET", position)

        # The solution is really on the disk.
        server.kill()
        server.wait()
        began = time.time()
        server = start_server()
        assert call(None, "GET", position) == first
        print(f"restarted in {time.time() - began:.1f} s")
        server.terminate()
        assert server.wait(30) == 0
    finally:
        server.kill()


if __name__ == "__main__":
    main()
