#!/usr/bin/env python3
"""Runs a made-up network through the built server, and compares its answers with the truth.

Usage: PROGRAM=... PORT=... network.py [STATIONS YEARS [CREEPS]]

CREEPS is the number of marked earthquakes, each of which reaches every station.
"""
import math
import random
import sys
import time

sys.dont_write_bytecode = True
from harness import call, dates_of, solve, start_server

MAX_BATCH = 10_000
JUMPER, SINKER = "S3", "S5"


class Network:
    """The network's size, and the days on which things happen to it."""

    def __init__(self, stations=40, years=10, creeps=0):
        self.stations, self.years = stations, years
        self.dates = dates_of(years)
        self.days = days = len(self.dates)
        self.jump_day = days * 3 // 4
        self.quake_days = [days // 2 + 20 + k * (days // 2 - 60) // creeps for k in range(creeps)]


def make_noise(days, rng):
    """A millimeter of white noise, and slower wanders."""
    weeks = months = 0
    for _ in range(days):
        weeks = 0.9 * weeks + rng.gauss(0, 0.2)
        months = 0.99 * months + rng.gauss(0, 0.06)
        yield rng.gauss(0, 1) + weeks + months


def true_rate(code):
    return {"east": 20, "north": 15, "height": -20 if code == SINKER else 0}


def make_slip(network):
    """How far the earthquakes and their creep have moved the nearest station, on each day."""
    return [
        sum(200 + 60 * math.log1p((day - quake) / (30, 3, 200)[k % 3])
            for k, quake in enumerate(network.quake_days) if quake < day)
        for day in range(network.days)
    ]


def make_positions(network, code, antenna_day, wobble, slip, rng):
    rate = true_rate(code)
    share = int(code[1:]) % 5 / 4  # Of the slip. A fifth of the stations have none.
    noise = zip(*(make_noise(network.days, rng) for _ in range(3)))
    for day, (own_east, own_north, own_height) in enumerate(noise):
        years = day / 365.25
        shared = wobble[day] + 2 * math.sin(math.tau * years)
        has_jumped = code == JUMPER and day >= network.jump_day
        east = rate["east"] * years + shared + own_east + 15 * has_jumped
        north = rate["north"] * years - shared + own_north + share * slip[day]
        height = rate["height"] * years + 3 * (shared + own_height) + 40 * (day >= antenna_day)
        if day == network.jump_day or rng.random() > 0.02:
            yield {
                "station": code,
                "date": network.dates[day],
                "east": round(2_600_000 + east / 1000, 5),
                "north": round(1_200_000 + north / 1000, 5),
                "height": round(900 + height / 1000, 5),
            }


def post_network(network):
    rng = random.Random(1)
    wobble = [2 * value for value in make_noise(network.days, rng)]
    slip = make_slip(network)
    for day in network.quake_days:
        quake = {"date": network.dates[day], "latitude": 47, "longitude": 8, "magnitude": 7.5}
        recorded = call("TECHNICIAN", "POST", "/earthquakes", quake)
        call("TECHNICIAN", "PUT", f"/earthquakes/{recorded['id']}/creep", {})
    waiting = []
    for index in range(network.stations):
        code, antenna_day = f"S{index}", rng.randrange(30, network.days // 2)
        place = {"latitude": rng.uniform(46, 48), "longitude": rng.uniform(6, 10)}
        call("STAFF", "PUT", f"/stations/{code}", {"name": code} | place)
        change = {"station": code, "date": network.dates[antenna_day], "equipment": "antenna"}
        call("TECHNICIAN", "POST", "/equipment-changes", change)
        waiting += make_positions(network, code, antenna_day, wobble, slip, rng)
        while len(waiting) >= MAX_BATCH or (waiting and index == network.stations - 1):
            call("CENTER", "POST", "/positions", {"positions": waiting[:MAX_BATCH]})
            del waiting[:MAX_BATCH]


def check_answers(network):
    rates = call(None, "GET", "/solutions/current/rates")["stations"]
    assert len(rates) == len(call(None, "GET", "/stations")["stations"]) == network.stations
    for row in rates:
        for axis, expected in true_rate(row["station"]).items():
            miss = row["rate"]["mm_per_year"][axis] - expected
            assert abs(miss) < 4 * row["rate"]["sigma_mm_per_year"][axis], row

    review = call("STAFF", "GET", "/solutions/current/review")
    jumps = [(jump["station"], jump["step"]["date"]) for jump in review["unexplained_jumps"]]
    station_years = network.stations * network.years
    print(f"{len(jumps) - 1} false jumps in {station_years} station-years")
    assert (JUMPER, network.dates[network.jump_day]) in jumps, jumps
    assert len(jumps) <= 1 + station_years / 200, jumps
    assert [row["station"] for row in review["unlike_neighbors"]] == [SINKER]

    creeps = call(None, "GET", "/solutions/current/stations/S4").get("creep", [])
    assert [creep["date"] for creep in creeps] == [network.dates[day] for day in network.quake_days]
    for creep in creeps:
        assert abs(creep["size_mm"]["north"] - 60) < 4 * creep["sigma_mm"]["north"], creep

    everything = f"/stations/S0/positions?from={network.dates[0]}&through={network.dates[-1]}"
    days = call(None, "GET", "/solutions/current/stations/S0")["days"]
    listed = [
        date for kind in ("used", "outliers", "event_days") for run in days[kind]
        for date in network.dates if run["from"] <= date <= run["through"]
    ]
    assert sorted(listed) == [row["date"] for row in call("STAFF", "GET", everything)["positions"]]


def main():
    network = Network(*map(int, sys.argv[1:]))
    server = start_server()
    try:
        post_network(network)
        solve()
        check_answers(network)
        position = "/solutions/current/stations/S0/position?date=2026-06-01"
        first = call(None, "GET", position)

        # The solution is really on the disk.
        server.kill()
        server.wait()
        began = time.time()
        server = start_server()
        assert call(None, "GET", position) == first
        print(f"restarted in {time.time() - began:.1f} s")
        server.terminate()
        assert server.wait(30) == 0
    finally:
        server.kill()


if __name__ == "__main__":
    main()
