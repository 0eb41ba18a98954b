#!/usr/bin/env python3
"""Runs as many confirmations as are allowed through the built server, each over all of 30 jumps.

The station's own reply isn't asked for, since it's too large to send. README.md has that limit.

Usage: PROGRAM=... PORT=... confirmations.py
"""
import random
import sys
from concurrent.futures import ThreadPoolExecutor

sys.dont_write_bytecode = True
from harness import call, call_on, connect, dates_of, solve, start_server

DATES = dates_of(years=10)
MAX_EVENTS = 100_000
TECHNICIANS = 20
JUMPS = {2_000 + 20 * k: 0.05 for k in range(30)}  # Meters east, by day.


def post_station():
    rng = random.Random(1)
    call("STAFF", "PUT", "/stations/S0", {"name": "S0", "latitude": 46, "longitude": 8})
    positions = [
        {
            "station": "S0",
            "date": date,
            "east": sum(size for at, size in JUMPS.items() if at <= day) + rng.gauss(0, 0.001),
            "north": rng.gauss(0, 0.001),
            "height": rng.gauss(0, 0.001),
        }
        for day, date in enumerate(DATES)
    ]
    call("CENTER", "POST", "/positions", {"positions": positions})


def confirm(count):
    movement = {"station": "S0", "date": DATES[0], "through": DATES[-1]}
    connection = connect()
    for _ in range(count):
        call_on(connection, "TECHNICIAN", "POST", "/ground-movements", movement)
    connection.close()


def main():
    server = start_server()
    try:
        post_station()
        with ThreadPoolExecutor(TECHNICIANS) as pool:
            list(pool.map(confirm, [MAX_EVENTS // TECHNICIANS] * TECHNICIANS))
        solve()
        at = call(None, "GET", f"/solutions/current/stations/S0/position?date={DATES[-1]}")
        assert abs(at["ground"]["position_m"]["east"] - 1.5) < 0.002 and not at["warnings"], at
        assert call("STAFF", "GET", "/solutions/current/review")["unexplained_jumps"] == []
    finally:
        server.kill()


if __name__ == "__main__":
    main()
